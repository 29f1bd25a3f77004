// What every shader is told about the frame, and the strokes that they share.
import shading { Vec2, abs, saturate, vec2 }
import ../play/instant { Instant }

// `pixel` is the width of one of the picture's pixels, in the floor's units. `dot` is that of a CSS
// pixel, which is wider on a dense screen.
pub data Stage { time: Instant, pixel: F32, dot: F32 }

pub const toward_light: Vec2 = vec2(-0.6, -0.8)

// How much of a pixel a line covers, at this distance from its middle. A line that's thinner than
// a pixel gets fainter, so a distant floor doesn't shimmer.
pub fn Stage.line(self, distance: F32, half_width: F32) -> F32 {
  (near, far) = (abs(distance) - @pixel * 0.6, abs(distance) + @pixel * 0.6)
  saturate((min(far, half_width) - max(near, -half_width)) / (far - near))
}
