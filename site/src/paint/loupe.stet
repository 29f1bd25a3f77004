// On a large floor a choice is only a few pixels wide, so a loupe shows the one that's aimed at.
import gpu
import graphics { RenderPass, Texture }
import shading { Quad, Vec2, black, rgb, smoothstep, vec2 }
import ../play/camera { Camera }
import ../play/places { center_of }
import ../play/world { World }
import ./stage { Stage }

// These are in CSS pixels.
const radius = 84
const shadow_width = 12
const gap = 26

const magnified_scale = 36
const rim = rgb(0.85, 0.82, 0.72)

// `center` is the place that the loupe hangs over, and `camera` is what it shows.
pub data Loupe { center: Vec2, camera: Camera }

// It hangs above the choice, or below if there's no room, and stays inside the window. It changes
// sides if it would hide a traced hole.
pub fn loupe_for(world: World) -> Loupe? {
  if world.camera.is_close() { return none }
  target = center_of(try world.aimed_choice())
  pixel = world.camera.pixel_of(target)
  x = max(min(pixel.x, world.camera.window.x - radius), world.camera.clear_part().low.x + radius)
  var drop: F32 = if pixel.y > 2 * radius + gap { -radius - gap } else { radius + gap }
  if world.traced_hole() is some(hole)
      and (hole - vec2(x, pixel.y + drop)).length() < radius + gap {
    drop = -drop
  }

  Loupe {
    center: world.camera.place_under(vec2(x, pixel.y + drop)),
    camera: Camera { center: target, scale: magnified_scale, window: vec2(2 * radius, 2 * radius) },
  }
}

pub fn Loupe.draw(self, edit pass: RenderPass, picture: Texture, stage: Stage) {
  pass.draw_quads(
    gpu.Buffer.of([@center]),
    :alpha,
    center => Quad.square(center, (radius + shadow_width) * stage.dot),
    (pixel, center) => {
      offset = (pixel.position_2d() - center) / stage.dot
      beyond = offset.length() - radius
      glass =
        picture.sample(offset / (2 * radius) + 0.5).rgb().mix(rim, smoothstep(-2.5, -1.5, beyond))
      shadow = black.with_alpha(0.8 * smoothstep(shadow_width, 0, beyond))
      glass.opaque().mix(shadow, smoothstep(-0.5, 0.5, beyond))
    },
  )
}
