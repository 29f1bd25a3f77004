// The dark slate that the tiles are laid on.
import math { tau }
import shading { Rgb, Vec2, direction, fract, noise, rgb, smoothstep }
import ./stage { Stage }

const slate = rgb(0.0075, 0.010, 0.019)
const chalk = rgb(0.008, 0.012, 0.02)

// `uv` is the place in the window, whose corners are darker.
pub fn ground_at(place: Vec2, uv: Vec2, stage: Stage) -> Rgb {
  cloud = noise(place * 0.11) * 0.6 + noise(place * 0.37) * 0.4
  vignette = 1.25 - (uv - 0.5).length_squared() * 1.5
  fine = guide_lines(place, 6.854, stage) * smoothstep(0.16, 0.04, stage.pixel)
  coarse = guide_lines(place, 29.03, stage) * smoothstep(0.04, 0.16, stage.pixel)
  (slate * (0.85 + 0.3 * cloud) + chalk * (fine + coarse)) * vignette
}

// Five families of parallel lines, like those that a tiler would chalk on a floor.
fn guide_lines(place: Vec2, spacing: F32, stage: Stage) -> F32 {
  var sum: F32 = 0
  for family in 0..5 {
    offset = fract(place.dot(direction(F32(family) * F32(tau) / 5)) / spacing) - 0.5
    sum += stage.line(offset * spacing, stage.pixel * 0.35)
  }

  sum
}
