// The gold in the holes. The tiles are drawn on top, so the gold takes the shape of the hole.
import gpu
import graphics { RenderPass }
import shading { Quad, Rgb, Rgba, Vec2, exp, noise, rgb, rgba, saturate, sin, smoothstep }
import ../play/drops { Drop, drop_radius, least_depth }
import ./glows { Glow }
import ./stage { Stage, toward_light }

const bronze = rgb(0.48, 0.18, 0.01)
const leaf = rgb(1, 0.62, 0.09)
const gleam = rgb(1, 0.9, 0.5)

// Adds up the gold's depth in a texture's red, and which way it slopes in the green and blue.
pub fn pour(edit pass: RenderPass, drops: gpu.Buffer<Drop>, stage: Stage) {
  pass.draw_quads(
    drops,
    :sum,
    drop => Quad.square(drop.center, drop_radius),
    (pixel, drop) => {
      offset = pixel.uv * 2 - 1
      depth = drop.depth_at(pixel.position_2d(), stage.time)
      rgba(depth, offset.x * depth, offset.y * depth, 0)
    },
  )
}

// `pool` is what `pour` left at this place.
pub fn gilded(ground: Rgb, pool: Rgba, place: Vec2, stage: Stage) -> Rgb {
  cover = smoothstep(least_depth, least_depth + 2 * stage.pixel, pool.r)
  if cover <= 0 { return ground }

  // The metal is domed toward the middle of a pool, and a sheen sweeps slowly across it.
  dome = pool.gb().dot(toward_light) / max(pool.r, 0.1)
  beaten = noise(place * 2.3) * 0.8 + noise(place.rotate(toward_light) * 13) * 0.2
  sweep = stage.time.seconds_past_the_hour() * 1.1
  sheen = sin(place.dot(toward_light) * 1.7 + dome * 7 + beaten * 1.5 + sweep)
  metal = bronze.mix(leaf, saturate(0.55 + 0.5 * sheen + dome))
  ground.mix(metal.mix(gleam, smoothstep(0.65, 1.1, sheen)), cover)
}

pub fn draw_embers(edit pass: RenderPass, drops: gpu.Buffer<Drop>, stage: Stage) {
  pass.draw_quads(
    drops,
    :add,
    drop => ember_of(drop, stage).quad(),
    (pixel, drop) => ember_of(drop, stage).color_at(pixel.uv),
  )
}

// A new drop flares, and then goes on glowing, so that a hole can be found on a large floor.
fn ember_of(drop: Drop, stage: Stage) -> Glow {
  age = stage.time.seconds_since(drop.poured_at)
  flare = exp(-1.5 * age) * smoothstep(0, 0.2, age)
  steady = 0.015 + 0.06 * smoothstep(0.04, 0.25, stage.dot)
  Glow {
    center: drop.center,
    radius: 1.2 + (3 + 26 * flare) * stage.dot,
    color: leaf * (steady + 0.3 * flare),
  }
}
