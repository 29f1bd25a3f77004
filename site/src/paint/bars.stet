// Ammann's bars. Every tile of a shape has the same five strokes, and wherever marks match, those
// join into straight lines that cross the whole floor. A line that jogs gives away a flaw.
import shading { Rgb, Vec2, black, rgb, vec2 }
import ./stage { Stage }

// Strokes cross a double arrow's side at φ / 2 from its head, and a single's at its middle and at
// 1 / 4φ from its tail.
const far = 0.809017
const near = 0.154508

// The strokes join end to end. These are their ends, in steps along the two sides from the pole.
const thick_path = [
  vec2(1 - near, 1),
  vec2(1, 0.5),
  vec2(far, 0),
  vec2(0, far),
  vec2(0.5, 1),
  vec2(1, 1 - near),
]

const thin_path = [
  vec2(1, near),
  vec2(far, 0),
  vec2(1, 0.5),
  vec2(0.5, 1),
  vec2(0, far),
  vec2(near, 1),
]

type End = Int where 0 <= it < 6

fn end_of(end: End, across: Vec2, down: Vec2) -> Vec2 {
  steps = if across.dot(down) > 0 { thick_path[end] } else { thin_path[end] }
  across * steps.x + down * steps.y
}

// The bars' light at a point of a tile, whose sides leave its pole by `across` and `down`.
pub fn light_at(from_pole: Vec2, across: Vec2, down: Vec2, stage: Stage) -> Rgb {
  var light = black
  for stroke in 0..5 {
    from = end_of(stroke, across, down)
    heading = (end_of(stroke + 1, across, down) - from).normalize_or_zero()
    light += color_of(heading) * stage.line(heading.cross(from_pole - from), 0.016)
  }

  light
}

// Doubling the angle gives a line the same color from either end.
fn color_of(heading: Vec2) -> Rgb {
  doubled = heading.rotate(heading)
  rgb(0.52 + 0.48 * doubled.x, 0.45 - 0.33 * doubled.x + 0.1 * doubled.y, 0.7 - 0.45 * doubled.y)
}
