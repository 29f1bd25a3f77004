// How a trace looks. A veil dims the floor, and threads of gold run from each decision to the
// subject.
import gpu
import graphics { RenderPass }
import shading { Quad, Rgb, Vec2, fract, rgb, saturate, smoothstep }
import ../play/trace { Trace, Thread }
import ./stage { Stage }

const shadow = rgb(0.003, 0.004, 0.009)
const filament = rgb(1, 0.55, 0.06)
const spark = rgb(1, 0.95, 0.7)

// The veil has a clear circle around the subject.
pub fn draw_veil(edit pass: RenderPass, trace: Trace, stage: Stage) {
  (center, radius) = (trace.place, ring_radius(stage))
  strength = 0.86 * smoothstep(0, 0.3, stage.time.seconds_since(trace.began))
  pass.fill_with_alpha(:alpha, pixel => {
    distance = (pixel.position_2d() - center).length()
    shadow.with_alpha(strength * smoothstep(radius, radius * 1.3, distance))
  })
}

fn ring_radius(stage: Stage) -> F32 { 1.2 + 8 * stage.dot }

// A straight piece of a thread, which begins this far `along` it.
data Stitch { from: Vec2, to: Vec2, along: F32 }

fn stitches_of(thread: Thread) -> List<Stitch> {
  var stitches = List<Stitch>(), along: F32 = 0
  for k in 1..thread.places.size {
    (from, to) = (thread.places[k - 1], thread.places[k])
    length = (to - from).length()
    if length > 0.001 { stitches.push(Stitch { from, to, along }) }
    along += length
  }

  stitches
}

pub fn draw(edit pass: RenderPass, trace: Trace, stage: Stage) {
  stitches = gpu.Buffer.of(trace.threads.flat_map(stitches_of))
  half_width = 0.025 + 1.1 * stage.dot

  // A dark outline keeps a thread clear of the pale tiles under it.
  sew(edit pass, stitches, half_width * 2.2, shadow, shadow, stage)
  sew(edit pass, stitches, half_width, filament, spark, stage)
  radius = ring_radius(stage)
  pass.draw_quads(
    gpu.Buffer.of([trace.place]),
    :alpha,
    center => Quad.square(center, radius * 1.3),
    (pixel, center) => spark.with_alpha(
      stage.line((pixel.position_2d() - center).length() - radius, stage.dot)
    ),
  )
}

// Pulses of the second color run toward the subject.
fn sew(
  edit pass: RenderPass,
  stitches: gpu.Buffer<Stitch>,
  half_width: F32,
  color: Rgb,
  pulse: Rgb,
  stage: Stage,
) {
  pass.draw_quads(
    stitches,
    :alpha,
    stitch => Quad.stroke(stitch.from, stitch.to, half_width + stage.pixel),
    (pixel, stitch) => {
      (offset, span) = (pixel.position_2d() - stitch.from, stitch.to - stitch.from)
      nearest = span * saturate(offset.dot(span) / span.length_squared())
      run = stage.time.seconds_past_the_hour() * 1.2
      phase = fract((stitch.along + nearest.length()) / (70 * stage.dot) - run)
      color.mix(pulse, phase.powi(4))
        .with_alpha(stage.line((offset - nearest).length(), half_width))
    },
  )
}
