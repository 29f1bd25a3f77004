// A tile as the GPU draws it: a glazed diamond that flies in, lands with a flash and cools.
import gpu
import graphics { RenderPass }
import shading {
  Quad, Rgb, Rgba, Vec2, abs, black, direction, exp, noise, random, rgb, saturate, sign, smoothstep,
  vec2,
}
import ../play/instant { Instant }
import ../play/places { center_of, step_of }
import ../rules/tile { Tile }
import ./bars
import ./glazes { TileColors }
import ./stage { Stage, toward_light }

pub const flight_seconds = 0.4
const grout = rgb(0.004, 0.006, 0.012)
const flash = rgb(0.06, 0.12, 0.14)

// `across` and `down` are the two sides that leave the pole. `approach` is where the tile flies in
// from, as seen from its place, and `quirk` is a number from 0 to 1 that makes it an individual.
pub data Ceramic {
  center: Vec2,
  across: Vec2,
  down: Vec2,
  colors: TileColors,
  laid_at: Instant,
  approach: Vec2,
  quirk: F32,
}

pub fn Ceramic.new(
  tile: Tile,
  id: Int,
  colors: TileColors,
  laid_at: Instant,
  approach: Vec2,
) -> Ceramic {
  (across, down) = (step_of(tile.side(0).direction), step_of(tile.side(1).direction))
  Ceramic { center: center_of(tile), across, down, colors, laid_at, approach, quirk: random(id) }
}

pub fn draw(edit pass: RenderPass, tiles: gpu.Buffer<Ceramic>, stage: Stage) {
  pass.draw_quads(
    tiles,
    :alpha,
    tile => tile.quad(stage),
    (pixel, tile) => tile.color_at(pixel.uv, stage),
  )
}

// This goes from 0 to 1 during the flight.
pub fn Ceramic.progress(self, stage: Stage) -> F32 {
  saturate(stage.time.seconds_since(@laid_at) / flight_seconds)
}

// This peaks at 1 as the tile lands.
pub fn Ceramic.heat(self, stage: Stage) -> F32 {
  @progress(stage) * exp(-4 * max(stage.time.seconds_since(@laid_at) - flight_seconds, 0))
}

pub fn Ceramic.quad(self, stage: Stage) -> Quad {
  left = (1 - @progress(stage)).powi(3)
  spin = direction(left * (@quirk - 0.5) * 4) * (0.5 - left * 0.3)
  Quad {
    center: @center + @approach * left,
    across: @across.rotate(spin),
    down: @down.rotate(spin),
  }
}

pub fn Ceramic.color_at(self, uv: Vec2, stage: Stage) -> Rgba {
  // How far the point is from the nearer of each pair of sides.
  inset = (vec2(0.5, 0.5) - (uv - 0.5).abs()) * @across.cross(@down)
  from_pole = @across * uv.x + @down * uv.y
  glazed = @marked(@body_at(from_pole), from_pole, stage) * @bevel(uv, inset, stage)
  joint = max(stage.line(inset.x, 0.017), stage.line(inset.y, 0.017))
  fired = glazed + (glazed * 2.5 + flash) * @heat(stage)
  lines = if @colors.shows_bars { bars.light_at(from_pole, @across, @down, stage) } else { black }

  (fired.mix(grout, joint) + lines).with_alpha(smoothstep(0, 0.6, @progress(stage)))
}

// Glaze pools unevenly, and tiles that face different ways catch different amounts of light.
fn Ceramic.body_at(self, from_pole: Vec2) -> Rgb {
  facing = (@across + @down).normalize_or_zero().dot(toward_light)
  mottle = noise(from_pole * 3 + @quirk * 90) * 0.7 + noise(from_pole * 11 + @quirk * 50) * 0.3
  @colors.body * (0.66 + 0.2 * facing + 0.24 * @quirk + 0.3 * mottle)
}

// Each arrow is drawn as an arc that crosses its side near its head: two arcs for a double arrow,
// and one for a single. Marks match just where the arcs join up.
fn Ceramic.marked(self, body: Rgb, from_pole: Vec2, stage: Stage) -> Rgb {
  is_thick = @across.dot(@down) > 0
  single_radius: F32 = if is_thick { 0.76 } else { 0.24 }
  single = stage.line((from_pole - @across - @down).length() - single_radius, 0.027)
  double =
    stage.line(from_pole.length() - 0.19, 0.014) + stage.line(from_pole.length() - 0.27, 0.014)

  // From far away, marks at full strength would wash out the glaze.
  strength = 0.95 - 0.65 * smoothstep(0.03, 0.16, stage.pixel)
  body.mix(@colors.single_mark, single * strength).mix(@colors.double_mark, double * strength)
}

// The rim slopes away, so it's brighter on the sides that face the light.
fn Ceramic.bevel(self, uv: Vec2, inset: Vec2, stage: Stage) -> F32 {
  slope = (uv - 0.5).map(sign) * inset.map(depth => smoothstep(0.085, 0.01, depth))
  outward = @across.perpendicular() * slope.y - @down.perpendicular() * slope.x
  1 + 0.55 * outward.dot(toward_light).clamp(-1, 1) * smoothstep(0.15, 0.04, stage.pixel)
}
