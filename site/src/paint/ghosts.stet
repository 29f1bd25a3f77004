// The open choices. Each is an outline of light with a bead at its center, and the one that the
// pointer aims at is shown as the tile that it would be.
import gpu
import graphics { RenderPass }
import shading { Quad, Rgb, Rgba, Vec2, exp, rgb, sin, smoothstep, step, vec2 }
import ../play/places { center_of, step_of }
import ../play/world { World }
import ../rules/tile { Shape, Tile }
import ./ceramic { Ceramic }
import ./glazes { Glaze }
import ./glows { Glow }
import ./stage { Stage }

table light_of(shape: Shape) -> Rgb {
  :thick => rgb(0.08, 0.7, 1)
  :thin  => rgb(1, 0.16, 0.6)
}

// Every halo has this color, since the two lights would mix to gray.
const azure = rgb(0.004, 0.022, 0.1)

data Ghost { center: Vec2, across: Vec2, down: Vec2, color: Rgb }

// Slow waves of brightness run around the floor's edge.
fn Ghost.new(tile: Tile, age: F32, stage: Stage) -> Ghost {
  center = center_of(tile)
  shimmer = 0.72 + 0.28 * sin(center.y.atan2(center.x) * 5 - stage.time.seconds_past_the_hour() * 2)
  Ghost {
    center,
    across: step_of(tile.side(0).direction),
    down: step_of(tile.side(1).direction),
    color: light_of(tile.shape) * (shimmer * smoothstep(0, 0.5, age)),
  }
}

// The quad is larger than the tile by this much, so that the outline has room for a smooth edge.
const overhang = 1.3

fn Ghost.quad(self) -> Quad {
  Quad { center: @center, across: @across * (overhang / 2), down: @down * (overhang / 2) }
}

fn Ghost.color_at(self, uv: Vec2, stage: Stage) -> Rgba {
  insets = (vec2(0.5, 0.5) - (uv - 0.5).abs() * overhang) * @across.cross(@down)
  inset = min(insets.x, insets.y)
  haze = step(0, inset) * (0.012 + 0.07 * exp(-14 * max(inset, 0)))
  @color.with_alpha(stage.line(inset - 0.03, 0.013) * 0.9 + haze)
}

// These two have a least size in the window, so that they can still be seen from far away.
fn Ghost.halo(self, stage: Stage) -> Glow {
  Glow { center: @center, radius: 1.3 + 14 * stage.dot, color: azure * @color.b }
}

fn Ghost.bead(self, stage: Stage) -> Glow {
  Glow { center: @center, radius: 0.12 + 3 * stage.dot, color: @color * 3 }
}

// These go under the tiles, so that their light doesn't cloud the glaze.
pub fn draw_offer(edit pass: RenderPass, world: World, stage: Stage) {
  offer = world.offer else return
  ghosts = offer.tiles.map(tile => Ghost(tile, stage.time.seconds_since(offer.since), stage))
  pass.draw_quads(
    gpu.Buffer.of(ghosts),
    :add,
    ghost => ghost.quad(),
    (pixel, ghost) => ghost.color_at(pixel.uv, stage),
  )
  glows.draw(edit pass, ghosts.flat_map(ghost => [ghost.halo(stage), ghost.bead(stage)]))
}

pub fn draw_aimed(edit pass: RenderPass, world: World, glaze: Glaze, stage: Stage) {
  tile = world.aimed_choice() else return
  strength = 0.25 + 0.75 * smoothstep(0.03, 0.12, stage.dot)
  halo = Glow {
    center: center_of(tile),
    radius: 1.5 + 24 * stage.dot,
    color: light_of(tile.shape) * strength,
  }

  glows.draw(edit pass, [halo])
  long_ago = stage.time.plus(-10)
  preview = Ceramic(tile, 0, glaze.picked_colors(tile.shape), long_ago, Vec2.zero())
  ceramic.draw(edit pass, gpu.Buffer.of([preview]), stage)
}
