// What a pixel of the window is on, or near enough to count.
import shading { Vec2 }
import ../rules/ancestry { Subject }
import ../rules/growth { Growth }
import ../rules/patch { TileId }
import ../rules/tile { Tile }
import ./camera { Camera }
import ./places { center_of, middle_of, place_of, step_of }

// Things can be missed by this many pixels, so they can still be hit when they're tiny.
const choice_slack = 16
const hole_slack = 8

pub fn choice_at(pixel: Vec2, camera: Camera, choices: [Tile]) -> Tile? {
  place = camera.place_under(pixel)
  nearest = try choices.min_by(tile => (center_of(tile) - place).length())
  if (center_of(nearest) - place).length() > 0.7 + choice_slack / camera.scale { return none }
  nearest
}

// A hole comes before the tiles around it.
pub fn subject_at(pixel: Vec2, camera: Camera, growth: Growth) -> Subject? {
  place = camera.place_under(pixel)
  nearest = growth.holes.edges.min_by(dead => (middle_of(dead.edge) - place).length())
  if nearest is some(dead)
      and (middle_of(dead.edge) - place).length() < 0.7 + hole_slack / camera.scale {
    return :hole(dead)
  }

  :tile(TileId(try growth.tiles().find_where(tile => covers(tile, place))))
}

pub fn covers(tile: Tile, place: Vec2) -> Bool {
  for side in 0..4 {
    edge = tile.side(side)
    if step_of(edge.direction).cross(place - place_of(edge.from)) < 0 { return false }
  }

  true
}
