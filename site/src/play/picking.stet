// What a place on the floor is on, or near enough to count.
import shading { Vec2 }
import ../rules/holes { DeadEdge }
import ../rules/patch { TileId }
import ../rules/tile { Tile }
import ./covering { covers }
import ./places { center_of, middle_of, place_of, step_of }

// Things can be missed by this many pixels, so they can still be hit when they're tiny.
const choice_slack = 16
const hole_slack = 8

pub fn tile_under(place: Vec2, tiles: [Tile]) -> TileId? {
  claim if result is some(id) {
    id < tiles.size and covers(tiles[id], place)
  } else {
    every tile in tiles { not covers(tile, place) }
  }

  TileId(try tiles.find_where(tile => covers(tile, place)))
}

// Choices overlap, so of those that cover the place, this is the one whose dot is nearest.
pub fn choice_under(place: Vec2, choices: [Tile]) -> Tile? {
  claim if result is some(tile) {
    choices.has(tile) and covers(tile, place)
  } else {
    every tile in choices { not covers(tile, place) }
  }

  nearest_choice(place, choices.filter(tile => covers(tile, place)))
}

// Gold belongs to the hole whose edge comes nearest to it.
pub fn hole_under(place: Vec2, edges: [DeadEdge]) -> DeadEdge? {
  edges.min_by(dead => {
    (offset, along) = (place - place_of(dead.edge.from), step_of(dead.edge.direction))
    (offset - along * offset.dot(along).clamp(0, 1)).length()
  })
}

pub fn choice_near(place: Vec2, scale: F32, choices: [Tile]) -> Tile? {
  nearest = try nearest_choice(place, choices)
  if (center_of(nearest) - place).length() > 0.7 + choice_slack / scale { return none }
  nearest
}

pub fn is_in_reach(place: Vec2, scale: F32, choices: [Tile]) -> Bool {
  choice_near(place, scale, choices) is not none or choice_under(place, choices) is not none
}

pub fn hole_near(place: Vec2, scale: F32, edges: [DeadEdge]) -> DeadEdge? {
  nearest = try edges.min_by(dead => (middle_of(dead.edge) - place).length())
  if (middle_of(nearest.edge) - place).length() >= 0.7 + hole_slack / scale { return none }
  nearest
}

fn nearest_choice(place: Vec2, choices: [Tile]) -> Tile? {
  choices.min_by(tile => (center_of(tile) - place).length())
}
