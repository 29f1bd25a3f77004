// How far a floor had come before it was opened. A hole that appears while it grows back to there
// has been met already, so it doesn't stop the floor.
import json { Json }

// A link or an earlier floor doesn't say, and then any hole may be an old one.
pub type Past = unknown | reached(tiles: Int)

Past is Json

pub const no_past = Past.reached(0)

pub fn Past.includes(self, tile_count: Int) -> Bool {
  match self {
    :unknown => true
    :reached(tiles) => tile_count <= tiles
  }
}
