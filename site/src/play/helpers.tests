import ../keep/keepsake { Keepsake }
import ../paint/glazes { Glaze }
import ../rules/growing { wrong_turn }
import ../rules/recipe { Recipe }
import ../rules/seeds { Seed }
import ../rules/tile { Tile }
import ./places { center_of }
import ./report { Report, report_of }
import ./world { World }

// Each of these games lists the places of its tiles among those that glow, counting from 1.

// These are laid by hand at the Flower's first pause. The second is fatal, and the first hole comes
// at 316 tiles.
pub const doomed_flower: List<Int> = [85, 103, 95, 16, 20]

// Each of these is laid at a pause, from One tile. The last is fatal, and the first hole comes at
// 422 tiles.
pub const doomed_one_tile: List<Int> = [1, 9, 8, 52, 53, 22]

// These are laid by hand beside One tile. The sixth is fatal, though the trace doesn't reach it.
pub const ten_by_hand: List<Int> = [4, 9, 10, 8, 13, 6, 14, 2, 13, 17]

// The first three numbers on the panel.
pub data Counts { laid: Int, choices: Int, holes: Int }

pub fn Counts.new(laid: Int, choices: Int, holes: Int) -> Counts { Counts { laid, choices, holes } }

pub fn counts_of(world: World) -> Counts {
  Counts(world.arrivals.size, world.growth.decisions.size, world.growth.holes.count())
}

pub fn run_for(edit world: World, seconds: Int) {
  for _ in 0..seconds * 20 { world.step(0.05) }
}

// A world that has had time to reach its first pause.
pub fn settled(seed: Seed) -> World {
  var world = World(seed)
  run_for(edit world, 15)
  world
}

pub fn offered(world: World) -> List<Tile> { world.offer?.tiles else [] }

pub fn tap_on(edit world: World, tile: Tile) { world.tap(world.camera.pixel_of(center_of(tile))) }

// A world in which the fourth choice has led to holes.
pub fn gone_wrong() -> World {
  var world = settled(:sun)
  for tile in wrong_turn {
    tap_on(edit world, tile)
    run_for(edit world, 8)
  }

  world
}

// Lays the tile that's at this place in the offer, counting from 1.
pub fn lay(edit world: World, place: Int) { world.choose(offered(world)[place - 1]) }

pub fn run_until_pause(edit world: World) -> ignorable Counts {
  while world.offer is none { world.step(0.05) }
  counts_of(world)
}

// Lays each of these at a pause, and waits for the next.
pub fn played(seed: Seed, places: [Int]) -> World {
  var world = settled(seed)
  for place in places {
    lay(edit world, place)
    run_until_pause(edit world)
  }

  world
}

pub fn code_of(recipe: Recipe, glaze: Glaze = :bars) -> Text { Keepsake { recipe, glaze }.code() }

// The world that a recipe opens, once it has finished opening or been refused.
pub fn opened(recipe: Recipe) -> World {
  var world = World.open(recipe)
  while world.is_opening() { world.step(0.05) }
  world
}

// Holds growth, lays these tiles, lets go, and waits for a hole.
pub fn lay_by_hand(edit world: World, places: [Int]) {
  world.toggle_hold()
  for place in places { lay(edit world, place) }
  world.toggle_hold()
  while world.growth.holes.edges.is_empty() { world.step(0.05) }
}

// What the panel says of the first hole, once it has finished.
pub fn findings(edit world: World) -> Report {
  world.trace_first_hole()
  while report_of(world).verdict is some(words) and words.starts_with("Still") { world.step(0.05) }
  report_of(world)
}
