import random
import ./growth { Growth }
import ./lattice { Point }
import ./seeds { Seed }
import ./tile { Tile }

// Grows until growth pauses, or the floor has `most` tiles.
pub fn grow(edit growth: Growth, most: Int = 1000) {
  while growth.backlog() > 0 and growth.tiles().size < most { growth.step() }
}

// A floor on which someone lays `by_hand` tiles at random, which often goes wrong, and then makes a
// random choice at each pause.
pub fn grown_at_random(luck: u16, by_hand: Int, most: Int) -> Growth {
  var growth = Growth(Seed.lone.tiles()), rng = random.new(luck)
  while growth.tiles().size < most / 2 and rng.choice(growth.choices()) is some(tile) {
    expect growth.choose(tile)
    if growth.decisions.size >= by_hand { grow(edit growth, most: most) }
  }

  grow(edit growth, most: most)
  growth
}

// The same tiles in the same order, with the same causes, choice numbers, holes and stock.
pub fn are_the_same(a: Growth, b: Growth) -> Bool {
  a.tiles() == b.tiles()
    and a.origins == b.origins
    and a.holes.edges == b.holes.edges
    and a.holes.count() == b.holes.count()
    and a.floor.stock == b.floor.stock
}

// Most floors with a hole grow until the stock runs out. These few, found by a search, pause. Each
// is given by its luck and by how many tiles are laid by hand.
pub const flawed_pauses: List<(u16, Int)> = [
  (1452, 5), (1404, 7), (1309, 12), (1495, 23), (1272, 25),
]

pub fn paused_with_holes(game: (u16, Int)) -> Growth {
  (luck, by_hand) = game
  var growth = Growth(Seed.lone.tiles()), rng = random.new(luck)
  for _ in 0..by_hand {
    expect growth.choose(rng.choice(growth.choices()) else panic("nothing is offered"))
  }

  grow(edit growth)
  expect growth.backlog() == 0 and growth.holes.count() > 0
  growth
}

// Four choices from the sun. Each is on offer at its pause, and the last leads to a contradiction
// some two hundred tiles later.
pub const wrong_turn: List<Tile> = [
  Tile(:thin, Point { a: 1, c: 1, d: -1 }, 9),
  Tile(:thick, Point { a: -1, c: -1 }, 3),
  Tile(:thin, Point { a: 5, b: -2, c: 2, d: -4 }, 1),
  Tile(:thin, Point { a: -5, c: -2, d: 3 }, 0),
]

pub fn after_choosing(choices: [Tile]) -> Growth {
  var growth = Growth(Seed.sun.tiles())
  grow(edit growth)
  for tile in choices {
    expect growth.choices().has(tile)
    expect growth.choose(tile)
    grow(edit growth)
  }

  growth
}
