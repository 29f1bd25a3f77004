import random
import ./growth { Growth }
import ./seeds { Seed }

// Grows until growth pauses, or the floor has `most` tiles.
pub fn grow(edit growth: Growth, most: Int = 1000) {
  while growth.backlog() > 0 and growth.tiles().size < most { growth.step() }
}

// A floor on which someone lays `by_hand` tiles at random, which often goes wrong, and then makes a
// random choice at each pause.
pub fn played(seed: u16, by_hand: Int, most: Int) -> Growth {
  var growth = Growth(Seed.lone.tiles()), rng = random.new(seed)
  while growth.tiles().size < most / 2 and rng.choice(growth.choices()) is some(tile) {
    expect growth.choose(tile)
    if growth.decisions.size >= by_hand { grow(edit growth, most: most) }
  }

  grow(edit growth, most: most)
  growth
}
