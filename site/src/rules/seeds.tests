import ./growth { Growth }
import ./growing { grow }

// These sizes were worked out by a separate program.
test "each sound seed pauses at its known size, with no dead edge" {
  (seed, size) = each((Seed.flower, 300), (Seed.ribbon, 838), (Seed.sun, 10), (Seed.lone, 1))
  var growth = Growth(seed.tiles())
  grow(edit growth)
  expect growth.tiles().size == size
  expect growth.holes.edges.is_empty()
}

test "the flaw's tiles fit together, and then force a contradiction" {
  var growth = Growth(Seed.flaw.tiles())
  grow(edit growth)
  expect not growth.holes.edges.is_empty()
}
