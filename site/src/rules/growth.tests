import ./growing { after_choosing, grow, played, wrong_turn }
import ./lattice { origin }
import ./pentagrid
import ./seeds { Seed }

type HandLaid = Int where 0 <= it <= 14

test "a lone thick tile forces nothing, and offers both shapes on each side" {
  var growth = Growth(Seed.lone.tiles())
  grow(edit growth)
  expect growth.tiles().size == 1
  expect growth.choices().size == 8
}

test "a sun forces a thin tile into each of its five notches" {
  var growth = Growth(Seed.sun.tiles())
  grow(edit growth)
  expect growth.tiles().size == 10
  expect growth.tiles()[5..].all(tile => tile.shape == :thin)
}

test "a choice that doesn't fit is refused, and isn't counted" {
  var growth = Growth(Seed.sun.tiles())
  expect not growth.choose(Tile(:thin, origin, 0))
  expect growth.decisions.is_empty() and growth.tiles().size == 5
}

test "choices that follow a true Penrose tiling force only its own tiles" {
  truth = Set.of(pentagrid.tiling(22))
  var growth = Growth([pentagrid.tiling(0)[0]])
  while growth.tiles().size < 800 {
    expect growth.choose(growth.choices().first_where(tile => truth.has(tile)) else panic("stuck"))
    grow(edit growth, most: 800)
  }

  expect growth.tiles().all(tile => truth.has(tile))
  expect growth.holes.edges.is_empty()
  expect growth.decisions.size < 20
}

// This looks at every side of every tile, where growth only looks near what has changed.
fn expect_nothing_overlooked(growth: Growth) {
  if growth.backlog() > 0 { return }

  var dead = Set<Edge>(), choices = Set<Tile>()
  for edge in growth.tiles().flat_map(tile => growth.floor.patch.open_edges_of(tile)) {
    fits = growth.floor.fits_on(edge)
    expect fits.size != 1
    if fits.is_empty() { dead.add(edge) }
    choices.extend(fits)
  }

  expect Set.of(growth.holes.edges.map(found => found.edge)) == dead
    and growth.holes.edges.size == dead.size
  expect Set.of(growth.choices()) == choices
}

test "at a pause, each open edge is either dead or a choice" (seed: u16, by_hand: HandLaid) {
  expect_nothing_overlooked(played(seed, by_hand, 120))
}

test "that's still so after rewinding to any point" (seed: u16, by_hand: HandLaid, keep: u8) {
  before = played(seed, by_hand, 120)
  count = 1 + Int(keep) % before.tiles().size
  var growth = copy before
  growth.rewind_to(count)
  expect growth.tiles() == before.tiles()[..count] and growth.origins == before.origins[..count]
  expect growth.decisions.size == growth.origins.count(laid => laid is :chosen(_))
  expect growth.holes.edges.all(dead => growth.floor.fits_on(dead.edge).is_empty())

  grow(edit growth, most: 120)
  expect_nothing_overlooked(growth)
}

test "a fair-looking choice can leave holes, and taking it back restores the floor" {
  before = after_choosing(wrong_turn[..3])
  var growth = after_choosing(wrong_turn)
  expect before.holes.count() == 0 and growth.holes.count() > 0

  growth.rewind_to(growth.decisions[3])
  grow(edit growth)
  expect growth.tiles() == before.tiles() and growth.floor.stock == before.floor.stock
  expect Set.of(growth.choices()) == Set.of(before.choices())
  expect growth.holes.count() == 0
}
