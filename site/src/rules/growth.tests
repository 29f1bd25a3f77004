import ./growing {
  after_choosing, are_the_same, flawed_pauses, grow, grown_at_random, paused_with_holes, wrong_turn,
}
import ./lattice { Point, origin }
import ./pentagrid
import ./seeds { Seed }

type HandLaid = Int where 0 <= it <= 14

test "a lone thick tile forces nothing, and offers both shapes on each side" {
  var growth = Growth(Seed.lone.tiles())
  grow(edit growth)
  expect growth.tiles().size == 1
  expect growth.choices().size == 8
}

test "a sun forces a thin tile into each of its five notches" {
  var growth = Growth(Seed.sun.tiles())
  grow(edit growth)
  expect growth.tiles().size == 10
  expect growth.tiles()[5..].all(tile => tile.shape == :thin)
}

test "a choice that doesn't fit is refused, and isn't counted" {
  var growth = Growth(Seed.sun.tiles())
  expect not growth.choose(Tile(:thin, origin, 0))
  expect growth.decisions.is_empty() and growth.tiles().size == 5
}

test "choices that follow a true Penrose tiling force only its own tiles" {
  truth = Set.of(pentagrid.tiling(22))
  var growth = Growth([pentagrid.tiling(0)[0]])
  while growth.tiles().size < 800 {
    expect growth.choose(growth.choices().first_where(tile => truth.has(tile)) else panic("stuck"))
    grow(edit growth, most: 800)
  }

  expect growth.tiles().all(tile => truth.has(tile))
  expect growth.holes.edges.is_empty()
  expect growth.decisions.size < 20
}

// This looks at every side of every tile, where growth only looks near what has changed. If growth
// hasn't paused, an edge that's forced or dead may still be waiting its turn.
fn expect_nothing_overlooked(growth: Growth) {
  sides = Set.of(growth.tiles().flat_map(tile => List.filled_by(4, side => tile.side(side))))
  waiting = Set.of(growth.frontier.waiting.map(edge => edge))
  gilded = Set.of(growth.holes.edges.map(found => found.edge))
  var dead = Set<Edge>(), choices = Set<Tile>()
  for edge in sides.map(side => side.reversed()).filter(edge => not sides.has(edge)) {
    fits = growth.floor.fits_on(edge)
    expect waiting.has(edge) or match fits {
      [] => gilded.has(edge)
      [only] => growth.floor.stock.left(only.shape) == 0
      else => true
    }

    if fits.is_empty() { dead.add(edge) }
    if not growth.floor.stock.is_spent() { choices.extend(fits) }
  }

  expect waiting.size == growth.backlog()
  expect dead.has_all(gilded) and growth.holes.edges.size == gilded.size
  expect Set.of(growth.choices()) == choices and growth.choices().size == choices.size
  expect growth.holes.count() == count_groups(gilded.keys())
}

// How many groups the edges make, if those that share an end are in the same one.
fn count_groups(edges: [Edge]) -> Int {
  var groups = List<List<Point>>()
  for edge in edges {
    ends = [edge.from, edge.to()]
    met = groups.filter(group => ends.any(end => group.has(end)))
    groups.retain(group => not met.has(group))
    groups.push(met.flat_map(group => group) + ends)
  }

  groups.size
}

fn expect_rewinds_to(before: Growth, count: Size, most: Int) {
  var growth = copy before
  growth.rewind_to(count)
  expect growth.tiles() == before.tiles()[..count] and growth.origins == before.origins[..count]
  expect growth.decisions.size == growth.origins.count(laid => laid is :chosen(_))
  expect_nothing_overlooked(growth)

  grow(edit growth, most: most)
  expect_nothing_overlooked(growth)
}

test "each open edge is dead, a choice or still waiting" (luck: u16, by_hand: HandLaid) {
  expect_nothing_overlooked(grown_at_random(luck, by_hand, 120))
}

test "that's still so after rewinding to any point" (luck: u16, by_hand: HandLaid, keep: u8) {
  before = grown_at_random(luck, by_hand, 120)
  expect_rewinds_to(before, 1 + Int(keep) % before.tiles().size, 120)
}

test "a floor that pauses with holes has them all gilded, however far it's rewound" {
  set_time_limit(120s)
  growth = paused_with_holes(each(flawed_pauses))
  expect_nothing_overlooked(growth)
  for count in 1..=growth.tiles().size { expect_rewinds_to(growth, count, 250) }
}

test "nothing is overlooked on the way to a full floor, or back from one" {
  set_time_limit(5m)
  seed = each(Seed.ribbon, Seed.flaw)
  var growth = Growth(seed.tiles()), largest_pause = 0
  loop {
    grow(edit growth, most: 2 * growth.tiles().size)
    expect_nothing_overlooked(growth)
    if growth.backlog() > 0 { continue }
    tile = growth.choices().first() else break
    largest_pause = growth.tiles().size
    expect growth.choose(tile)
  }

  expect growth.floor.stock.is_spent()
  expect if seed == :flaw { growth.holes.count() > 0 } else { largest_pause > 5000 }
  expect_rewinds_to(growth, 20_000, 30_000)
}

test "a fair-looking choice can leave holes, and taking it back restores the floor" {
  before = after_choosing(wrong_turn[..3])
  var growth = after_choosing(wrong_turn)
  expect before.holes.count() == 0 and growth.holes.count() > 0

  growth.rewind_to(growth.decisions[3])
  grow(edit growth)
  expect growth.tiles() == before.tiles() and growth.floor.stock == before.floor.stock
  expect Set.of(growth.choices()) == Set.of(before.choices())
  expect growth.holes.count() == 0
}

test "a floor that's rewound, with a detour or without, grows again just as it did" (
  luck: u16,
  by_hand: HandLaid,
  keep: u8,
  has_detour: Bool,
) {
  before = grown_at_random(luck, by_hand, 120)
  last_choice = Int(before.decisions.last() else 0)
  count = last_choice + 1 + Int(keep) % (before.tiles().size - last_choice)
  var straight = copy before
  grow(edit straight, most: 200)

  var growth = copy straight
  growth.rewind_to(count)
  if has_detour and growth.choices().first() is some(tile) {
    expect growth.choose(tile)
    grow(edit growth, most: 200)
    growth.rewind_to(count)
  }

  grow(edit growth, most: 200)
  expect are_the_same(growth, straight)
  expect growth.frontier.edges() == straight.frontier.edges()
}
