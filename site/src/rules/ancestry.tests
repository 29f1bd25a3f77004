import ./floor { Floor }
import ./growing { after_choosing, flawed_pauses, grown_at_random, paused_with_holes, wrong_turn }

fn traced(growth: Growth, subject: Subject) -> Ancestry {
  var ancestry = Ancestry(growth, subject)
  while not ancestry.is_complete() { ancestry.go_back_a_generation(growth) }
  ancestry
}

// Lays just the ancestors on an empty floor, where each that was forced has to be forced again.
fn replayed(growth: Growth, ancestry: Ancestry) -> Floor {
  var floor = Floor()
  for id in ancestry.ancestors.map(ancestor => ancestor.id).sorted() {
    tile = growth.tiles()[id]
    if growth.origins[id] is :forced(edge) {
      expect floor.patch.is_open(edge) and floor.fits_on(edge) == [tile]
    }

    expect floor.lay(tile)
  }

  floor
}

fn expect_made_again(growth: Growth, dead: DeadEdge) {
  floor = replayed(growth, traced(growth, :hole(dead)))
  expect floor.patch.is_open(dead.edge) and floor.fits_on(dead.edge).is_empty()
}

test "what a hole is traced to is enough to make it again" (luck: u16, pick: u8) {
  growth = grown_at_random(luck, 16, 120)
  if growth.holes.count() == 0 { return }
  expect_made_again(growth, growth.holes.edges[Int(pick) % growth.holes.edges.size])
}

test "that's so of every dead edge on floors that are sure to have some" {
  set_time_limit(120s)
  growth = paused_with_holes(each(flawed_pauses))
  for dead in growth.holes.edges { expect_made_again(growth, dead) }
}

test "a wrong turn's hole is traced to it, by a chain of tiles that each came after the last" {
  growth = after_choosing(wrong_turn)
  dead = growth.holes.edges[0]
  ancestry = traced(growth, :hole(dead))
  expect ancestry.choices(growth).last() == 4
  expect ancestry.ancestors.size < dead.tile_count * 2 / 3
  expect replayed(growth, ancestry).fits_on(dead.edge).is_empty()

  fatal = ancestry.ancestors.find_where(ancestor => ancestor.id == 135) else panic("not reached")
  line = ancestry.line_from(fatal)
  expect line[0] == 135 and line.size > 3 and line == line.sorted()
}

test "a tile isn't traced to choices that came after it" {
  growth = after_choosing(wrong_turn)
  expect traced(growth, :tile(7)).choices(growth).is_empty()
  expect traced(growth, :tile(49)).choices(growth) == [1]
  expect traced(growth, :tile(99)).choices(growth) == [3]
}
