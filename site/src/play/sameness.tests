// A floor depends on its seed and its choices, and on nothing else that was done to it.
import random
import ../keep/keepsake { Keepsake }
import ../rules/growing { are_the_same }
import ../rules/growth { Growth }
import ../rules/seeds { Seed }
import ./helpers {
  code_of, doomed_one_tile, findings, lay, offered, opened, played, run_until_pause,
}
import ./world { World }

// The floor that the same choices grow if nothing is ever held or taken back. Before each choice,
// and at the end, it takes steps until one more would lay a tile.
pub fn grown_plainly(seed: Seed, like: Growth) -> Growth {
  var growth = Growth(seed.tiles())
  for id in like.decisions {
    grow_to(edit growth, id)
    expect growth.choose(like.tiles()[id])
  }

  grow_to(edit growth, like.tiles().size)
  growth
}

fn grow_to(edit growth: Growth, count: Int) {
  while growth.backlog() > 0 and growth.tiles().size < count { growth.step() }
  while growth.backlog() > 0 {
    var ahead = copy growth
    ahead.step()
    if ahead.tiles().size > count { break }
    growth = ahead
  }
}

test "however a floor was held, taken back, redone or reopened, it's the one that its choices grow" (
  seed: Seed,
  luck: u16,
) {
  set_time_limit(5m)
  var world = World(seed), rng = random.new(luck)
  for _ in 0..40 {
    match rng.below(9) {
      0 | 1 => world.toggle_hold()
      2 => world.take_back()
      3 => world.redo()
      4 | 5 | 6 => if rng.choice(offered(world)) is some(tile) { world.choose(tile) }
      else => for _ in 0..rng.below(12) { world.step(0.03) }
    }
  }

  if not world.is_held { world.toggle_hold() }
  reopened = opened(world.recipe())
  run_until_pause(edit world)
  expect are_the_same(world.growth, grown_plainly(seed, world.growth))
  expect are_the_same(world.growth, reopened.growth) and offered(world) == offered(reopened)
}

fn expect_the_same_full_floor(edit world: World, noted: Growth) {
  run_until_pause(edit world)
  expect are_the_same(world.growth, noted)
  expect findings(edit world).fatal_choice == 6
}

test "a full floor with holes is the same when it's reopened, or its last choice is made again" {
  set_time_limit(5m)
  var world = played(:lone, doomed_one_tile)
  noted = copy world.growth
  expect noted.floor.stock.is_spent() and noted.holes.count() == 79
  code = code_of(world.recipe())
  var reopened = opened(Keepsake.from_code(code)?.recipe else panic("the code was refused"))
  expect_the_same_full_floor(edit reopened, noted)
  for is_redone in [true, false] {
    world.take_back()
    run_until_pause(edit world)
    if is_redone { world.redo() } else { lay(edit world, doomed_one_tile[5]) }
    expect_the_same_full_floor(edit world, noted)
  }
}
