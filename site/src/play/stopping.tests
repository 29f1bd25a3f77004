// Stop at first hole, on the world without the page.
import random
import ../rules/growing { are_the_same }
import ../rules/seeds { Seed }
import ./helpers {
  Counts, counts_of, doomed_flower, doomed_one_tile, findings, lay, offered, opened, played,
  run_for, run_until_pause, settled,
}
import ./places { center_of }
import ./report { report_of }
import ./sameness { grown_plainly }
import ./world { World }

fn switched_on(take world: World) -> World {
  world.set_stops_at_first_hole(true)
  world
}

fn traces_the_first_hole(world: World) -> Bool {
  world.trace?.ancestry.subject is some(:hole(dead)) and dead == world.growth.holes.edges[0]
}

fn expect_a_stop(edit world: World, at: Counts) {
  expect run_until_pause(edit world) == at and world.is_held and traces_the_first_hole(world)
}

fn expect_no_stop(edit world: World, until: Int) {
  while world.arrivals.size < until {
    world.step(0.05)
    expect not world.is_held and world.trace is none
  }
}

// One tile, just after the sixth choice, which leads to a hole at 422 tiles.
fn doomed() -> World {
  var world = switched_on(played(:lone, doomed_one_tile[..5]))
  lay(edit world, doomed_one_tile[5])
  world
}

test "Hidden flaw stops at 55 tiles and is blamed, and then grows to the end without stopping" {
  set_time_limit(5m)
  var world = switched_on(World(:flaw))
  expect_a_stop(edit world, Counts(55, 0, 1))
  run_for(edit world, 5)
  expect counts_of(world) == Counts(55, 0, 1)
  expect (world.growth.floor.stock.thick, world.growth.floor.stock.thin) == (17_672, 10_930)
  expect report_of(world).verdict == "The seed alone leads to a hole."

  world.toggle_hold()
  expect run_until_pause(edit world) == Counts(28_657, 0, 183) and not world.is_held
}

test "growth stops at the same tile at any frame rate, in place of another trace" {
  var world = doomed()
  world.trace_at(world.camera.pixel_of(center_of(world.growth.tiles()[0])))
  expect world.trace is not none
  rate: F32 = each(1, 10, 60, 144)
  while world.offer is none { world.step(1 / rate) }
  expect_a_stop(edit world, Counts(422, 6, 1))
  expect are_the_same(world.growth, grown_plainly(:lone, world.growth))
}

test "after an Undo that leaves no hole, the same choice stops it again, laid anew or redone" {
  var world = doomed()
  expect_a_stop(edit world, Counts(422, 6, 1))
  run_for(edit world, 5)
  expect report_of(world).advice
    == "The lit tiles lead back to the seed and choices 1, 2, 3, 4 and 6."
  world.take_back_from(6)
  expect run_until_pause(edit world) == Counts(165, 5, 0) and world.is_held

  world.toggle_hold()
  if each(true, false) { lay(edit world, doomed_one_tile[5]) } else { world.redo() }
  expect_a_stop(edit world, Counts(422, 6, 1))
}

test "tiles that were laid while held stop it once it's let go, and it ends as it always did" {
  set_time_limit(5m)
  var world = switched_on(settled(:flower))
  world.toggle_hold()
  for place in doomed_flower { lay(edit world, place) }
  world.toggle_hold()
  expect_a_stop(edit world, Counts(316, 5, 1))
  expect findings(edit world).fatal_choice == 2

  world.set_stops_at_first_hole(false)
  world.step(0.05)
  expect_a_stop(edit world, Counts(316, 5, 1))
  world.toggle_hold()
  expect run_until_pause(edit world) == Counts(28_620, 5, 166)
}

test "a hole that's made while growth is held is traced, and the next tile by hand ends that" {
  var world = switched_on(settled(:lone))
  world.toggle_hold()
  for place in [7, 3, 2] { lay(edit world, place) }
  expect counts_of(world) == Counts(4, 3, 1) and world.is_held and traces_the_first_hole(world)
  run_for(edit world, 2)
  expect report_of(world).fatal_choice == 3

  // Redoing the choice runs into it again.
  world.take_back()
  expect run_until_pause(edit world) == Counts(3, 2, 0) and world.trace is none
  world.redo()
  expect_a_stop(edit world, Counts(4, 3, 1))
  lay(edit world, 1)
  expect world.is_held and world.trace is none
}

test "holding growth just before the first hole is gilded doesn't hide it" {
  var world = switched_on(World(:flaw))
  while world.arrivals.size < 55 { world.step(0.001) }
  expect counts_of(world) == Counts(55, 0, 0)
  world.toggle_hold()
  expect_a_stop(edit world, Counts(55, 0, 1))
}

test "a floor with no hole is never stopped" {
  var world = switched_on(settled(:sun))
  for (place, count) in [(1, 50), (2, 298), (3, 447)] {
    lay(edit world, place)
    expect_no_stop(edit world, count)
    run_for(edit world, 2)
    expect counts_of(world) == Counts(count, place, 0) and not world.is_held and world.trace is none
  }
}

test "turning it on doesn't stop a floor that has a hole" {
  set_time_limit(5m)
  var world = World(:flaw)
  expect_no_stop(edit world, 501)
  world.set_stops_at_first_hole(true)
  expect_no_stop(edit world, 28_657)
  expect run_until_pause(edit world) == Counts(28_657, 0, 183)
    and not world.is_held
    and world.trace is none
}

test "a choice that was made after the first hole is reopened without a stop" {
  var world = World(:flaw)
  expect_no_stop(edit world, 200)
  world.toggle_hold()
  lay(edit world, 1)
  noted = copy world.growth
  var reopened = switched_on(World.open(world.recipe()))
  run_until_pause(edit reopened)
  expect are_the_same(reopened.growth, noted) and reopened.trace is none
}

test "Redo goes through the first hole without a stop, on its way to a later choice" {
  var world = doomed()
  expect_a_stop(edit world, Counts(422, 6, 1))
  world.toggle_hold()
  while world.arrivals.size < 600 { world.step(0.05) }
  world.toggle_hold()
  lay(edit world, 1)
  later = copy world.growth
  world.toggle_hold()
  world.take_back_from(6)
  run_until_pause(edit world)
  for _ in 0..2 { world.redo() }
  expect_no_stop(edit world, later.tiles().size + 50)
  expect world.growth.tiles()[..later.tiles().size] == later.tiles()
}

test "a floor that was let go past its first hole reopens past it, until that's taken back" {
  var world = doomed()
  expect_a_stop(edit world, Counts(422, 6, 1))
  var held = switched_on(World.open(world.recipe()))
  run_for(edit held, 5)
  expect are_the_same(held.growth, world.growth) and held.is_held and held.trace is none

  world.toggle_hold()
  var reopened = switched_on(World.open(world.recipe()))
  expect_no_stop(edit reopened, 600)
  reopened.take_back()
  reopened.redo()
  expect_a_stop(edit reopened, Counts(422, 6, 1))
}

test "a floor that reopens with no hole stops at the one that a new choice leads to" {
  var world = switched_on(opened(played(:lone, doomed_one_tile[..5]).recipe()))
  run_until_pause(edit world)
  lay(edit world, doomed_one_tile[5])
  expect_a_stop(edit world, Counts(422, 6, 1))
}

test "whatever a person does, it stops at just the first holes, and the floor is the same" (
  seed: Seed,
  luck: u16,
) {
  set_time_limit(5m)
  var world = switched_on(World(seed)), rng = random.new(luck)
  for _ in 0..200 {
    had_a_hole = world.growth.holes.count() > 0
    var was_held = world.is_held, was_on_an_errand = world.errand is not none
    match rng.below(24) {
      0 | 1 => {
        world.toggle_hold()
        was_held = not was_held
      }
      2 => world.take_back()
      3 => world.redo()
      4 => world.set_stops_at_first_hole(rng.below(4) > 0)
      5..=12 => if rng.choice(offered(world)) is some(tile) { world.choose(tile) }
      else => world.step(F32(rng.below(100)) / 1000)
    }

    is_new = not had_a_hole and world.growth.holes.count() > 0
    if is_new and world.stops_at_first_hole and not was_on_an_errand {
      expect world.is_held and traces_the_first_hole(world)
      expect world.growth.holes.edges[0].tile_count == world.arrivals.size
    } else {
      // An errand that ends on a held floor may leave a hole to run into, in the same frame.
      may_trace = is_new and world.stops_at_first_hole and was_held and world.errand is none
      expect world.is_held == was_held and (world.trace is none or may_trace)
    }

    world.end_trace()
  }

  if not world.is_held { world.toggle_hold() }
  run_until_pause(edit world)
  expect are_the_same(world.growth, grown_plainly(seed, world.growth))
}

// As the page opens it, which is before the switch is set.
fn reloaded(world: World) -> World { World.open(world.recipe(), past: world.past_for_a_reload()) }

// The count that it stops at, up to `most`, if the switch is turned on and any hold is let go.
// Meanwhile it may be reloaded again, and held for a moment.
fn where_it_stops(
  take world: World,
  most: Int,
  reloads_at: Int? = none,
  blinks_at: Int? = none,
) -> Int? {
  world.end_trace()
  var frame = 0
  while world.errand is not none or (world.arrivals.size <= most and world.growth.backlog() > 0) {
    if frame == reloads_at { world = reloaded(world) }
    world.set_stops_at_first_hole(true)
    if frame == blinks_at and not world.is_held {
      world.toggle_hold()
      world.toggle_hold()
    }

    if world.trace is none {
      if world.is_held and world.errand is none { world.toggle_hold() }
      world.step(0.1)
    }

    if world.trace is not none {
      return if world.arrivals.size <= most { world.arrivals.size } else { none }
    }

    frame += 1
  }

  none
}

test "a reload at any moment never changes whether a floor stops for its first hole, or where" (
  seed: Seed,
  luck: u16,
) {
  set_time_limit(5m)
  var world = World(seed), rng = random.new(luck), is_from_a_link = false
  for turn in 1..=60 {
    match rng.below(20) {
      0 | 1 | 2 => world.toggle_hold()
      3 | 4 => world.take_back()
      5 => world.redo()
      6 => world.set_stops_at_first_hole(rng.below(2) == 0)
      7 => if rng.below(4) == 0 { (world, is_from_a_link) = (World.open(world.recipe()), true) }
      8..=13 => if rng.choice(offered(world)) is some(tile) { world.choose(tile) }
      else => for _ in 0..rng.below(12) { world.step(0.1) }
    }

    if turn % 12 > 0 { continue }

    // A link's floor can be stopped once it has been held, so there the moment of that matters.
    blinks_at = if is_from_a_link { none } else { some(rng.below(20)) }
    most = world.arrivals.size + 100
    expect where_it_stops(reloaded(world), most, reloads_at: rng.below(20), blinks_at: blinks_at)
      == where_it_stops(world, most)
  }
}

test "a hole that Redo and Take back would pass together isn't stopped at after a reload either" {
  var world = doomed()
  expect_a_stop(edit world, Counts(422, 6, 1))
  world.toggle_hold()
  while world.arrivals.size < 600 { world.step(0.05) }
  world.toggle_hold()
  lay(edit world, 1)
  world.take_back_from(6)
  run_until_pause(edit world)
  world.toggle_hold()
  for _ in 0..2 { world.redo() }
  world.take_back()
  expect where_it_stops(world, 700) is none and where_it_stops(reloaded(world), 700) is none
}

test "a tile that's laid before a reloaded floor's hole is back makes a new floor, which stops" {
  var world = World(:flaw)
  expect_no_stop(edit world, 500)
  world = reloaded(world)
  world.toggle_hold()
  run_until_pause(edit world)
  expect where_it_stops(world, 500) is none
  lay(edit world, 11)
  expect where_it_stops(world, 500) is not none
}
