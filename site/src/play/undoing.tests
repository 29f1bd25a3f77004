// Which choice the panel offers to undo from, and what comes of doing so.
import random
import shading { Vec2 }
import ../rules/growth { Growth }
import ../rules/seeds { Seed }
import ./helpers {
  Counts, doomed_flower, doomed_one_tile, findings, lay, lay_by_hand, offered, run_for,
  run_until_pause, settled, tap_on, ten_by_hand,
}
import ./report { report_of }
import ./world { World }

data Case { seed: Seed, places: List<Int>, sources: Text, fatal: Int, laid: Int }

const cases: List<Case> = [
  Case { seed: :lone, places: ten_by_hand, sources: "choices 3, 7 and 10", fatal: 6, laid: 99 },
  Case { seed: :flower, places: doomed_flower, sources: "choices 4 and 5", fatal: 2, laid: 1240 },
  Case {
    seed: :flower,
    places: [99, 33, 31, 12, 42],
    sources: "choices 2 and 5",
    fatal: 5,
    laid: 3371,
  },
]

test "Undo goes back to the first choice that made a hole certain, named by the trace or not" {
  set_time_limit(5m)
  case = each(cases)
  var world = settled(case.seed)
  lay_by_hand(edit world, case.places)
  report = findings(edit world)
  expect report.advice.ends_with("{case.sources}.") and report.fatal_choice == case.fatal
  expect report.verdict == "Choice {case.fatal} was the first to make a hole certain."
  world.take_back_from(case.fatal)
  expect run_until_pause(edit world) == Counts(case.laid, case.fatal - 1, 0)
}

test "a choice isn't offered for undoing if the seed alone leads to a hole" {
  var world = World(:flaw)
  lay_by_hand(edit world, [11])
  report = findings(edit world)
  expect report.advice.ends_with("choice 1.") and report.fatal_choice is none
  expect report.verdict == "The seed alone leads to a hole."
}

test "every hole gives the same answer, and a tile gives none" {
  set_time_limit(5m)
  var world = settled(:flower)
  lay_by_hand(edit world, doomed_flower)
  run_for(edit world, 3)
  world.toggle_hold()
  run_for(edit world, 2)
  expect world.growth.holes.count() > 1
  world.camera.drag(Vec2.zero(), Vec2.zero(), 5)
  for drop in world.drops() {
    var afresh = copy world
    afresh.trace_at(world.camera.pixel_of(drop.center))
    run_for(edit afresh, 3)
    expect report_of(afresh).fatal_choice == 2
  }

  expect findings(edit world).fatal_choice == 2
  tap_on(edit world, world.growth.tiles()[400])
  run_for(edit world, 3)
  expect report_of(world).headline == "Only this tile fitted."
  expect report_of(world).verdict is none and report_of(world).fatal_choice is none
}

test "a floor that's undone and goes wrong in another way gets another answer" {
  set_time_limit(5m)
  var world = settled(:flower)
  for case in cases[1..] {
    lay_by_hand(edit world, case.places)
    expect findings(edit world).fatal_choice == case.fatal
    world.take_back_from(1)
    expect run_until_pause(edit world) == Counts(300, 0, 0)
  }
}

test "on a full floor, the search takes many frames, says so, and changes nothing" {
  set_time_limit(5m)
  var world = settled(:lone)
  for place in doomed_one_tile {
    lay(edit world, place)
    run_until_pause(edit world)
  }

  full = copy world.growth
  expect (full.tiles().size, full.holes.count()) == (28_657, 79)
  world.trace_first_hole()
  for _ in 0..10 {
    world.step(0.05)
    expect world.search is some(search) and search.fatal_choice() is none
    expect report_of(world).verdict == "Still looking for where the floor went wrong…"
    expect report_of(world).fatal_choice is none
  }

  run_for(edit world, 3)
  expect report_of(world).fatal_choice == 6
  expect world.growth.tiles() == full.tiles() and world.growth.floor.stock == full.floor.stock
  expect world.growth.holes.edges == full.holes.edges
  world.take_back_from(6)
  expect run_until_pause(edit world) == Counts(165, 5, 0)
}

// Left to grow with no further choices, the floor has a hole or comes to one.
fn comes_to_a_hole(floor: Growth) -> Bool {
  var growth = copy floor
  while growth.backlog() > 0 and growth.holes.edges.is_empty() { growth.step() }
  not growth.holes.edges.is_empty()
}

// Makes and takes back choices at any stage of growth, and then lets go. Returns the floor as it
// was with the seed alone, and just after each choice that still stands.
fn play_at_random(edit world: World, luck: u16) -> List<Growth> {
  var rng = random.new(luck), floors: List<Growth> = [world.growth]
  for _ in 0..12 {
    for _ in 0..rng.below(2) * rng.below(20) { world.step(0.05) }
    world.toggle_hold()
    if rng.below(8) == 0 and floors.size > 1 {
      world.take_back()
      run_until_pause(edit world)
      floors.truncate(floors.size - 1)
    } else if rng.choice(offered(world)) is some(tile) {
      world.choose(tile)
      floors.push(world.growth)
    }

    world.toggle_hold()
  }

  run_for(edit world, 2)
  floors
}

test "however a floor was made, Undo leaves no hole to come, and takes back no more than it must" (
  seed: Seed,
  luck: u16,
  is_held: Bool,
) {
  set_time_limit(5m)
  var world = World(seed)
  floors = play_at_random(edit world, luck)
  if world.growth.holes.edges.is_empty() { return }
  if is_held { world.toggle_hold() }
  first = floors.find_where(comes_to_a_hole) else panic("the last has come to one")
  expect findings(edit world).fatal_choice == if first == 0 { none } else { some(first) }
  if first == 0 { return }

  world.take_back_from(first)
  while world.errand is not none { world.step(0.05) }
  expect world.growth.tiles() == floors[first].tiles()[..floors[first].tiles().size - 1]
  expect not comes_to_a_hole(world.growth) and world.is_held == is_held
}
