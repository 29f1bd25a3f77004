// Which choice the panel offers to undo from, and what comes of doing so.
import random
import ../rules/growth { Growth }
import ../rules/seeds { Seed }
import ./helpers { lay, lay_by_hand, offered, run_for, run_until_pause, settled }
import ./report { Report, report_of }
import ./world { World }

// What the panel says of the first hole, once it has finished.
fn findings(edit world: World) -> Report {
  world.trace_first_hole()
  run_for(edit world, 5)
  report_of(world)
}

// The panel's counts of tiles, choices and holes, at the pause that follows.
fn counts_after_undo(edit world: World, number: Int) -> (Int, Int, Int) {
  world.take_back_from(number)
  run_until_pause(edit world)
  (world.arrivals.size, world.growth.decisions.size, world.growth.holes.count())
}

data Case { seed: Seed, places: List<Int>, sources: Text, fatal: Int, laid: Int }

const cases: List<Case> = [
  Case {
    seed: :lone,
    places: [4, 9, 10, 8, 13, 6, 14, 2, 13, 17],
    sources: "choices 3, 7 and 10",
    fatal: 6,
    laid: 99,
  },
  Case {
    seed: :flower,
    places: [85, 103, 95, 16, 20],
    sources: "choices 4 and 5",
    fatal: 2,
    laid: 1240,
  },
  Case {
    seed: :flower,
    places: [99, 33, 31, 12, 42],
    sources: "choices 2 and 5",
    fatal: 5,
    laid: 3371,
  },
]

test "Undo goes back to the first choice that made a hole certain, named by the trace or not" {
  set_time_limit(5m)
  case = each(cases)
  var world = settled(case.seed)
  lay_by_hand(edit world, case.places)
  report = findings(edit world)
  expect report.advice.ends_with("{case.sources}.") and report.suspect == case.fatal
  expect counts_after_undo(edit world, case.fatal) == (case.laid, case.fatal - 1, 0)
}

test "a choice isn't offered for undoing if the seed alone leads to a hole" {
  var world = World(:flaw)
  lay_by_hand(edit world, [11])
  report = findings(edit world)
  expect report.advice.ends_with("choice 1.") and report.suspect is none
}

// Left to grow with no further choices, the floor has a hole or comes to one.
fn comes_to_a_hole(floor: Growth) -> Bool {
  var growth = copy floor
  while growth.backlog() > 0 and growth.holes.edges.is_empty() { growth.step() }
  not growth.holes.edges.is_empty()
}

// Makes and takes back choices at any stage of growth, and then lets go. Returns the floor as it
// was with the seed alone, and just after each choice that still stands.
fn play_at_random(edit world: World, luck: u16) -> List<Growth> {
  var rng = random.new(luck), floors: List<Growth> = [world.growth]
  for _ in 0..12 {
    for _ in 0..rng.below(2) * rng.below(20) { world.step(0.05) }
    world.toggle_hold()
    if rng.below(8) == 0 and floors.size > 1 {
      world.take_back()
      run_until_pause(edit world)
      floors.truncate(floors.size - 1)
    } else if rng.choice(offered(world)) is some(tile) {
      world.choose(tile)
      floors.push(world.growth)
    }

    world.toggle_hold()
  }

  run_for(edit world, 2)
  floors
}

test "however a floor was made, Undo leaves no hole to come, and takes back no more than it must" (
  seed: Seed,
  luck: u16,
  is_held: Bool,
) {
  set_time_limit(5m)
  var world = World(seed)
  floors = play_at_random(edit world, luck)
  if world.growth.holes.edges.is_empty() { return }
  if is_held { world.toggle_hold() }
  first = floors.find_where(comes_to_a_hole) else panic("the last has come to one")
  expect findings(edit world).suspect == if first == 0 { none } else { some(first) }
  if first == 0 { return }

  world.take_back_from(first)
  while world.rewinds_to is not none { world.step(0.05) }
  expect world.growth.tiles() == floors[first].tiles()[..floors[first].tiles().size - 1]
  expect not comes_to_a_hole(world.growth) and world.is_held == is_held
}
