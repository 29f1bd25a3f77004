// Which choice the panel offers to undo from, and what comes of doing so.
import ../rules/seeds { Seed }
import ./helpers { lay, lay_by_hand, run_for, run_until_pause, settled }
import ./report { Report, report_of }
import ./world { World }

// What the panel says of the first hole, once it has finished.
fn findings(edit world: World) -> Report {
  world.trace_first_hole()
  run_for(edit world, 5)
  report_of(world)
}

// The panel's counts of tiles, choices and holes, at the pause that follows.
fn counts_after_undo(edit world: World, number: Int) -> (Int, Int, Int) {
  world.take_back_from(number)
  run_until_pause(edit world)
  (world.arrivals.size, world.growth.decisions.size, world.growth.holes.count())
}

data Case { seed: Seed, places: List<Int>, sources: Text, fatal: Int, laid: Int }

const cases: List<Case> = [
  Case {
    seed: :lone,
    places: [4, 9, 10, 8, 13, 6, 14, 2, 13, 17],
    sources: "choices 3, 7 and 10",
    fatal: 6,
    laid: 99,
  },
  Case {
    seed: :flower,
    places: [85, 103, 95, 16, 20],
    sources: "choices 4 and 5",
    fatal: 2,
    laid: 1240,
  },
  Case {
    seed: :flower,
    places: [99, 33, 31, 12, 42],
    sources: "choices 2 and 5",
    fatal: 5,
    laid: 3371,
  },
]

test "Undo goes back to the first choice that made a hole certain, named by the trace or not" {
  set_time_limit(5m)
  case = each(cases)
  var world = settled(case.seed)
  lay_by_hand(edit world, case.places)
  report = findings(edit world)
  expect report.advice.ends_with("{case.sources}.") and report.suspect == case.fatal
  expect counts_after_undo(edit world, case.fatal) == (case.laid, case.fatal - 1, 0)
}

test "a choice isn't offered for undoing if the seed alone leads to a hole" {
  var world = World(:flaw)
  lay_by_hand(edit world, [11])
  report = findings(edit world)
  expect report.advice.ends_with("choice 1.") and report.suspect is none
}
