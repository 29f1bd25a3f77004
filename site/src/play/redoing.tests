import ../rules/growing { are_the_same }
import ./helpers { Counts, findings, lay, played, run_until_pause, settled, ten_by_hand }
import ./places { center_of }
import ./report { report_of }
import ./world { World }

test "Redo lifts the tiles that grew after Undo, and the floor ends as it did before" {
  set_time_limit(5m)
  var world = settled(:lone)
  world.toggle_hold()
  for place in ten_by_hand { lay(edit world, place) }
  world.toggle_hold()
  run_until_pause(edit world)
  noted = copy world.growth
  expect findings(edit world).fatal_choice == 6
  world.take_back_from(6)
  expect run_until_pause(edit world) == Counts(99, 5, 0)

  world.toggle_hold()
  world.redo()
  expect report_of(world).headline == "Redoing…"
  expect run_until_pause(edit world) == Counts(7, 6, 0)
  for _ in 0..4 { world.redo() }
  expect run_until_pause(edit world) == Counts(11, 10, 0) and world.is_held and not world.can_redo()

  world.toggle_hold()
  run_until_pause(edit world)
  expect are_the_same(world.growth, noted)
}

test "Redo lays forced tiles while growth is held, ends a trace, and is forgotten at a new choice" {
  var world = played(:sun, [1, 2, 3])
  world.toggle_hold()
  for _ in 0..3 { world.take_back() }
  expect run_until_pause(edit world) == Counts(10, 0, 0)
  world.trace_at(world.camera.pixel_of(center_of(world.growth.tiles()[0])))
  expect world.trace is not none
  world.redo()
  expect world.trace is none and run_until_pause(edit world) == Counts(11, 1, 0)
  world.redo()
  expect run_until_pause(edit world) == Counts(51, 2, 0) and world.can_redo()

  lay(edit world, 1)
  expect not world.can_redo()
  world.redo()
  expect run_until_pause(edit world) == Counts(52, 3, 0)
}

// Each press is of Redo if it's true, and else of Take back. Its number is the frames that follow.
test "quick presses end in the same floor as slow ones" (presses: [(Bool, u8); 8], is_held: Bool) {
  set_time_limit(5m)
  var quick = played(:sun, [1, 1, 1])
  if is_held { quick.toggle_hold() }
  var slow = copy quick
  for (is_redo, frames) in presses {
    if is_redo { quick.redo() } else { quick.take_back() }
    for _ in 0..frames % 4 { quick.step(0.02) }
    if is_redo { slow.redo() } else { slow.take_back() }
    run_until_pause(edit slow)
  }

  run_until_pause(edit quick)
  expect are_the_same(quick.growth, slow.growth) and quick.can_redo() == slow.can_redo()
}
