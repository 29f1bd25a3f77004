// The switch Stop at first hole.
import test_tabs { BrowserTab, becomes_true, css, wait }
import ./play/helpers { Counts, code_of, doomed_flower, doomed_one_tile, played }
import ./playing { lay_at_pauses, lay_by_keys, link_to, open_at_the_stop, open_page, switch }
import ./reading {
  at_pause, counts, earlier_floors, expect_a_stop, is_held, is_traced, notices, stock,
  wait_until_past,
}
import ./rules/recipe { Recipe }

with test_tabs

fn open_switched_on(seed: Str) -> BrowserTab {
  tab = open_page()
  tab.click(switch)
  tab.type("Seed", seed)
  tab
}

test "the switch outlasts a reload, stops Hidden flaw at its first hole, and doesn't stop it again" {
  set_time_limit(10m)
  tab = open_page()
  expect not tab.is_checked(switch)
  tab.click(switch)
  tab.reload()
  expect tab.is_checked(switch)
  tab.type("Seed", "Hidden flaw")
  expect_a_stop(tab, Counts(55, 0, 1))
  expect becomes_true(10s, () => tab.is_visible("The seed alone leads to a hole."))
  expect counts(tab) == Counts(55, 0, 1) and stock(tab) == (17_672, 10_930)

  tab.click("Hold growth")
  expect becomes_true(2m, () => counts(tab).laid == 28_657)
  wait(2s)
  expect counts(tab) == Counts(28_657, 0, 183) and not is_held(tab)

  tab.click("Start over")
  expect_a_stop(tab, Counts(55, 0, 1))
}

test "a fatal choice stops at the same tile at either frame rate, and again after it's undone" {
  set_time_limit(10m)
  tab = open_switched_on("One tile")
  lay_at_pauses(tab, doomed_one_tile[..5])
  at_pause(tab)
  tab.set_frame_rate(each(10, 60))
  lay_by_keys(tab, doomed_one_tile[5])
  expect_a_stop(tab, Counts(422, 6, 1))
  expect becomes_true(10s, () => tab.is_visible("Undo from choice 6"))
  expect tab.is_visible("The lit tiles lead back to the seed and choices 1, 2, 3, 4 and 6.")
  tab.click("Undo from choice 6")
  at_pause(tab)
  expect counts(tab) == Counts(165, 5, 0) and is_held(tab) and not is_traced(tab)

  tab.click("Hold growth")
  lay_by_keys(tab, doomed_one_tile[5])
  expect_a_stop(tab, Counts(422, 6, 1))
}

test "redoing all that Undo took back leaves growth held, and it stops again once it's let go" {
  set_time_limit(10m)
  tab = open_at_the_stop(900, 600)
  tab.click("Undo from choice 2")
  for _ in 0..4 { tab.press("y") }
  expect at_pause(tab) == Counts(305, 5, 0) and is_held(tab) and not is_traced(tab)
  expect tab.is_disabled("Redo")
  tab.press("h")
  expect_a_stop(tab, Counts(316, 5, 1))
  expect becomes_true(10s, () => tab.is_visible("Undo from choice 2"))
}

test "an earlier floor grows past its first hole, and stops there once its last choice is redone" {
  set_time_limit(10m)
  tab = open_switched_on("One tile")
  lay_at_pauses(tab, doomed_one_tile)
  expect counts(tab).holes == 0
  tab.click("Start over")
  tab.click("Earlier floors")
  tab.click("One tile, 6 choices")
  wait_until_past(tab, 600)
  expect not is_held(tab) and not is_traced(tab)
  tab.click("Take back")
  expect at_pause(tab) == Counts(165, 5, 0)
  tab.click("Redo")
  expect_a_stop(tab, Counts(422, 6, 1))
}

test "flipping the switch leaves the hold and the trace as they are" {
  set_time_limit(10m)
  tab = open_switched_on("Flower")
  at_pause(tab)
  tab.press("h")
  for presses in doomed_flower { lay_by_keys(tab, presses) }
  tab.press("h")
  expect_a_stop(tab, Counts(316, 5, 1))
  expect becomes_true(10s, () => tab.is_visible("Undo from choice 2"))
  tab.click(switch)
  wait(1s)
  expect not tab.is_checked(switch) and tab.is_visible("Undo from choice 2")
  expect_a_stop(tab, Counts(316, 5, 1))

  tab.click("Done")
  tab.click(switch)
  wait(1s)
  expect is_held(tab) and not is_traced(tab)
}

test "a hole that's made while growth is held is traced" {
  set_time_limit(5m)
  tab = open_switched_on("One tile")
  at_pause(tab)
  tab.press("h")
  for presses in [7, 3, 2] { lay_by_keys(tab, presses) }
  expect_a_stop(tab, Counts(4, 3, 1))
  expect becomes_true(10s, () => tab.is_visible("Undo from choice 3"))
}

test "turning it on stops a growing floor only if that has no hole yet" {
  set_time_limit(5m)
  tab = open_page()
  tab.type("Seed", "Hidden flaw")
  tab.click(switch)
  expect_a_stop(tab, Counts(55, 0, 1))

  tab.click(switch)
  tab.click("Start over")
  wait_until_past(tab, 500)
  tab.click(switch)
  wait_until_past(tab, 1500)
  expect not is_held(tab) and not is_traced(tab)
}

test "a reload keeps the hold but not the trace, and doesn't stop a floor that was let go" {
  set_time_limit(5m)
  tab = open_switched_on("Hidden flaw")
  expect_a_stop(tab, Counts(55, 0, 1))
  tab.reload()
  at_pause(tab)
  expect counts(tab) == Counts(55, 0, 1) and is_held(tab) and not is_traced(tab)

  tab.press("h")
  tab.reload()
  wait_until_past(tab, 200)
  expect tab.is_checked(switch) and not is_held(tab) and not is_traced(tab)
}

test "a reload before the first hole still stops at it, unless that came with the switch off" {
  set_time_limit(5m)
  tab = open_switched_on("Hidden flaw")
  for _ in 0..2 {
    wait(500ms)
    expect counts(tab) == Counts(50, 0, 0)
    tab.reload()
  }

  expect_a_stop(tab, Counts(55, 0, 1))

  tab.click("Start over")
  tab.click(switch)
  wait_until_past(tab, 100)
  tab.click(switch)
  tab.reload()
  wait_until_past(tab, 200)
  expect not is_held(tab) and not is_traced(tab)
}

test "a reload during taking back still stops at the first hole of the floor that's left" {
  set_time_limit(10m)
  tab = open_at_the_stop(900, 600)
  tab.click("Done")
  tab.press("h")
  wait_until_past(tab, 3000)
  tab.press("z")
  wait(500ms)
  expect tab.is_visible("Taking back…")
  tab.reload()
  expect_a_stop(tab, Counts(333, 4, 1))
}

test "turning it on after a reload stops a floor that has never had a hole" {
  set_time_limit(10m)
  tab = open_page()
  tab.type("Seed", "One tile")
  lay_at_pauses(tab, doomed_one_tile)
  tab.reload()
  wait(1s)
  expect counts(tab) is Counts { choices: 6, holes: 0, .. }
  tab.click(switch)
  expect_a_stop(tab, Counts(422, 6, 1))
}

test "turning it on after a reload doesn't stop a floor that had a hole, even if that's been held" {
  set_time_limit(5m)
  tab = open_page()
  tab.type("Seed", "Hidden flaw")
  wait_until_past(tab, 500)
  tab.reload()
  wait(500ms)
  expect counts(tab) == Counts(50, 0, 0)
  tab.click(switch)
  for _ in 0..each(0, 2) { tab.press("h") }
  wait_until_past(tab, 200)
  expect not is_held(tab) and not is_traced(tab)
}

test "another tab doesn't make a reload lose the stop, whichever floor it has" {
  set_time_limit(5m)
  other = open_page()
  if each(false, true) { other.type("Seed", "Hidden flaw") }
  tab = open_page()
  tab.type("Seed", "Hidden flaw")
  tab.hide()
  wait_until_past(other, 100)
  tab.show()
  tab.click(switch)
  wait(500ms)
  expect counts(tab) == Counts(50, 0, 0)
  tab.reload()
  expect_a_stop(tab, Counts(55, 0, 1))
}

test "a link's floor grows on past its first hole, as it did for whoever sent it" {
  set_time_limit(5m)
  tab = open_switched_on("Sun")
  tab.visit(link_to(Recipe(:flaw, [], none), glaze: :bars))
  if each(false, true) {
    wait(500ms)
    tab.reload()
  }

  wait_until_past(tab, 200)
  expect tab.is_checked(switch) and not is_held(tab) and not is_traced(tab)
}

test "a later visit, in a new tab, stops just a floor that had yet to meet a hole" {
  set_time_limit(5m)
  tab = open_page()
  tab.type("Seed", "Hidden flaw")
  had_a_hole = each(false, true)
  if had_a_hole { wait_until_past(tab, 100) }
  tab.close()
  later = open_page()
  later.click(switch)
  if had_a_hole { wait_until_past(later, 200) } else { expect_a_stop(later, Counts(55, 0, 1)) }
}

test "a later visit goes by the tab that started over last, though that tab's floor looks no different" {
  set_time_limit(5m)
  tab = open_switched_on("Hidden flaw")
  tab.hide()
  other = open_page()
  expect_a_stop(other, Counts(55, 0, 1))
  other.press("h")
  other.close()
  tab.show()
  tab.click("Start over")
  tab.close()
  expect_a_stop(open_page(), Counts(55, 0, 1))
}

test "a floor that an older page saved still stops, if that page was waiting for its first hole" {
  set_time_limit(5m)
  code = code_of(Recipe(:flaw, [], none))
  was_waiting = each(true, false)
  awaiting = if was_waiting { "\"{code}\"" } else { "null" }
  tab = open_page()
  tab.store(
    :local,
    "floors",
    "\{\"latest\":\"{code}\",\"stops_at_first_hole\":true,\"awaiting_a_hole\":{awaiting}}",
  )
  tab.reload()
  if was_waiting { expect_a_stop(tab, Counts(55, 0, 1)) } else { wait_until_past(tab, 200) }
}

test "floors that were saved before there was a switch open with it off, and outlast a flip" {
  set_time_limit(5m)
  (latest, earlier) = (code_of(played(:sun, [1]).recipe()), code_of(played(:sun, [1, 2]).recipe()))
  tab = open_page()
  tab.store(:local, "floors", "\{\"latest\":\"{latest}\",\"earlier\":[\"{earlier}\"]}")
  tab.reload()
  expect not tab.is_checked(switch)
  tab.click(switch)
  tab.reload()
  expect at_pause(tab) == Counts(50, 1, 0) and earlier_floors(tab) == ["Sun, 2 choices"]
  expect tab.is_checked(switch) and notices(tab).is_empty()
}

test "tabs share the switch, and flipping it in one doesn't save that tab's floor" {
  set_time_limit(5m)
  (first, second) = (open_page(), open_page())
  second.type("Seed", "Sun")
  first.click(switch)
  expect becomes_true(2s, () => second.is_checked(switch))
  first.reload()
  expect first.value("Seed") == "sun"
}

test "if the browser won't save, the panel says so and the switch still works" {
  set_time_limit(5m)
  tab = open_page()
  tab.set_storage_full(true)
  tab.click(switch)
  expect notices(tab) == ["This browser won't save your floors."]
  tab.type("Seed", "Hidden flaw")
  expect_a_stop(tab, Counts(55, 0, 1))
}

test "keys alone flip the switch, the shortcuts work on it, and the help explains it" {
  set_time_limit(5m)
  tab = open_page()
  tab.focus("How it works")
  tab.press("tab")
  expect tab.is_focused(switch)
  for is_on in [true, false] {
    tab.press("space")
    expect tab.is_checked(switch) == is_on and not is_held(tab)
  }

  tab.press("h")
  expect is_held(tab) and not tab.is_checked(switch)
  tab.press("?")
  expect tab.has_text(css("dialog"), "Turn on Stop at first hole")
}

test "on a phone, the switch and its words fit, clear of the other controls" {
  set_time_limit(5m)
  tab = open_page()
  width = each(320, 390)
  tab.resize(width, 640)
  box = tab.bounding_box(css(".stop", text: switch))
  expect box.x >= 0.0 and box.x + box.width <= F64(width) and box.y + box.height <= 640.0
  expect box.width > 100.0 and box.height >= 24.0
  expect not tab.bounding_boxes(css("button, select, .report")).any(other => other.overlaps(box))
  tab.tap(css(".stop"))
  expect tab.is_checked(switch)
}
