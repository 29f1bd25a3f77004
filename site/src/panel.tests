// Where the controls are, and what a second click lands on.
import test_tabs { BrowserTab, wait }
import ./looking { at_pause, earlier_floors, figures, is_held, is_traced, open_at_the_stop }

with test_tabs

// The pointer goes to the target's middle, and stays there.
fn click_twice(tab: BrowserTab, target: Str, gap: Duration) {
  tab.hover(target)
  for _ in 0..2 {
    tab.pointer_down()
    tab.pointer_up()
    wait(gap)
  }
}

test "in a laptop's window, two clicks on Take back at a hole take back two choices" {
  set_time_limit(5m)
  tab = open_at_the_stop(1366, 657)
  click_twice(tab, "Take back", 400ms)
  expect at_pause(tab) == ["303", "3"] and is_held(tab) and earlier_floors(tab).is_empty()
  for _ in 0..2 { tab.click("Redo") }
  expect at_pause(tab) == ["305", "5"]
}

test "a double click on Undo only undoes" {
  set_time_limit(5m)
  tab = open_at_the_stop(1280, each(630, 600))
  click_twice(tab, "Undo from choice 2", 200ms)
  expect at_pause(tab) == ["301", "1"] and is_held(tab) and not tab.is_disabled("Redo")
}

test "a double click on Done only ends the trace" {
  set_time_limit(5m)
  tab = open_at_the_stop(1280, each(630, 600))
  click_twice(tab, "Done", 200ms)
  expect figures(tab) == ["316", "5", "1"] and is_held(tab) and not is_traced(tab)
}
