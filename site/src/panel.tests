// Where the controls are, and what a second click lands on.
import test_tabs { BoundingBox, BrowserTab, becomes_true, css, role, wait }
import ./play/helpers { Counts, doomed_flower }
import ./playing {
  click_in_place, lay_by_keys, open_at_the_stop, open_held_flower, open_page, switch, windows,
}
import ./reading { at_pause, counts, earlier_floors, is_held, is_traced, notices }

with test_tabs

// The pointer goes to the target's middle, and stays there.
fn click_twice(tab: BrowserTab, target: Str, gap: Duration) {
  tab.hover(target)
  for _ in 0..2 {
    click_in_place(tab)
    wait(gap)
  }
}

test "in a laptop's window, two clicks on Take back at a hole take back two choices" {
  set_time_limit(5m)
  tab = open_at_the_stop(1366, 657)
  click_twice(tab, "Take back", 400ms)
  expect at_pause(tab) == Counts(303, 3, 0) and is_held(tab) and earlier_floors(tab).is_empty()
  for _ in 0..2 { tab.click("Redo") }
  expect at_pause(tab) == Counts(305, 5, 0)
}

test "a double click on Undo only undoes" {
  set_time_limit(5m)
  tab = open_at_the_stop(1280, each(630, 600))
  click_twice(tab, "Undo from choice 2", 200ms)
  expect at_pause(tab) == Counts(301, 1, 0) and is_held(tab) and not tab.is_disabled("Redo")
}

test "a double click on Done only ends the trace" {
  set_time_limit(5m)
  tab = open_at_the_stop(1280, each(630, 600))
  click_twice(tab, "Done", 200ms)
  expect counts(tab) == Counts(316, 5, 1) and is_held(tab) and not is_traced(tab)
}

fn controls() -> List<Text> {
  [
    css("button", showing: "Undo from"), "Done", "Random pick", "Hold growth", "Take back", "Redo",
    "Start over", "See all", "Copy link", "Earlier floors", "How it works", css(".stop"),
    css("label", showing: "Seed"), css("label", showing: "Glaze"),
  ]
}

// Where each control has been seen, in each window.
type Places = Map<(Int, Int), Map<Text, BoundingBox>>

fn expect_the_same_places(tab: BrowserTab, edit places: Places) {
  shown = controls().filter(control => tab.count(control) > 0)
  expect shown.size == tab.count(css("aside button, aside label"))
  for (width, height) in windows {
    tab.resize(width, height)
    edit seen = places.get_or_insert((width, height), Map())
    for control in shown {
      box = tab.bounding_box(control)
      expect seen.get_or_insert(control, box) == box
      expect seen.all((other, place) => other == control or not place.overlaps(box))
    }
  }
}

test "in any window, each control has a place of its own, whatever the panel says" {
  set_time_limit(10m)
  tab = open_held_flower(doomed_flower, has_touch: each(false, true))
  var places: Places = Map()
  expect_the_same_places(tab, edit places)

  tab.press("h")
  expect becomes_true(10s, () => tab.count(css("dd.gold")) == 1)
  for key in ["h", "t"] { tab.press(key) }
  expect tab.is_visible("Still looking for where the floor went wrong…")
  expect_the_same_places(tab, edit places)

  tab.set_storage_full(true)
  tab.press("h")
  tab.visit("/#torn")
  expect becomes_true(10s, () => tab.is_visible("Undo from choice 2"))
  expect notices(tab).size == 2
  expect_the_same_places(tab, edit places)

  tab.press("z")
  expect tab.is_visible("Taking back…")
  expect_the_same_places(tab, edit places)
}

// Pointing at something scrolls it into view, and fails if anything else is in the way.
test "in the tightest windows, every control and the panel's first and last words can be reached" {
  set_time_limit(10m)
  tab = open_held_flower(doomed_flower, has_touch: true)
  tab.click(switch)
  tab.set_storage_full(true)
  tab.press("h")
  expect becomes_true(10s, () => tab.is_visible("Undo from choice 2"))
  for (width, height) in [(320, 568), (568, 320), (1280, 600)] {
    tab.resize(width, height)
    for target in controls() + [css("h1"), css(".thin"), css("h2"), css(".notice")] {
      tab.hover(target)
    }

    expect not tab.overflows_horizontally(css("aside, aside > *"))
  }
}

// Clicks where the pointer is, until whatever it was on has long gone.
fn expect_idle_clicks(tab: BrowserTab) {
  shown = tab.screen()
  for _ in 0..2 {
    click_in_place(tab)
    wait(2s)
    expect tab.screen() == shown
  }
}

fn click_and_stay(tab: BrowserTab, target: Str) {
  tab.hover(target)
  click_in_place(tab)
}

test "a list or a dialog that comes or goes under the pointer doesn't pass on a second click" {
  set_time_limit(10m)
  tab = open_page()
  (width, height) = each((1280, 630), (320, 568))
  tab.resize(width, height)
  for seed in ["Sun", "Ribbon", "One tile"] {
    tab.press("h")
    lay_by_keys(tab, 1)
    tab.type("Seed", seed)
  }

  for floor in ["Flower, 1 choice", "Sun, 1 choice", "Ribbon, 1 choice"] {
    tab.click("Earlier floors")
    click_and_stay(tab, role(:menuitem, floor))
    at_pause(tab)
    expect_idle_clicks(tab)
  }

  for button in ["How it works", "Close"] {
    click_and_stay(tab, button)
    expect_idle_clicks(tab)
  }
}

// Opens the help, and returns a spot on Hold growth, measured from the dialog in front of it.
fn open_help_over_the_hold(tab: BrowserTab) -> (F64, F64) {
  hold = tab.bounding_box("Hold growth")
  tab.press("?")
  help = tab.bounding_box(css("dialog"))
  (hold.x + 5.0 - help.x, hold.y + 5.0 - help.y)
}

test "a finger's second tap is dropped too, but not one that comes later" {
  set_time_limit(5m)
  tab = open_page(has_touch: true)
  (x, y) = open_help_over_the_hold(tab)
  tab.finger_down(css("dialog"), x, y)
  tab.finger_up()
  for (pause, holds) in [(700ms, false), (1s, true)] {
    wait(pause)
    tab.finger_down("Hold growth", 10.0, 10.0)
    tab.finger_up()
    expect is_held(tab) == holds
  }
}

test "a click counts again once the mouse has moved, or a key has been pressed" {
  set_time_limit(5m)
  tab = open_page()
  (x, y) = open_help_over_the_hold(tab)
  tab.point_at(css("dialog"), x, y)
  click_in_place(tab)
  click_in_place(tab)
  expect tab.count(css("dialog")) == 0 and not is_held(tab)
  if each(true, false) { tab.point_at("Hold growth", 12.0, 5.0) } else { tab.press("f") }
  click_in_place(tab)
  expect is_held(tab)
}
