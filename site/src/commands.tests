import test_tabs { BrowserTab, css, wait }
import ./looking { click_at, twin_of }
import ./play/helpers { Counts, offered }
import ./play/places { center_of }
import ./playing { lay_by_keys, make_the_sun_floor, open_page, open_with_ten_choices }
import ./reading { at_pause, counts }

with test_tabs

test "R on the list of seeds lays a tile, and doesn't start over from the Ribbon" {
  set_time_limit(5m)
  tab = open_page()
  tab.type("Seed", "Sun")
  wait(5s)
  tab.press_in("Seed", "r")
  expect tab.value("Seed") == "sun"
  expect counts(tab) == Counts(11, 1, 0)
}

// Presses one of the help's keys on a control, and expects what the help says of it.
fn expect_its_job(tab: BrowserTab, control: Str, command: Command<Action>) {
  wait(300ms)
  choices = counts(tab).choices
  if command.id == :see_all { tab.scroll_by(css("canvas"), 0.0, 1.0) }
  tab.press_in(control, command.keys)
  wait(300ms)
  headline = tab.texts(css(".report h2"))[0]
  expect match command.id {
    :aim_next | :aim_previous => tab.count(css("canvas.aiming")) == 1
    :pick_aimed | :pick_at_random => counts(tab).choices == choices + 1
    :take_back => counts(tab).choices == choices - 1
    :redo => counts(tab).choices == choices + 1
    :hold => headline == "Growing…"
    :trace_hole => headline == "No tile fits here."
    :end_trace => headline == "Growing…"
    :see_all => tab.is_disabled("See all")
    :help => tab.is_visible("Take back a choice")
  }
}

test "wherever the focus is, each key does its job, and leaves the seed and the glaze alone" {
  set_time_limit(5m)
  control = each("Seed", "Glaze", "Start over", css("canvas"))
  tab = open_page()
  tab.type("Seed", "Hidden flaw")
  wait(4s)
  tab.click("Hold growth")
  for command in commands {
    expect_its_job(tab, control, command)
    expect tab.value("Seed") == "flaw" and tab.value("Glaze") == "by_choice"
  }
}

fn keep_down(tab: BrowserTab, key: Str, repeats: Int) {
  tab.key_down(key)
  for _ in 0..repeats {
    wait(100ms)
    tab.key_repeat(key)
  }

  tab.key_up(key)
  wait(300ms)
}

test "Z, or Enter on Take back, takes back one choice for each press, however long or quick" {
  set_time_limit(5m)
  tab = open_with_ten_choices()
  keep_down(tab, "z", 12)
  expect counts(tab).choices == 9

  tab.press("z")
  tab.press("z")
  wait(300ms)
  expect counts(tab).choices == 7

  tab.focus("Take back")
  keep_down(tab, "enter", 12)
  expect counts(tab).choices == 6
}

test "R or L lays one tile however long it's kept down, and H lets go once" {
  set_time_limit(5m)
  tab = open_with_ten_choices()
  keep_down(tab, "r", 12)
  expect counts(tab).choices == 11

  tab.press("n")
  keep_down(tab, "l", 12)
  expect counts(tab).choices == 12

  keep_down(tab, "h", 1)
  expect tab.attribute("Hold growth", "aria-pressed") == "false"
}

test "N that's kept down through three repeats aims at the fourth glowing tile" {
  set_time_limit(5m)
  (tab, twin) = (open_page(), twin_of(:flower))
  wait(11s)
  tab.press("h")
  keep_down(tab, "n", 3)
  tab.press("l")
  click_at(tab, twin.camera, center_of(offered(twin)[3]))
  expect tab.texts(css("h2")) == ["This is choice 1."]
}

test "once a key has had its effect, keeping it down changes nothing that the panel shows" {
  set_time_limit(10m)
  tab = open_page()
  tab.type("Seed", "Sun")
  tab.press("h")
  wait(200ms)
  for _ in 0..4 { lay_by_keys(tab, 1) }

  // On the list of seeds, a repeat that was left to the browser would sow another.
  tab.focus(each("Seed", css("canvas")))
  for command in commands.filter(command => command.id != :help) {
    if command.id == :hold { tab.press("h") }
    expect_idle_repeats(tab, command.keys)
  }

  tab.press("h")
  for button in ["Hold growth", "Random pick", "Take back", "Redo", "Start over", "How it works"] {
    tab.focus(button)
    expect_idle_repeats(tab, "enter")
  }
}

// The key has to leave the floor at rest, so growth is let go just before one that holds it.
fn expect_idle_repeats(tab: BrowserTab, key: Str) {
  tab.key_down(key)
  wait(3s)
  shown = tab.screen()
  for _ in 0..3 {
    tab.key_repeat(key)
    wait(200ms)
    expect tab.screen() == shown
  }

  tab.key_up(key)
}

test "quick presses each count, on the keys and on Random pick" {
  set_time_limit(5m)
  tab = open_page()
  wait(2s)
  for key in ["h", "r", "r", "n", "l", "l"] { tab.press(key) }
  expect counts(tab).choices == 4

  tab.focus("Random pick")
  for _ in 0..2 { tab.press("enter") }
  expect counts(tab).choices == 6
}

test "P, the arrows, + and - still repeat" {
  set_time_limit(5m)
  (tab, twin) = (open_page(), twin_of(:sun))
  tab.type("Seed", "Sun")
  wait(5s)
  tab.press("h")
  keep_down(tab, "p", 2)
  tab.press("l")
  click_at(tab, twin.camera, center_of(offered(twin)[offered(twin).size - 2]))
  expect tab.texts(css("h2")) == ["This is choice 1."]

  // Two presses one way are undone by a press and a repeat the other way.
  tab.press_in(css("canvas"), "-")  // This leaves room to zoom in twice.
  pin = tab.bounding_box(css(".pin"))
  for (there, back) in [("left", "right"), ("up", "down"), ("-", "="), ("=", "-")] {
    tab.press(there)
    tab.press(there)
    expect not tab.bounding_box(css(".pin")).overlaps(pin)
    keep_down(tab, back, 1)
    now = tab.bounding_box(css(".pin"))
    expect (now.x - pin.x).abs() + (now.y - pin.y).abs() < 1.0
  }
}

test "Y redoes one choice for each press, however long or quick, until a new choice is made" {
  set_time_limit(5m)
  tab = open_page()
  make_the_sun_floor(tab)
  expect tab.is_disabled("Redo")
  tab.click("Hold growth")
  for _ in 0..3 { tab.click("Take back") }
  expect at_pause(tab) == Counts(10, 0, 0)
  keep_down(tab, "y", 12)
  expect at_pause(tab) == Counts(11, 1, 0)
  tab.press("y")
  expect at_pause(tab) == Counts(51, 2, 0)
  tab.press("h")
  expect at_pause(tab) == Counts(298, 2, 0)

  for key in ["z", "z", "y"] { tab.press(key) }
  expect at_pause(tab) == Counts(50, 1, 0) and not tab.is_disabled("Redo")
  lay_by_keys(tab, 1)
  expect at_pause(tab) == Counts(69, 2, 0) and tab.is_disabled("Redo")
}
