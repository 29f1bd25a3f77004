import test_tabs { BrowserTab, css, wait }
import ./looking { open_page }

with test_tabs

test "R on the list of seeds lays a tile, and doesn't start over from the Ribbon" {
  set_time_limit(5m)
  tab = open_page()
  tab.type("Seed", "Sun")
  wait(5s)
  tab.press_in("Seed", "r")
  expect tab.value("Seed") == "sun"
  expect tab.texts(css("dl div"))[..2] == ["Laid 11", "Choices 1"]
}

// Presses one of the help's keys on a control, and expects what the help says of it.
fn expect_its_job(tab: BrowserTab, control: Str, command: Command<Action>) {
  wait(300ms)
  choices = choices_made(tab)
  if command.id == :see_all { tab.scroll_by(css("canvas"), 0.0, 1.0) }
  tab.press_in(control, command.keys)
  wait(300ms)
  headline = tab.texts(css(".report h2"))[0]
  expect match command.id {
    :aim_next | :aim_previous => tab.count(css("canvas.aiming")) == 1
    :pick_aimed | :pick_at_random => choices_made(tab) == choices + 1
    :take_back => choices_made(tab) == choices - 1
    :hold => headline == "Growing…"
    :trace_hole => headline == "No tile fits here."
    :end_trace => headline == "Growing…"
    :see_all => tab.is_disabled("See all")
    :help => tab.is_visible("Take back a choice")
  }
}

fn choices_made(tab: BrowserTab) -> Int {
  tab.texts(css("header dd"))[1].to_int() else panic("none")
}

test "wherever the focus is, each key does its job, and leaves the seed and the glaze alone" {
  set_time_limit(5m)
  control = each("Seed", "Glaze", "Start over", css("canvas"))
  tab = open_page()
  tab.type("Seed", "Hidden flaw")
  wait(4s)
  tab.click("Hold growth")
  for command in commands {
    expect_its_job(tab, control, command)
    expect tab.value("Seed") == "flaw" and tab.value("Glaze") == "by_choice"
  }
}
