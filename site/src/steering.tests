// What the keys do while the picture has the focus.
import test_tabs { css, wait }
import ./looking { open_page }

with test_tabs

test "Tab reaches the picture, where an arrow moves the floor and Enter traces a tile" {
  set_time_limit(5m)
  tab = open_page()
  wait(11s)
  tab.press("tab")
  expect tab.is_focused(css("canvas"))
  tab.press("left")
  expect not tab.is_disabled("See all")
  tab.press("enter")
  expect tab.texts(css("h2")) == ["This is part of the seed."]
}
