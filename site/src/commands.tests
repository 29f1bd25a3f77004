import test_tabs { css, wait }
import ./looking { open_page }

with test_tabs

test "R on the list of seeds lays a tile, and doesn't start over from the Ribbon" {
  set_time_limit(5m)
  tab = open_page()
  tab.type("Seed", "Sun")
  wait(5s)
  tab.press_in("Seed", "r")
  expect tab.value("Seed") == "sun"
  expect tab.texts(css("dl div"))[..2] == ["Laid 11", "Choices 1"]
}
