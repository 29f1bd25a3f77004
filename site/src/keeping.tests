// What outlasts a reload.
import json
import test_tabs { css, wait }
import ./play/helpers { Counts, code_of, played }
import ./playing { lay_by_keys, link_to, make_the_sun_floor, open_page }
import ./reading { at_pause, counts, earlier_floors, is_held, notices, stock }
import ./rules/lattice { origin }
import ./rules/recipe { Choice, Recipe }
import ./rules/tile { Tile }

with test_tabs

test "a reload brings back the floor and its glaze, and taking back counts as finished" {
  set_time_limit(5m)
  tab = open_page()
  make_the_sun_floor(tab)
  tab.type("Glaze", "Porcelain")
  tab.reload()
  expect tab.is_visible("Opening the floor…") and tab.is_disabled("Take back")
  for key in ["z", "r"] { tab.press(key) }
  at_pause(tab)
  expect tab.value("Seed") == "sun" and tab.value("Glaze") == "porcelain"
  expect counts(tab) == Counts(447, 3, 0) and stock(tab) == (17_430, 10_780)

  tab.click("Take back")
  tab.reload()
  wait(200ms)
  tab.reload()
  expect at_pause(tab) == Counts(298, 2, 0) and tab.is_disabled("Redo") and notices(tab).is_empty()
}

test "one tab leaves the floor in another alone, and a reload opens the one that was changed last" {
  set_time_limit(5m)
  first = open_page()
  first.type("Seed", "Sun")
  first.press("h")
  lay_by_keys(first, 1)
  second = open_page()
  expect at_pause(second) == Counts(6, 1, 0)
  lay_by_keys(second, 1)
  expect counts(first) == Counts(6, 1, 0)
  first.press("z")
  expect at_pause(first) == Counts(5, 0, 0) and counts(second) == Counts(7, 2, 0)
  second.reload()
  expect at_pause(second) == Counts(5, 0, 0)
}

test "if the browser won't save, the panel says so and play goes on" {
  set_time_limit(5m)
  tab = open_page()
  tab.set_storage_full(true)
  tab.press("h")
  lay_by_keys(tab, 1)
  expect counts(tab) == Counts(31, 1, 0)
    and notices(tab) == ["This browser won't save your floors."]

  tab.set_storage_full(false)
  lay_by_keys(tab, 1)
  expect notices(tab).is_empty()
  tab.reload()
  expect at_pause(tab) == Counts(32, 2, 0)
}

test "if what was saved can't be read, the panel says so and play goes on" {
  set_time_limit(5m)
  overlapping = Choice { count: 10, tile: Tile(:thin, origin, 0) }
  forged = code_of(Recipe(:sun, [overlapping], none))
  tab = open_page()
  tab.store(:local, "floors", each("\{", json.encode(Stored { latest: each("torn", forged) })))
  tab.reload()
  wait(1s)
  expect notices(tab) == ["What this browser had saved couldn't be read."]
  tab.press("h")
  lay_by_keys(tab, 1)
  tab.reload()
  expect at_pause(tab) == Counts(31, 1, 0) and notices(tab).is_empty()
}

test "a change of seed and Start over set a floor aside, and picking it from the list opens it" {
  set_time_limit(5m)
  tab = open_page()
  make_the_sun_floor(tab)
  expect earlier_floors(tab).is_empty()
  tab.type("Seed", "Ribbon")
  tab.type("Seed", "Flower")
  at_pause(tab)
  lay_by_keys(tab, 85)
  tab.click("Start over")
  expect earlier_floors(tab) == ["Flower, 1 choice", "Sun, 3 choices"]
  tab.reload()
  expect earlier_floors(tab) == ["Flower, 1 choice", "Sun, 3 choices"]

  tab.click("Earlier floors")
  tab.click("Sun, 3 choices")
  expect at_pause(tab) == Counts(447, 3, 0) and tab.value("Seed") == "sun"
  expect earlier_floors(tab) == ["Flower, 1 choice"]

  // A floor that's still opening is set aside whole.
  tab.reload()
  tab.click("Start over")
  expect earlier_floors(tab) == ["Sun, 3 choices", "Flower, 1 choice"]
}

test "a floor that two tabs have is listed with the hold and glaze that were changed last" {
  set_time_limit(5m)
  first = open_page()
  make_the_sun_floor(first)
  second = open_page()
  at_pause(second)
  second.press("h")
  second.type("Glaze", "Hidden lines")
  second.close()
  first.click("Start over")
  first.click("Earlier floors")
  first.click("Sun, 3 choices")
  expect at_pause(first) == Counts(447, 3, 0) and is_held(first) and first.value("Glaze") == "bars"
}

test "a link that opens late lists the floor that was played meanwhile above its own older one" {
  set_time_limit(5m)
  link = link_to(played(:sun, [1, 2, 3]).recipe(), glaze: :bars)
  first = open_page()
  at_pause(first)
  first.press("h")
  lay_by_keys(first, 1)
  second = open_page(address: link)
  second.hide()
  for _ in 0..2 { lay_by_keys(first, 1) }
  second.show()
  expect at_pause(second) == Counts(447, 3, 0)
  expect earlier_floors(second) == ["Flower, 3 choices", "Flower, 1 choice"]
}

test "a change that couldn't be saved is still newer than the floor that was" {
  set_time_limit(5m)
  tab = open_page()
  tab.press("h")
  lay_by_keys(tab, 1)
  tab.set_storage_full(true)
  tab.type("Glaze", "Porcelain")
  if each(false, true) { lay_by_keys(tab, 1) }
  made = counts(tab)
  tab.set_storage_full(false)
  tab.click("Start over")
  newest = earlier_floors(tab)[0]
  tab.click("Earlier floors")
  tab.click(newest)
  expect at_pause(tab) == made and tab.value("Glaze") == "porcelain"
}

test "keys alone pick an earlier floor, and the list's keys lay nothing" {
  set_time_limit(5m)
  tab = open_page()
  for seed in ["Ribbon", "Sun", "One tile"] {
    tab.type("Seed", seed)
    tab.press("h")
    lay_by_keys(tab, 1)
  }

  tab.focus("Earlier floors")
  tab.key_down("enter")
  for _ in 0..3 { tab.key_repeat("enter") }
  tab.key_up("enter")
  expect tab.is_focused("Sun, 1 choice")
  tab.press("r")
  expect tab.is_focused("Ribbon, 1 choice") and counts(tab) == Counts(2, 1, 0)

  tab.key_down("enter")
  for _ in 0..3 { tab.key_repeat("enter") }
  tab.key_up("enter")
  expect at_pause(tab) == Counts(11, 1, 0) and tab.is_visible("Growth is held.")
  expect earlier_floors(tab) == ["One tile, 1 choice", "Sun, 1 choice"]
}
