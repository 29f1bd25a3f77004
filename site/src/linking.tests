// Opening a link.
import test_tabs { wait }
import ./keep/keepsake { Keepsake }
import ./looking { at_pause, counts, earlier_floors, lay_by_keys, notices, open_page }
import ./play/helpers { played }
import ./rules/recipe { Choice, Recipe }

with test_tabs

fn link_to(recipe: Recipe) -> Text { "/#{Keepsake { recipe, look: :porcelain }.code()}" }

fn sun_floor() -> Recipe { played(:sun, [1, 2, 3]).recipe() }

test "a bad link changes nothing, and a whole one sets my floor aside and opens once" {
  set_time_limit(10m)
  [first, second, third] = sun_floor().choices else panic("there should be three")
  link = link_to(sun_floor())
  overlapping = link_to(Recipe(:sun, [first, Choice { ..second, tile: first.tile }, third], none))
  tab = open_page()
  _ = at_pause(tab)
  lay_by_keys(tab, 85)
  expect at_pause(tab) == ["1,240", "1"]
  stored = tab.stored(:local, "floors")
  for bad in [link[..link.size - 1], overlapping, "/#%zz"] {
    tab.visit(bad)
    wait(1s)
    expect notices(tab) == ["This link doesn't hold a floor."] and tab.address() == "/"
    expect at_pause(tab) == ["1,240", "1"] and tab.value("Glaze") == "by_choice"
    expect earlier_floors(tab).is_empty() and tab.stored(:local, "floors") == stored
  }

  tab.visit(link)
  expect at_pause(tab) == ["447", "3"] and tab.value("Glaze") == "porcelain"
  expect earlier_floors(tab) == ["Flower, 1 choice"] and notices(tab).is_empty()
  tab.click("Take back")
  tab.reload()
  expect at_pause(tab) == ["298", "2"] and earlier_floors(tab) == ["Flower, 1 choice"]
}

test "a new tab with a forged link opens my own floor, and says why" {
  set_time_limit(5m)
  mine = open_page()
  mine.press("h")
  lay_by_keys(mine, 1)
  mine.close()
  tab = open_page(address: link_to(Recipe(:sun, sun_floor().choices, 448)))
  expect at_pause(tab) == ["31", "1"] and notices(tab) == ["This link doesn't hold a floor."]
  expect earlier_floors(tab).is_empty()
}

test "a reload or Start over while a link opens loses neither floor" {
  set_time_limit(5m)
  tab = open_page()
  tab.press("h")
  lay_by_keys(tab, 1)
  tab.visit(link_to(sun_floor()))
  wait(200ms)
  expect tab.is_visible("Opening the floor…")
  if each(true, false) {
    tab.reload()
    expect at_pause(tab) == ["447", "3"] and earlier_floors(tab) == ["Flower, 1 choice"]
  } else {
    tab.click("Start over")
    tab.reload()
    expect counts(tab) == ["5", "0"]
    expect earlier_floors(tab) == ["Sun, 3 choices", "Flower, 1 choice"]
  }
}
