// Copying a link, and opening one.
import test_tabs { BrowserTab, becomes_true, css, wait }
import ./copying { Copier }
import ./play/helpers { Counts, played }
import ./playing { lay_by_keys, link_to, make_the_sun_floor, open_page, switch }
import ./reading {
  at_pause, counts, earlier_floors, expect_a_stop, is_held, notices, stock, wait_until_past,
}
import ./rules/recipe { Choice, Recipe }

with test_tabs

fn sun_floor() -> Recipe { played(:sun, [1, 2, 3]).recipe() }

// These links are spelled out, so that they stay as an older page gave them.
const sun_link = "/#AQIAAAAAAwAKDwAB__8AAP__ADIQAAH__v____0BKgYAAf_6__3_-jG_tCg"
const sun_held_past_its_pause = "/#AQIAAcAAAwAKDwAB__8AAP__ADIQAAH__v____0BKgYAAf_6__3_-uVnLSE"
const flaw_held_at_50 = "/#AQQAADIAAIdlpyI"

test "a bad link changes nothing, and a whole one sets my floor aside and opens once" {
  set_time_limit(10m)
  [first, second, third] = sun_floor().choices else panic("there should be three")
  link = link_to(sun_floor())
  overlapping = link_to(Recipe(:sun, [first, Choice { ..second, tile: first.tile }, third], none))
  tab = open_page()
  at_pause(tab)
  lay_by_keys(tab, 85)
  expect at_pause(tab) == Counts(1240, 1, 0)
  stored = tab.stored(:local, "floors")
  for bad in [link[..link.size - 1], overlapping, "/#%zz"] {
    tab.visit(bad)
    wait(1s)
    expect notices(tab) == ["This link doesn't hold a floor."] and tab.address() == "/"
    expect at_pause(tab) == Counts(1240, 1, 0) and tab.value("Glaze") == "by_choice"
    expect earlier_floors(tab).is_empty() and tab.stored(:local, "floors") == stored
  }

  tab.visit(link)
  expect at_pause(tab) == Counts(447, 3, 0) and tab.value("Glaze") == "porcelain"
  expect earlier_floors(tab) == ["Flower, 1 choice"] and notices(tab).is_empty()
  tab.click("Take back")
  tab.reload()
  expect at_pause(tab) == Counts(298, 2, 0) and earlier_floors(tab) == ["Flower, 1 choice"]
}

test "a new tab with a forged link opens my own floor, and says why" {
  set_time_limit(5m)
  mine = open_page()
  mine.press("h")
  lay_by_keys(mine, 1)
  mine.close()
  tab = open_page(address: link_to(Recipe(:sun, sun_floor().choices, 448)))
  expect at_pause(tab) == Counts(31, 1, 0) and notices(tab) == ["This link doesn't hold a floor."]
  expect earlier_floors(tab).is_empty()
}

test "a reload or Start over while a link opens loses neither floor" {
  set_time_limit(5m)
  tab = open_page()
  tab.press("h")
  lay_by_keys(tab, 1)
  tab.visit(link_to(sun_floor()))
  wait(200ms)
  expect tab.is_visible("Opening the floor…")
  if each(true, false) {
    tab.reload()
    expect at_pause(tab) == Counts(447, 3, 0) and earlier_floors(tab) == ["Flower, 1 choice"]
  } else {
    tab.click("Start over")
    tab.reload()
    expect counts(tab) == Counts(5, 0, 0)
    expect earlier_floors(tab) == ["Sun, 3 choices", "Flower, 1 choice"]
  }
}

// A held Flower with one choice is the tab's own floor, and the Sun's link has yet to open.
fn open_midway_through_a_link() -> BrowserTab {
  tab = open_page()
  at_pause(tab)
  tab.press("h")
  lay_by_keys(tab, 1)
  tab.visit(sun_link)
  wait(200ms)
  expect tab.is_visible("Opening the floor…")
  tab
}

test "a link that's left for another while it opens is set aside, above my own floor" {
  set_time_limit(5m)
  tab = open_midway_through_a_link()
  tab.visit(flaw_held_at_50)
  expect at_pause(tab) == Counts(50, 0, 0) and is_held(tab) and tab.value("Seed") == "flaw"
  expect tab.address() == "/" and earlier_floors(tab) == ["Sun, 3 choices", "Flower, 1 choice"]
}

test "a bad link that comes while another opens leaves that one to open" {
  set_time_limit(5m)
  tab = open_midway_through_a_link()
  tab.visit(each("/#torn", sun_held_past_its_pause))
  expect at_pause(tab) == Counts(447, 3, 0) and not is_held(tab) and tab.address() == "/"
  expect notices(tab) == ["This link doesn't hold a floor."]
  tab.reload()
  expect at_pause(tab) == Counts(447, 3, 0) and earlier_floors(tab) == ["Flower, 1 choice"]
}

test "a link that's refused as it opens leaves my glaze, and what I can redo" {
  set_time_limit(5m)
  tab = open_page()
  make_the_sun_floor(tab)
  tab.type("Glaze", "Porcelain")
  tab.click("Take back")
  expect at_pause(tab) == Counts(298, 2, 0)
  tab.visit(sun_held_past_its_pause)
  expect becomes_true(10s, () => notices(tab) == ["This link doesn't hold a floor."])
  expect counts(tab) == Counts(298, 2, 0) and tab.value("Glaze") == "porcelain"
  tab.click("Redo")
  expect at_pause(tab) == Counts(447, 3, 0)
  expect notices(tab).is_empty() and earlier_floors(tab).is_empty()
}

test "a link that's refused saves nothing, not even my floor over another tab's" {
  set_time_limit(5m)
  (tab, other) = (open_page(), open_page())
  tab.press("h")
  lay_by_keys(tab, 1)
  other.type("Seed", "Ribbon")
  other.close()
  stored = tab.stored(:local, "floors")
  tab.visit(sun_held_past_its_pause)
  wait(200ms)
  tab.type("Glaze", "Porcelain")
  expect at_pause(tab) == Counts(31, 1, 0) and tab.value("Glaze") == "by_choice"
  expect tab.stored(:local, "floors") == stored
}

test "a link that's held short of its first hole stops there once it's let go" {
  set_time_limit(5m)
  tab = open_page()
  tab.click(switch)
  tab.visit(flaw_held_at_50)
  expect at_pause(tab) == Counts(50, 0, 0)
  tab.press("h")
  expect_a_stop(tab, Counts(55, 0, 1))
  expect becomes_true(10s, () => tab.is_visible("The seed alone leads to a hole."))
}

fn copied_link(tab: BrowserTab) -> Text {
  tab.press_in("Copy link", "enter")
  expect notices(tab) == ["The link is copied."]
  link = tab.copied() else panic("nothing was copied")
  expect link.starts_with("http")
  "/#{link.cut('#').1 else panic("it holds no floor")}"
}

test "a floor that's held as it grows comes back held, and its link grows alike in another browser" {
  set_time_limit(10m)
  tab = open_page()
  at_pause(tab)
  lay_by_keys(tab, 85)
  wait_until_past(tab, 400, limit: 10s)
  tab.press("h")
  held = counts(tab)
  tab.reload()
  expect at_pause(tab) == held and tab.is_visible("Growth is held.")

  lay_by_keys(tab, 1)
  (held_link, held_counts) = (copied_link(tab), counts(tab))
  tab.press("h")
  link = copied_link(tab)
  panel = (at_pause(tab), stock(tab), tab.texts(css(".report h2")))
  tab.close()
  other = open_page(address: link, browser: "other")
  expect (at_pause(other), stock(other), other.texts(css(".report h2"))) == panel
  other.visit(held_link)
  expect at_pause(other) == held_counts and other.is_visible("Growth is held.")
}

test "the notice of a copied link lasts until the floor changes, and Start over keeps just the glaze" {
  set_time_limit(5m)
  tab = open_page()
  make_the_sun_floor(tab)
  tab.type("Glaze", "Porcelain")
  tab.click("Hold growth")
  _ = copied_link(tab)
  for key in ["n", "f"] { tab.press(key) }
  expect notices(tab) == ["The link is copied."]
  tab.type("Glaze", "Hidden lines")
  expect notices(tab).is_empty()
  tab.click("Start over")
  expect at_pause(tab) == Counts(10, 0, 0) and not is_held(tab) and tab.value("Glaze") == "bars"
}

type RefusingCopier {}

RefusingCopier is Copier {
  fn put(self, _text: Str) -> Copier.put { :refused }
}

test "if copying is refused, the page shows the address" with Copier = RefusingCopier {} {
  set_time_limit(5m)
  tab = open_page()
  tab.resize(360, 700)
  tab.click("Copy link")
  wait(200ms)
  box = tab.bounding_box(css("textarea"))
  expect box.x >= 0.0 and box.x + box.width <= 360.0
  expect tab.is_focused(css("textarea"))
  expect tab.value(css("textarea")).ends_with(link_to(Recipe(:flower, [], none), glaze: :by_choice))
  tab.press("escape")
  expect tab.count(css("textarea")) == 0
}
