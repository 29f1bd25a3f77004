// Helpers for tests that read the page's panel.
import test_tabs { BrowserTab, becomes_true, css, role }

// The panel's counts of tiles and of choices.
pub fn counts(tab: BrowserTab) -> List<Text> { tab.texts(css("header dd"))[..2] }

// The tiles that are laid, the choices and the holes.
pub fn figures(tab: BrowserTab) -> List<Text> { tab.texts(css("header dd"))[..3] }

// Waits for tiles to glow, and returns the counts.
pub fn at_pause(tab: BrowserTab) -> List<Text> {
  expect becomes_true(20s, () => not tab.is_disabled("Random pick"))
  counts(tab)
}

// What Earlier floors lists.
pub fn earlier_floors(tab: BrowserTab) -> List<Text> {
  if tab.is_disabled("Earlier floors") { return [] }
  tab.click("Earlier floors")
  listed = tab.texts(role(:menuitem))
  tab.press("escape")
  listed
}

pub fn notices(tab: BrowserTab) -> List<Text> { tab.texts(css(".notice")) }

pub fn is_held(tab: BrowserTab) -> Bool { tab.attribute("Hold growth", "aria-pressed") == "true" }

pub fn is_traced(tab: BrowserTab) -> Bool { tab.is_visible("No tile fits here.") }

pub fn expect_a_stop(tab: BrowserTab, at: List<Text>) {
  _ = at_pause(tab)
  expect figures(tab) == at and is_held(tab) and is_traced(tab)
}
