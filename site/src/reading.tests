// Helpers for tests that read the page's panel.
import test_tabs { BrowserTab, becomes_true, css, role }
import ./play/helpers { Counts }

// The panel's five numbers. Each has to follow its label, and have commas between its thousands.
fn numbers(tab: BrowserTab) -> List<Int> {
  labels: List<Text> = ["Laid", "Choices", "Holes", "Thick left", "Thin left"]
  shown = tab.texts(css("dl div"))
  expect shown.size == labels.size
  List.filled_by(labels.size, k => {
    number = shown[k].cut_last(' ').1?.replace(",", "").to_int() else panic("it has no number")
    expect shown[k] == "{labels[k]} {number.with_commas()}"
    number
  })
}

pub fn counts(tab: BrowserTab) -> Counts {
  shown = numbers(tab)
  Counts(shown[0], shown[1], shown[2])
}

// How many thick and thin tiles are left.
pub fn stock(tab: BrowserTab) -> (Int, Int) {
  shown = numbers(tab)
  (shown[3], shown[4])
}

pub fn wait_until_past(tab: BrowserTab, laid: Int, limit: Duration = 20s) {
  expect becomes_true(limit, () => counts(tab).laid > laid)
}

// Waits for tiles to glow.
pub fn at_pause(tab: BrowserTab) -> ignorable Counts {
  expect becomes_true(20s, () => not tab.is_disabled("Random pick"))
  counts(tab)
}

// What Earlier floors lists.
pub fn earlier_floors(tab: BrowserTab) -> List<Text> {
  if tab.is_disabled("Earlier floors") { return [] }
  tab.click("Earlier floors")
  listed = tab.texts(role(:menuitem))
  tab.press("escape")
  listed
}

pub fn notices(tab: BrowserTab) -> List<Text> { tab.texts(css(".notice")) }

pub fn is_held(tab: BrowserTab) -> Bool { tab.attribute("Hold growth", "aria-pressed") == "true" }

pub fn is_traced(tab: BrowserTab) -> Bool { tab.is_visible("No tile fits here.") }

pub fn expect_a_stop(tab: BrowserTab, at: Counts) {
  expect at_pause(tab) == at and is_held(tab) and is_traced(tab)
}
