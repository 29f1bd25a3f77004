// What the page shows of where a floor went wrong.
import test_tabs { BoundingBox, BrowserTab, becomes_true, css, wait }
import ./play/helpers { Counts, doomed_flower, doomed_one_tile }
import ./playing { lay_by_keys, open_page, open_with_ten_choices }
import ./reading { at_pause, counts, stock, wait_until_past }

with test_tabs

fn let_go_and_trace(tab: BrowserTab) {
  tab.press("h")
  expect becomes_true(10s, () => tab.count(css("dd.gold")) == 1)
  tab.press("t")
  wait(2s)
}

test "the fatal choice is named and pinned though no thread reaches it, and Undo mends the floor" {
  set_time_limit(5m)
  tab = open_with_ten_choices()
  let_go_and_trace(tab)
  expect tab.texts(css(".report p")) == [
    "The lit tiles lead back to choices 3, 7 and 10.",
    "Choice 6 was the first to make a hole certain.",
  ]
  expect tab.texts(css(".pin:not(.fatal)")).sorted() == ["10", "3", "7"]
  expect tab.texts(css(".pin.fatal")) == ["6"]

  // It's drawn over the others, since it comes last, and it's taller than any of them.
  expect tab.texts(css(".pin")).last() == "6"
  height = tab.bounding_box(css(".pin.fatal")).height
  expect tab.bounding_boxes(css(".pin:not(.fatal)")).all(box => box.height < height)

  tab.click("Undo from choice 6")
  wait(5s)
  expect counts(tab) == Counts(99, 5, 0)
  expect tab.count(css(".pin")) == 0 and not tab.is_disabled("Random pick")
}

test "a flawed seed is blamed, with no fatal pin and no Undo" {
  set_time_limit(5m)
  tab = open_page()
  tab.type("Seed", "Hidden flaw")
  tab.press("h")
  lay_by_keys(tab, 11)
  let_go_and_trace(tab)
  [sources, verdict] = tab.texts(css(".report p")) else panic("there should be two sentences")
  expect sources.ends_with("choice 1.") and verdict == "The seed alone leads to a hole."
  expect tab.texts(css(".report button")) == ["Done"] and tab.count(css(".pin.fatal")) == 0
}

test "on a full floor, the panel is still looking for a while, and the floor can be dragged" {
  set_time_limit(10m)
  tab = open_page()
  tab.type("Seed", "One tile")
  for presses in doomed_one_tile {
    expect becomes_true(10s, () => not tab.is_disabled("Random pick"))
    lay_by_keys(tab, presses)
  }

  expect becomes_true(2m, () => tab.is_visible("The stock has run out."))
  full = (counts(tab), stock(tab))
  expect counts(tab) == Counts(28_657, 6, 79)
  tab.press("t")
  tab.point_at(css("canvas"), 500.0, 300.0)
  tab.pointer_down()
  tab.point_at(css("canvas"), 560.0, 300.0)
  tab.pointer_up()
  expect not tab.is_disabled("See all") and (counts(tab), stock(tab)) == full
  expect tab.is_visible("Still looking for where the floor went wrong…")
  expect tab.texts(css(".report button")) == ["Done"]

  expect becomes_true(10s, () => tab.is_visible("Undo from choice 6"))
  expect (counts(tab), stock(tab)) == full and tab.texts(css(".pin", text: "6")) == ["6"]
  tab.click("Undo from choice 6")
  wait(6s)
  expect counts(tab) == Counts(165, 5, 0)
}

test "with a large floor all in view, no pin covers another, and each has a line to its own dot" {
  set_time_limit(10m)
  tab = open_page()
  at_pause(tab)
  tab.press("h")
  for presses in doomed_flower { lay_by_keys(tab, presses) }
  tab.press("h")
  wait_until_past(tab, 25_000, limit: 2m)
  tab.press("t")
  expect becomes_true(10s, () => tab.is_visible("Undo from choice 2"))
  for (width, height) in [(1100, 700), (390, 750)] {
    tab.resize(width, height)
    wait(3s)
    expect tab.texts(css(".pin")).sorted() == ["2", "4", "5", "Seed"]
    (pins, lines) = (tab.bounding_boxes(css(".pin")), tab.bounding_boxes(css(".leaders line")))
    dots = tab.bounding_boxes(css(".leaders circle"))
    for k, pin in pins {
      expect not pins[..k].any(other => other.overlaps(pin))
      expect not tab.bounding_boxes(css("aside > *")).any(part => part.overlaps(pin))
      expect (lines[k].width - (middle_of(pin).0 - middle_of(dots[k]).0).abs()).abs() < 1.0
      expect (lines[k].height - (middle_of(pin).1 - middle_of(dots[k]).1).abs()).abs() < 1.0
    }
  }
}

fn middle_of(box: BoundingBox) -> (F64, F64) { (box.x + box.width / 2.0, box.y + box.height / 2.0) }
