// Helpers for tests that open the page and play on it.
import test_tabs { BrowserTab, becomes_true, css, open_blank_tab, wait }
import ./paint/glazes { Glaze }
import ./play/helpers { Counts, code_of, doomed_flower, lay, settled, ten_by_hand }
import ./reading { at_pause, expect_a_stop }
import ./rules/recipe { Recipe }

pub const switch = "Stop at first hole"

// Phones both ways up, a tablet, laptops, and each side of where the panel changes its shape.
pub const windows: List<(Int, Int)> = [
  (320, 568), (568, 320), (390, 664), (844, 390), (600, 600), (639, 568), (640, 900), (1024, 720),
  (1280, 600), (1366, 657), (1920, 1080),
]

pub fn open_page(address: Str = "/", browser: Str = "tab", has_touch: Bool = false) -> BrowserTab {
  tab = open_blank_tab(browser: browser)
  tab.add_gpu()
  if has_touch { tab.add_touch_screen() }
  tab.resize(900, 600)
  tab.visit(address)
  tab.set_frame_rate(10)
  tab.set_gpu_drawing(false)
  tab
}

pub fn link_to(recipe: Recipe, glaze: Glaze = :porcelain) -> Text {
  "/#{code_of(recipe, glaze: glaze)}"
}

// Clicks without moving the pointer.
pub fn click_in_place(tab: BrowserTab) {
  tab.pointer_down()
  tab.pointer_up()
}

// Lays the glowing tile that N comes to at this press, when nothing was aimed at before.
pub fn lay_by_keys(tab: BrowserTab, presses: Int) {
  tab.fire_event(css("canvas"), "pointerleave")
  for _ in 0..presses { tab.press("n") }
  tab.press("l")
  wait(200ms)
}

pub fn lay_at_pauses(tab: BrowserTab, places: [Int]) {
  for place in places {
    at_pause(tab)
    lay_by_keys(tab, place)
  }
}

// One tile with ten more laid by hand, and growth still held.
pub fn open_with_ten_choices() -> BrowserTab {
  tab = open_page()
  tab.type("Seed", "One tile")
  wait(3s)
  tab.press("h")
  for presses in ten_by_hand { lay_by_keys(tab, presses) }
  tab
}

// The Sun with its first, second and third glowing tiles laid, each at a pause.
pub fn make_the_sun_floor(tab: BrowserTab) {
  tab.type("Seed", "Sun")
  lay_at_pauses(tab, [1, 2, 3])
  expect at_pause(tab) == Counts(447, 3, 0)
}

// A held Flower with these tiles laid by hand at its first pause. A link spares pressing the keys.
pub fn open_held_flower(places: [Int], has_touch: Bool = false) -> BrowserTab {
  var world = settled(:flower)
  world.toggle_hold()
  for place in places { lay(edit world, place) }
  tab = open_page(address: link_to(world.recipe(), glaze: :by_choice), has_touch: has_touch)
  at_pause(tab)
  tab
}

// Growth is held at the Flower's first hole, and the trace offers Undo from choice 2.
pub fn open_at_the_stop(width: Int, height: Int) -> BrowserTab {
  tab = open_held_flower(doomed_flower)
  tab.resize(width, height)
  tab.click(switch)
  tab.press("h")
  expect_a_stop(tab, Counts(316, 5, 1))
  expect becomes_true(10s, () => tab.is_visible("Undo from choice 2"))
  tab
}
