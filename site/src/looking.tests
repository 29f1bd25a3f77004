// Helpers for tests that open the page and look at its picture.
import shading { Vec2, vec2 }
import test_tabs { BrowserTab, TestColor, becomes_true, css, open_blank_tab, role, wait }
import ./keep/keepsake { Keepsake }
import ./play/camera { Camera }
import ./play/helpers { lay, offered, run_for, settled }
import ./play/places { center_of, middle_of, place_of, step_of }
import ./play/world { World }
import ./rules/lattice { Edge }
import ./rules/seeds { Seed }
import ./rules/tile { Tile }

pub const switch = "Stop at first hole"

// Phones both ways up, a tablet, laptops, and each side of where the panel changes its shape.
pub const windows: List<(Int, Int)> = [
  (320, 568), (568, 320), (390, 664), (844, 390), (600, 600), (639, 568), (640, 900), (1024, 720),
  (1280, 600), (1366, 657), (1920, 1080),
]

pub fn open_page(address: Str = "/", browser: Str = "tab", has_touch: Bool = false) -> BrowserTab {
  tab = open_blank_tab(browser: browser)
  tab.add_gpu()
  if has_touch { tab.add_touch_screen() }
  tab.resize(900, 600)
  tab.visit(address)
  tab.set_frame_rate(10)
  tab.set_gpu_drawing(false)
  tab
}

// A world like the page's at its first pause, which tells a test where to look.
pub fn twin_of(seed: Seed) -> World {
  var world = World(seed)
  world.camera.window = vec2(900, 600)
  run_for(edit world, 15)
  world
}

// Drawing is slow in a test, so it's off except for these frames.
pub fn draw(tab: BrowserTab) {
  tab.set_gpu_drawing(true)
  wait(200ms)
  tab.set_gpu_drawing(false)
}

pub fn color_at(tab: BrowserTab, camera: Camera, place: Vec2) -> TestColor {
  pixel = camera.pixel_of(place)
  tab.color_at(css("canvas"), F64(pixel.x), F64(pixel.y))
}

pub fn brightness(color: TestColor) -> Int { (color.r + color.g + color.b) / 3 }

pub fn is_slate(color: TestColor) -> Bool { 10 < brightness(color) < 50 and color.b > color.r }

pub fn is_white(color: TestColor) -> Bool { min(color.r, color.b) > 170 }

pub fn is_gold(color: TestColor) -> Bool { color.r > 180 and color.r > color.g > color.b + 30 }

// Each tile is shaded in its own way, so this compares the balance of the channels.
pub fn is_shade_of(color: TestColor, r: Int, g: Int, b: Int) -> Bool {
  shade = F64(color.r + color.g + color.b) / F64(r + g + b)
  0.65 < shade < 1.25
    and [(color.r, r), (color.g, g), (color.b, b)].all(
      ((seen, plain)) => (F64(seen) - F64(plain) * shade).abs() < 16.0
    )
}

pub fn is_lapis(color: TestColor) -> Bool { is_shade_of(color, 0x1d, 0x4f, 0x9e) }

pub fn is_sky(color: TestColor) -> Bool { is_shade_of(color, 0x62, 0xb4, 0xe0) }

// A place on a tile that no mark crosses.
pub fn plain_spot_of(tile: Tile) -> Vec2 {
  center_of(tile).mix(place_of(tile.corners[if tile.shape == :thick { 0 } else { 1 }]), 0.33)
}

pub fn point_at(tab: BrowserTab, camera: Camera, place: Vec2) {
  pixel = camera.pixel_of(place)
  tab.point_at(css("canvas"), F64(pixel.x), F64(pixel.y))
}

pub fn click_at(tab: BrowserTab, camera: Camera, place: Vec2) {
  point_at(tab, camera, place)
  tab.pointer_down()
  tab.pointer_up()
}

// The thick choice that's farthest to the right, where no text covers it.
pub fn rightmost_choice(world: World) -> Tile {
  thick = offered(world).filter(tile => tile.shape == :thick)
  thick.max_by(tile => center_of(tile).x) else panic("nothing is offered")
}

// A place just off an open edge, where there's no tile.
pub fn spot_inside(edge: Edge) -> Vec2 {
  middle_of(edge) + step_of(edge.direction).perpendicular() * 0.08
}

// Lays the glowing tile that N comes to at this press, when nothing was aimed at before.
pub fn lay_by_keys(tab: BrowserTab, presses: Int) {
  tab.fire_event(css("canvas"), "pointerleave")
  for _ in 0..presses { tab.press("n") }
  tab.press("l")
  wait(200ms)
}

// One tile with ten more laid by hand, and growth still held. The sixth makes a hole certain.
pub fn open_with_ten_choices() -> BrowserTab {
  tab = open_page()
  tab.type("Seed", "One tile")
  wait(3s)
  tab.press("h")
  for presses in [4, 9, 10, 8, 13, 6, 14, 2, 13, 17] { lay_by_keys(tab, presses) }
  tab
}

// The panel's counts of tiles and of choices.
pub fn counts(tab: BrowserTab) -> List<Text> { tab.texts(css("header dd"))[..2] }

// Waits for tiles to glow, and returns the counts.
pub fn at_pause(tab: BrowserTab) -> List<Text> {
  expect becomes_true(20s, () => not tab.is_disabled("Random pick"))
  counts(tab)
}

// The Sun with its first, second and third glowing tiles laid, each at a pause.
pub fn make_the_sun_floor(tab: BrowserTab) {
  tab.type("Seed", "Sun")
  for presses in 1..=3 {
    _ = at_pause(tab)
    lay_by_keys(tab, presses)
  }

  expect at_pause(tab) == ["447", "3"]
}

// What Earlier floors lists.
pub fn earlier_floors(tab: BrowserTab) -> List<Text> {
  if tab.is_disabled("Earlier floors") { return [] }
  tab.click("Earlier floors")
  listed = tab.texts(role(:menuitem))
  tab.press("escape")
  listed
}

pub fn notices(tab: BrowserTab) -> List<Text> { tab.texts(css(".notice")) }

pub fn is_held(tab: BrowserTab) -> Bool { tab.attribute("Hold growth", "aria-pressed") == "true" }

pub fn is_traced(tab: BrowserTab) -> Bool { tab.is_visible("No tile fits here.") }

// The tiles that are laid, the choices and the holes.
pub fn figures(tab: BrowserTab) -> List<Text> { tab.texts(css("header dd"))[..3] }

pub fn expect_a_stop(tab: BrowserTab, at: List<Text>) {
  _ = at_pause(tab)
  expect figures(tab) == at and is_held(tab) and is_traced(tab)
}

// A held Flower with these tiles laid by hand at its first pause. A link spares pressing the keys.
pub fn open_held_flower(places: [Int], has_touch: Bool = false) -> BrowserTab {
  var world = settled(:flower)
  world.toggle_hold()
  for place in places { lay(edit world, place) }
  code = Keepsake { recipe: world.recipe(), look: :by_choice }.code()
  tab = open_page(address: "/#{code}", has_touch: has_touch)
  _ = at_pause(tab)
  tab
}

// Growth is held at the Flower's first hole, and the trace offers Undo from choice 2.
pub fn open_at_the_stop(width: Int, height: Int) -> BrowserTab {
  tab = open_held_flower([85, 103, 95, 16, 20])
  tab.resize(width, height)
  tab.click(switch)
  tab.press("h")
  expect_a_stop(tab, ["316", "5", "1"])
  expect becomes_true(10s, () => tab.is_visible("Undo from choice 2"))
  tab
}
