// Helpers for tests that look at the page's picture, and point at what's in it.
import shading { Vec2, vec2 }
import test_tabs { BrowserTab, TestColor, css, wait }
import ./play/camera { Camera }
import ./play/helpers { offered, run_for }
import ./play/places { center_of, middle_of, place_of, step_of }
import ./play/world { World }
import ./playing { click_in_place }
import ./rules/lattice { Edge }
import ./rules/seeds { Seed }
import ./rules/tile { Tile }

// A world like the page's at its first pause, which tells a test where to look.
pub fn twin_of(seed: Seed) -> World {
  var world = World(seed)
  world.camera.window = vec2(900, 600)
  run_for(edit world, 15)
  world
}

// Drawing is slow in a test, so it's off except for these frames.
pub fn draw(tab: BrowserTab) {
  tab.set_gpu_drawing(true)
  wait(200ms)
  tab.set_gpu_drawing(false)
}

pub fn color_at(tab: BrowserTab, camera: Camera, place: Vec2) -> TestColor {
  pixel = camera.pixel_of(place)
  tab.color_at(css("canvas"), F64(pixel.x), F64(pixel.y))
}

pub fn brightness(color: TestColor) -> Int { (color.r + color.g + color.b) / 3 }

pub fn is_slate(color: TestColor) -> Bool { 10 < brightness(color) < 50 and color.b > color.r }

pub fn is_white(color: TestColor) -> Bool { min(color.r, color.b) > 170 }

pub fn is_gold(color: TestColor) -> Bool { color.r > 180 and color.r > color.g > color.b + 30 }

// Each tile is shaded in its own way, so this compares the balance of the channels.
pub fn is_shade_of(color: TestColor, r: Int, g: Int, b: Int) -> Bool {
  shade = F64(color.r + color.g + color.b) / F64(r + g + b)
  0.65 < shade < 1.25
    and [(color.r, r), (color.g, g), (color.b, b)].all(
      ((seen, plain)) => (F64(seen) - F64(plain) * shade).abs() < 16.0
    )
}

pub fn is_lapis(color: TestColor) -> Bool { is_shade_of(color, 0x1d, 0x4f, 0x9e) }

pub fn is_sky(color: TestColor) -> Bool { is_shade_of(color, 0x62, 0xb4, 0xe0) }

// A place on a tile that no mark crosses.
pub fn plain_spot_of(tile: Tile) -> Vec2 {
  center_of(tile).mix(place_of(tile.corners[if tile.shape == :thick { 0 } else { 1 }]), 0.33)
}

pub fn point_at(tab: BrowserTab, camera: Camera, place: Vec2) {
  pixel = camera.pixel_of(place)
  tab.point_at(css("canvas"), F64(pixel.x), F64(pixel.y))
}

pub fn click_at(tab: BrowserTab, camera: Camera, place: Vec2) {
  point_at(tab, camera, place)
  click_in_place(tab)
}

// The thick choice that's farthest to the right, where no text covers it.
pub fn rightmost_choice(world: World) -> Tile {
  thick = offered(world).filter(tile => tile.shape == :thick)
  thick.max_by(tile => center_of(tile).x) else panic("nothing is offered")
}

// A place just off an open edge, where there's no tile.
pub fn spot_inside(edge: Edge) -> Vec2 {
  middle_of(edge) + step_of(edge.direction).perpendicular() * 0.08
}
