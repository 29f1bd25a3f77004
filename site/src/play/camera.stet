// Which part of the floor the window shows.
import shading { Camera2d, Vec2, exp, vec2 }
import ./places { Extent }

// There's room around the floor for the next tiles, and above and below it for the page's text.
const margin_units = 4.5
const margin_pixels = vec2(16, 130)

// `window` is in CSS pixels, and `scale` is how many of those a tile's side covers.
pub data Camera { center: Vec2 = Vec2.zero(), scale: F32 = 60, window: Vec2 = vec2(1280, 800) }

pub fn Camera.view(self) -> Camera2d {
  Camera2d { top_left: @place_under(Vec2.zero()), size: @window / @scale }
}

pub fn Camera.place_under(self, pixel: Vec2) -> Vec2 { @center + (pixel - @window / 2) / @scale }

pub fn Camera.pixel_of(self, place: Vec2) -> Vec2 { (place - @center) * @scale + @window / 2 }

// Eases toward the view that shows all of `extent`.
pub fn Camera.follow(edit self, extent: Extent, seconds: F32) {
  room = (@window - margin_pixels).max(@window / 2) / (extent.high - extent.low + margin_units)
  share = 1 - exp(-2.5 * seconds)
  @center = @center.mix((extent.low + extent.high) / 2, share)
  @scale *= (min(room.x, room.y) / @scale).pow(share)
}
