// Which part of the floor the window shows.
import shading { Camera2d, Vec2, exp, vec2 }
import ./places { Extent }

// There's this much room around the floor for the next tiles.
const margin = 5

// The floor and that room fill this much of the part that the panel leaves clear. On a large floor
// the margin is only a few pixels, so this keeps the rim off the panel and the window's edges.
const fullness = 0.96

// The panel is above and below in a narrow, upright window, and otherwise at the left. These sizes
// are as in panel.css, and don't depend on what it says.
const wide_window = 640
const panel_width = 290
const panel_above = 90
const panel_below = 280

const least_scale = 1
const close_scale = 20
const greatest_scale = 300

// `window` is in CSS pixels, and `scale` is how many of those a tile's side covers. The camera
// follows the growing floor until a person moves it.
pub data Camera {
  center: Vec2 = Vec2.zero(),
  scale: F32 = 60,
  window: Vec2 = vec2(1280, 800),
  is_following: Bool = true,
}

pub fn Camera.view(self) -> Camera2d {
  Camera2d { top_left: @place_under(Vec2.zero()), size: @window / @scale }
}

pub fn Camera.place_under(self, pixel: Vec2) -> Vec2 { @center + (pixel - @window / 2) / @scale }

pub fn Camera.pixel_of(self, place: Vec2) -> Vec2 { (place - @center) * @scale + @window / 2 }

// Whether tiles are drawn large enough to be seen and hit without help.
pub fn Camera.is_close(self) -> Bool { @scale >= close_scale }

// Brings the place that's under one pixel to another, and magnifies the floor about it.
pub fn Camera.drag(edit self, from: Vec2, to: Vec2, zoom: F32) {
  held = @place_under(from)

  // Following may have gone past a limit, in a very small or very large window.
  @scale = (@scale * zoom).clamp(min(least_scale, @scale), max(greatest_scale, @scale))
  @center += held - @place_under(to)
  @is_following = false
}

// Moves just far enough that the place is a tile's side clear of the panel and the window's edges.
pub fn Camera.bring_into_view(edit self, place: Vec2) {
  clear = @clear_part()
  offset = @pixel_of(place) - clear.middle()
  leeway = (clear.size() / 2 - @scale).max(Vec2.zero())
  @center += (offset - offset.max(-leeway).min(leeway)) / @scale
}

// Eases toward the view that shows all of `extent`.
pub fn Camera.follow(edit self, extent: Extent, seconds: F32) {
  if not @is_following { return }

  // Below 320 by 568, the panel may leave little of the window, or less than none. The floor then
  // gets a third of it anyway, so that the scale stays above zero.
  clear = @clear_part()
  space = clear.size().max(@window / 3)
  room = space * fullness / (extent.size() + margin)
  share = 1 - exp(-2.5 * seconds)
  aim = @place_under(clear.middle()).mix(extent.middle(), share)
  @scale *= (min(room.x, room.y) / @scale).pow(share)
  @center += aim - @place_under(clear.middle())
}

// The pixel that the keys zoom about and trace at.
pub fn Camera.crosshair(self) -> Vec2 { @clear_part().middle() }

// The pixels that the panel doesn't cover.
pub fn Camera.clear_part(self) -> Extent {
  if @window.x >= wide_window or @window.x > @window.y {
    return Extent { low: vec2(panel_width, 0), high: @window }
  }

  Extent { low: vec2(0, panel_above), high: @window - vec2(0, panel_below) }
}
