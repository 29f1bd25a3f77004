test "what's dragged stays under the pointer, however far it's zoomed" {
  zoom: F32 = each(0.0001, 0.5, 1, 3, 1000)
  var camera = Camera {}
  held = camera.place_under(vec2(100, 200))
  camera.drag(vec2(100, 200), vec2(340, 150), zoom)
  expect (camera.pixel_of(held) - vec2(340, 150)).length() < 0.01
  expect 1 <= camera.scale <= 300
}

test "a camera that's been moved stays where it's put" {
  var camera = Camera {}
  camera.drag(vec2(0, 0), vec2(60, 0), 1)
  camera.follow(Extent { high: vec2(90, 90) }, 1)
  expect (camera.center - vec2(-1, 0)).length() < 0.001 and camera.scale == 60
}

test "a drag doesn't resize a full floor that has been fitted to a small window" {
  var camera = Camera { window: vec2(568, 320) }
  camera.follow(Extent { high: vec2(200, 200) }, 10)
  fitted = camera.scale
  camera.drag(vec2(100, 100), vec2(110, 100), 1)
  expect camera.scale == fitted
}

type Pixels = Int where 1 <= it <= 8000

test "from any view that the camera comes to, a gesture zooms only the way that it asks" (
  width: Pixels,
  height: Pixels,
  sides_across: u8,
  notches: i8,
) {
  var camera = Camera { window: vec2(F32(width), F32(height)) }
  camera.follow(Extent { high: vec2(F32(sides_across), F32(sides_across)) }, 10)
  zoom = exp(F32(notches) / 30)
  (before, asked) = (camera.scale, camera.scale * zoom)
  camera.drag(vec2(0, 0), vec2(10, 0), zoom)
  expect min(before, asked) <= camera.scale <= max(before, asked)
  if 1 <= asked <= 300 { expect camera.scale == asked }
}
