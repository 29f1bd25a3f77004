// What the keys do while the picture has the focus.
import shading { Vec2, vec2 }
import test_tabs { BoundingBox, BrowserTab, css, wait }
import ./looking { click_at, twin_of }
import ./play/camera { Camera }
import ./play/drops { Drop }
import ./play/instant { beginning }
import ./play/places { center_of }
import ./playing { open_page }
import ./rules/holes { Holes }

with test_tabs

test "Tab reaches the picture, where an arrow moves the floor and Enter traces a tile" {
  set_time_limit(5m)
  tab = open_page()
  wait(11s)
  tab.press("tab")
  expect tab.is_focused(css("canvas"))
  tab.press("left")
  expect not tab.is_disabled("See all")
  tab.press("enter")
  expect tab.texts(css("h2")) == ["Only this tile fitted."]
}

// The middle of what the panel leaves clear.
const crosshair = vec2(595, 300)

// Presses arrows until the place is within half a press of the crosshair.
fn steer_to(tab: BrowserTab, edit camera: Camera, place: Vec2) {
  for (key, heading) in [
    ("left", vec2(-1, 0)), ("right", vec2(1, 0)), ("up", vec2(0, -1)), ("down", vec2(0, 1)),
  ] {
    while (camera.pixel_of(place) - crosshair).dot(heading) > 20 {
      tab.press(key)
      camera.drag(crosshair, crosshair - heading * 40, 1)
    }
  }
}

fn zoom(tab: BrowserTab, edit camera: Camera, key: Str, times: Int) {
  for _ in 0..times {
    tab.press(key)
    camera.drag(crosshair, crosshair, if key == "-" { 0.5 } else { 2 })
  }
}

// What the panel says, and where the pins are.
fn words_and_pins(tab: BrowserTab) -> (List<Text>, List<BoundingBox>) {
  wait(500ms)
  (tab.texts(css(".report")), tab.bounding_boxes(css(".pin")))
}

test "keys alone can trace every hole, and tiles of each kind, just as a click does" {
  set_time_limit(10m)
  (tab, growth) = (open_page(), twin_of(:flaw).growth)
  tab.type("Seed", "Hidden flaw")

  // A first key stops the camera from following, before it has had a frame to move in.
  var camera = Camera { window: vec2(900, 600), center: vec2(-40, 0) / 60 }
  tab.press_in(css("canvas"), "left")
  wait(5s)
  tab.press("h")
  zoom(tab, edit camera, "=", 3)

  var spots = [0, 20, 80, 120].map(id => center_of(growth.tiles()[id]))
  var holes = Holes()
  for dead in growth.holes.edges[..20] {
    count = holes.count()
    holes.add(dead)
    if holes.count() > count { spots.push(Drop(dead.edge, beginning).center) }
  }

  expect spots.size >= 4 + 5
  for spot in spots {
    zoom(tab, edit camera, "-", 3)
    steer_to(tab, edit camera, spot)
    zoom(tab, edit camera, "=", 3)
    steer_to(tab, edit camera, spot)
    tab.press("enter")
    by_keys = words_and_pins(tab)
    tab.press("escape")
    click_at(tab, camera, camera.place_under(crosshair))
    expect words_and_pins(tab) == by_keys
    expect (tab.texts(css("h2")) == ["No tile fits here."]) == not spots[..4].has(spot)
    tab.press("escape")
  }
}

test "the crosshair shows where Enter traces, and only while the keys are on the picture" {
  set_time_limit(5m)
  tab = open_page()
  wait(300ms)
  tab.click(css("canvas"))
  expect not tab.is_visible(css(".crosshair"))
  tab.press("tab")
  tab.press("shift+tab")
  box = tab.bounding_box(css(".crosshair"))
  expect vec2(F32(box.x + box.width / 2.0), F32(box.y + box.height / 2.0)) == crosshair
  tab.press("tab")
  expect not tab.is_visible(css(".crosshair"))
}
