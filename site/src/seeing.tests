// What the panel leaves in sight.
import shading { Vec2, vec2 }
import test_tabs { BoundingBox, BrowserTab, becomes_true, css, wait }
import ./play/camera { Camera }
import ./play/helpers { Counts, doomed_flower, lay_by_hand, run_for, settled }
import ./play/places { center_of, middle_of }
import ./playing { open_held_flower, switch, windows }
import ./reading { expect_a_stop }

with test_tabs

fn box_around(pixel: Vec2, radius: F64) -> BoundingBox {
  BoundingBox {
    x: F64(pixel.x) - radius,
    y: F64(pixel.y) - radius,
    width: 2.0 * radius,
    height: 2.0 * radius,
  }
}

fn expect_in_sight(tab: BrowserTab, boxes: [BoundingBox]) {
  (window, panel) = (tab.bounding_box(css("canvas")), tab.bounding_boxes(css("aside > *")))
  for box in boxes {
    expect 0.0 <= box.x <= window.width - box.width and 0.0 <= box.y <= window.height - box.height
    expect not panel.any(part => part.overlaps(box))
  }
}

test "on a phone, the hole that growth stops for is in sight, with its pins and their dots" {
  set_time_limit(10m)
  places = [28, 98, 87, 76, 3]
  var twin = settled(:flower)
  twin.set_stops_at_first_hole(true)
  lay_by_hand(edit twin, places)
  tab = open_held_flower(places, has_touch: each(true, false))
  tab.resize(390, 664)
  tab.click(switch)
  tab.press("h")
  expect_a_stop(tab, Counts(335, 5, 1))
  expect becomes_true(10s, () => tab.is_visible("Undo from choice 4"))
  for (width, height) in [(390, 664), (320, 568), (568, 320)] {
    tab.resize(width, height)
    wait(3s)
    twin.camera.window = vec2(F32(width), F32(height))
    run_for(edit twin, 3)
    expect tab.texts(css(".pin")).sorted() == ["3", "4", "Seed"]

    // The fatal choice's dot shows that the twin has the page's view.
    fatal = twin.camera.pixel_of(center_of(twin.line[3].tile))
    expect tab.bounding_box(css(".fatal circle")).overlaps(box_around(fatal, 0.1))
    hole = box_around(twin.camera.pixel_of(middle_of(twin.growth.holes.edges[0].edge)), 8.0)
    expect_in_sight(tab, [hole] + tab.bounding_boxes(css(".pin, .leaders circle")))
    expect not tab.bounding_boxes(css(".pin")).any(pin => pin.overlaps(hole))
  }
}

test "in any window, the panel keeps out of the part that the camera counts on" {
  set_time_limit(10m)
  tab = open_held_flower(doomed_flower, has_touch: each(true, false))
  tab.click(switch)
  tab.set_storage_full(true)
  tab.press("h")
  expect becomes_true(10s, () => tab.is_visible("Undo from choice 2"))
  for (width, height) in windows {
    tab.resize(width, height)
    clear = Camera { window: vec2(F32(width), F32(height)) }.clear_part()
    (low, size) = (clear.low, clear.size())
    expect min(size.x, size.y) >= 190
    expect_in_sight(tab, [
      BoundingBox { x: F64(low.x), y: F64(low.y), width: F64(size.x), height: F64(size.y) },
    ])
  }
}
