import shading { vec2 }
import test_tabs { becomes_true, css, open_tab, role, wait }
import extra/gestures
import ./looking {
  brightness, click_at, color_at, draw, is_gold, is_lapis, is_shade_of, is_sky, is_slate, is_white,
  plain_spot_of, point_at, rightmost_choice, spot_inside, twin_of,
}
import ./play/camera { Camera }
import ./play/helpers { Counts, doomed_flower, run_for, tap_on }
import ./play/places { center_of, step_of }
import ./playing { lay_by_keys, open_held_flower, open_page }
import ./reading { at_pause, counts, stock }
import ./rules/growing { wrong_turn }

with test_tabs

test "the seed is drawn on bare slate, and then its forced tiles are" {
  set_time_limit(5m)
  (tab, twin) = (open_page(), twin_of(:flower))
  wait(1500ms)
  draw(tab)
  expect is_slate(color_at(tab, twin.camera, vec2(8, 0)))

  wait(10s)
  draw(tab)
  for id in 0..300 by 7 {
    tile = twin.growth.tiles()[id]
    color = color_at(tab, twin.camera, plain_spot_of(tile))
    expect if id < 30 {
      is_white(color)
    } else if tile.shape == :thick {
      is_lapis(color)
    } else {
      is_sky(color)
    }
  }

  expect is_slate(color_at(tab, twin.camera, vec2(10, -10)))
}

test "the floor is still there after the GPU is lost and found" {
  set_time_limit(5m)
  (tab, twin) = (open_page(), twin_of(:flower))
  wait(11s)
  tab.lose_gpu(missing_for: 1s)
  wait(3s)
  draw(tab)
  last = twin.growth.tiles().last_where(tile => tile.shape == :thick) else panic("no thick tile")
  expect is_lapis(color_at(tab, twin.camera, plain_spot_of(last)))
}

test "a browser without WebGPU is told so" {
  expect open_tab("/").is_visible("This page needs WebGPU.")
}

test "a choice glows, shows its glaze under the pointer, is laid by a click, and can be taken back" {
  set_time_limit(5m)
  tab = open_page()
  var twin = twin_of(:flower)
  choice = rightmost_choice(twin)
  wait(11s)
  draw(tab)
  expect brightness(color_at(tab, twin.camera, center_of(choice))) > 150
  glowing = color_at(tab, twin.camera, plain_spot_of(choice))

  point_at(tab, twin.camera, center_of(choice))
  draw(tab)
  expect not is_white(glowing) and is_white(color_at(tab, twin.camera, plain_spot_of(choice)))

  click_at(tab, twin.camera, center_of(choice))
  point_at(tab, twin.camera, vec2(10, -10))
  tap_on(edit twin, choice)
  run_for(edit twin, 15)
  wait(15s)
  draw(tab)
  expect is_white(color_at(tab, twin.camera, center_of(choice)))

  // What the choice forced is green, where what the seed forced is blue.
  for tile in twin.growth.tiles()[301..320].filter(laid => laid.shape == :thin) {
    color = color_at(tab, twin.camera, plain_spot_of(tile))
    expect color.g > color.b and color.g > color.r
  }

  tab.click("Take back")
  expect tab.texts(css("h2")) == ["Taking back…"]
  wait(5s)
  draw(tab)
  expect counts(tab) == Counts(300, 0, 0)
  expect brightness(color_at(tab, twin_of(:flower).camera, plain_spot_of(choice))) < 150
}

test "the panel counts the tiles, and starts over from another seed" {
  set_time_limit(5m)
  (tab, twin) = (open_page(), twin_of(:sun))
  tab.type("Seed", "Sun")
  expect tab.texts(css("h2")) == ["Growing…"]
  wait(5s)
  expect tab.texts(css("h2")) == ["The seed forced 5 tiles."]
  expect counts(tab) == Counts(10, 0, 0) and stock(tab) == (17_706, 10_941)

  click_at(tab, twin.camera, center_of(rightmost_choice(twin)))
  wait(5s)
  expect counts(tab) == Counts(12, 1, 0)
  tab.click("Start over")
  expect counts(tab) == Counts(5, 0, 0) and stock(tab) == (17_706, 10_946)
}

test "README.md's example runs as it's shown" {
  set_time_limit(5m)
  tab = open_page()
  expect at_pause(tab) == Counts(300, 0, 0)
  tab.type("Seed", "Sun")
  expect at_pause(tab) == Counts(10, 0, 0)
  for key in ["n", "l"] { tab.press(key) }
  expect at_pause(tab) == Counts(50, 1, 0) and stock(tab) == (17_679, 10_928)
  expect tab.is_visible("Your choice forced 39 tiles.")
}

test "a drag moves the floor without choosing, and See all brings it back" {
  set_time_limit(5m)
  (tab, twin) = (open_page(), twin_of(:sun))
  (grip, spot) = (center_of(rightmost_choice(twin)), plain_spot_of(twin.growth.tiles()[0]))
  shift = vec2(-2.5, -2.5)
  tab.type("Seed", "Sun")
  wait(5s)
  point_at(tab, twin.camera, grip)
  tab.pointer_down()
  point_at(tab, twin.camera, grip + shift)
  tab.pointer_up()
  draw(tab)
  expect is_white(color_at(tab, twin.camera, spot + shift))
  expect is_slate(color_at(tab, twin.camera, spot))
  expect counts(tab).choices == 0

  tab.click("See all")
  wait(3s)
  draw(tab)
  expect is_white(color_at(tab, twin.camera, spot))
}

test "every hole is filled with gold, and counted" {
  set_time_limit(5m)
  (tab, twin) = (open_page(), twin_of(:flaw))
  tab.type("Seed", "Hidden flaw")

  // The wheel stops the camera from following, so it stays as it began.
  tab.scroll_by(css("canvas"), 0.0, 1.0)
  camera = Camera { window: twin.camera.window }
  wait(8s)
  draw(tab)
  for dead in twin.growth.holes.edges[..20] {
    expect is_gold(color_at(tab, camera, spot_inside(dead.edge)))
  }

  expect is_white(color_at(tab, camera, plain_spot_of(twin.growth.tiles()[0])))
  expect counts(tab).holes == 5  // There is one for each petal.
}

test "a floor that runs out of one shape ends, and the panel says which" {
  set_time_limit(10m)
  tab = open_held_flower(doomed_flower)
  tab.press("h")
  expect becomes_true(2m, () => tab.is_visible("No thin tiles are left."))
  expect counts(tab) == Counts(28_620, 5, 166) and stock(tab) == (37, 0)
}

test "growth waits for as long as it's held" {
  set_time_limit(5m)
  tab = open_page()
  tab.click("Hold growth")
  wait(4s)
  expect tab.texts(css("h2")) == ["Growth is held."] and counts(tab).laid == 30
  tab.click("Hold growth")
  wait(10s)
  expect tab.texts(css("h2")) == ["The seed forced 270 tiles."]
}

test "a wrong choice's hole is traced by a thread across a dimmed floor, and can be undone" {
  set_time_limit(5m)
  tab = open_page()
  var twin = twin_of(:sun)
  tab.type("Seed", "Sun")
  for tile in wrong_turn {
    wait(5s)
    click_at(tab, twin.camera, center_of(tile))
    tap_on(edit twin, tile)
    if tile != wrong_turn[3] { run_for(edit twin, 5) }
  }

  // Growth won't pause again, so zoom out by the wheel to a view that stays still.
  zoom = gestures.wheel(PointerEvent { dy: 200.0 }, always_zooms: true).scale
  tab.scroll_by(css("canvas"), 0.0, 200.0)
  twin.camera.drag(twin.camera.window / 2, twin.camera.window / 2, F32(zoom))
  wait(8s)
  run_for(edit twin, 8)
  (hole, bystander) = (spot_inside(twin.growth.holes.edges[0].edge), vec2(0, 6))
  twin.tap(twin.camera.pixel_of(hole))
  run_for(edit twin, 3)
  trace = twin.trace else panic("the hole was missed")
  ancestor = trace.ancestry.ancestors
      .map(found => plain_spot_of(twin.growth.tiles()[found.id]))
      .first_where(
        spot => trace.threads.all(line => line.places.all(place => (place - spot).length() > 1))
      )
    else panic("threads cover every ancestor")
  draw(tab)
  (undimmed, lit) = (color_at(tab, twin.camera, bystander), color_at(tab, twin.camera, ancestor))

  click_at(tab, twin.camera, hole)
  wait(3s)
  draw(tab)
  thread = trace.threads.first_where(found => found.origin == :seed) else panic("no thread")
  expect is_gold(color_at(tab, twin.camera, thread.places[thread.places.size / 2]))
  expect brightness(color_at(tab, twin.camera, bystander)) < brightness(undimmed) / 2
  expect color_at(tab, twin.camera, ancestor) == lit
  expect tab.texts(css(".pin")).sorted() == ["1", "2", "3", "4", "Seed"]
  (pin, pinned) =
    (tab.bounding_box(css(".pin", text: "4")), twin.camera.pixel_of(center_of(wrong_turn[3])))
  expect (vec2(F32(pin.x), F32(pin.y + pin.height)) - pinned).length() < 2
  expect tab.texts(css(".report p")) == [
    "The lit tiles lead back to the seed and choices 1, 2, 3 and 4.",
    "Choice 4 was the first to make a hole certain.",
  ]

  tab.click("Undo from choice 4")
  wait(5s)
  expect counts(tab) == Counts(135, 3, 0)
  expect tab.count(css(".pin")) == 0
}

test "both kinds of mark are drawn, in each glaze, and the last shows Ammann's bars" {
  set_time_limit(5m)
  (tab, camera) = (open_page(), twin_of(:sun).camera)
  tab.type("Seed", "Sun")
  wait(5s)

  // These are on the long diagonal of a tile whose pole is the sun's center.
  diagonal = step_of(1)
  (double, plain, bar, single) =
    (diagonal * 0.27, diagonal * 0.45, diagonal * 0.6545, diagonal * 0.858)
  draw(tab)
  expect is_white(color_at(tab, camera, bar))
  expect color_at(tab, camera, double).r > color_at(tab, camera, double).b + 60
  expect color_at(tab, camera, single).b > color_at(tab, camera, single).r + 60

  tab.type("Glaze", "Porcelain")
  draw(tab)
  expect is_shade_of(color_at(tab, camera, plain), 0x14, 0x80, 0x6e)
  expect is_white(color_at(tab, camera, single))

  tab.type("Glaze", "Hidden lines")
  draw(tab)
  expect brightness(color_at(tab, camera, bar)) > brightness(color_at(tab, camera, plain)) + 60
}

test "on a large floor, a loupe beside the pointer magnifies the choice" {
  set_time_limit(5m)
  (tab, twin) = (open_page(), twin_of(:ribbon))
  choice = rightmost_choice(twin)

  // The choice is at the top right, so the loupe hangs below it and against the window's side.
  middle = vec2(900 - 84, twin.camera.pixel_of(center_of(choice)).y + 110)
  in_loupe = twin.camera.place_under(middle + (plain_spot_of(choice) - center_of(choice)) * 36)
  tab.type("Seed", "Ribbon")
  wait(15s)
  draw(tab)
  expect not is_white(color_at(tab, twin.camera, in_loupe))

  point_at(tab, twin.camera, center_of(choice))
  draw(tab)
  expect is_white(color_at(tab, twin.camera, in_loupe))
}

test "the floor can be played by its keys, which the help lists" {
  set_time_limit(5m)
  tab = open_page()
  tab.press("h")
  for key in ["n", "l", "r", "r", "z"] {
    wait(300ms)
    tab.press(key)
  }

  wait(300ms)
  expect counts(tab) == Counts(32, 2, 0)
  tab.click("Random pick")
  expect counts(tab) == Counts(33, 3, 0)
  tab.click("How it works")
  expect tab.is_visible("Take back a choice")
  tab.click("Close")
  expect not tab.is_visible("Take back a choice")
}

test "keys trace a hole, end the trace, show the whole floor and open the help" {
  set_time_limit(5m)
  tab = open_page()
  tab.type("Seed", "Hidden flaw")
  wait(8s)
  tab.click("Hold growth")
  tab.press("t")
  expect tab.texts(css("h2")) == ["No tile fits here."]
  tab.press("escape")
  wait(200ms)
  expect tab.texts(css("h2")) == ["Growth is held."]

  tab.scroll_by(css("canvas"), 0.0, 1.0)
  expect not tab.is_disabled("See all")
  tab.press("f")
  expect tab.is_disabled("See all")
  tab.press("?")
  expect tab.is_visible("Take back a choice")
}

test "on a phone, the controls fit and a finger makes a choice" {
  set_time_limit(5m)
  tab = open_page()
  var twin = twin_of(:flower)
  twin.camera.window = vec2(360, 700)
  run_for(edit twin, 5)
  tab.resize(360, 700)
  wait(11s)
  pixel = twin.camera.pixel_of(center_of(rightmost_choice(twin)))
  tab.finger_down(css("canvas"), F64(pixel.x), F64(pixel.y))
  tab.finger_up()
  expect counts(tab) == Counts(301, 1, 0)
  for box in tab.bounding_boxes(css("button, select, dl div")) {
    expect box.x >= 0.0 and box.x + box.width <= 360.0 and box.y + box.height <= 700.0
  }
}

test "the help explains the glows and how floors are kept, shared and redone" {
  set_time_limit(5m)
  tab = open_page()
  tab.press("?")
  for words in [
    "blue glows are thick tiles, and pink ones thin",
    "Redo",
    "Earlier floors",
    "Copy link",
  ] {
    expect tab.has_text(css("dialog"), words)
  }
}

test "on a phone, ten earlier floors fit in the window" {
  set_time_limit(5m)
  tab = open_page()
  tab.resize(360, 700)
  tab.type("Seed", "Hidden flaw")
  for place in 1..=11 {
    tab.press("h")
    lay_by_keys(tab, place)
    tab.click("Start over")
  }

  tab.click("Earlier floors")
  boxes = tab.bounding_boxes(role(:menuitem))
  expect boxes.size == 10
  for box in boxes {
    expect box.x >= 0.0
      and box.x + box.width <= 360.0
      and box.y >= 0.0
      and box.y + box.height <= 700.0
  }
}
