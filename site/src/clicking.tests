// What a click does on the page, in a window of 1280 by 800.
import shading { Vec2 }
import test_tabs { BrowserTab, css, wait }
import ./looking { click_at, spot_inside, twin_of }
import ./play/camera { Camera }
import ./play/helpers { Counts }
import ./play/places { center_of }
import ./playing { click_in_place, open_page }
import ./reading { counts, stock }
import ./rules/seeds { Seed }

with test_tabs

fn open_seed(seed: Seed) -> BrowserTab {
  tab = open_page()
  tab.resize(1280, 800)
  tab.type("Seed", seed.title)
  tab
}

fn open_settled(seed: Seed) -> BrowserTab {
  tab = open_seed(seed)
  wait(if seed is :sun | :lone { 6s } else { 15s })
  tab
}

fn click(tab: BrowserTab, x: F64, y: F64) {
  tab.point_at(css("canvas"), x, y)
  click_in_place(tab)
}

fn headline(tab: BrowserTab) -> Text { tab.texts(css("h2"))[0] }

fn is_previewing(tab: BrowserTab) -> Bool { tab.count(css("canvas.aiming")) == 1 }

test "a laid tile at the rim previews no choice, and a click traces it" {
  set_time_limit(5m)
  tab = open_settled(:flower)
  tab.point_at(css("canvas"), 898.0, 166.0)
  expect not is_previewing(tab)
  click(tab, 898.0, 166.0)
  expect headline(tab) == "Only this tile fitted."
  expect counts(tab) == Counts(300, 0, 0)
}

test "a click or a finger traces the sun's top tile, and the dot beside it lays a thin one" {
  set_time_limit(5m)
  tab = open_settled(:sun)
  click(tab, 785.0, 277.0)
  expect headline(tab) == "Only this tile fitted."
  tab.click("Done")
  tab.finger_down(css("canvas"), 785.0, 277.0)
  tab.finger_up()
  expect headline(tab) == "Only this tile fitted."
  expect counts(tab) == Counts(10, 0, 0)

  tab.point_at(css("canvas"), 766.0, 218.0)
  expect is_previewing(tab)
  click(tab, 766.0, 218.0)
  expect stock(tab) == (17_706, 10_940)
  wait(5s)
  expect counts(tab) == Counts(50, 1, 0)
}

test "L lays the very tile that's previewed, and P undoes N" {
  set_time_limit(5m)
  tab = open_settled(:sun)
  tab.point_at(css("canvas"), 766.0, 218.0)
  for key in each("l", "n p l").words() { tab.press(key) }
  expect counts(tab) == Counts(11, 1, 0)
  click(tab, 766.0, 218.0)
  expect headline(tab) == "This is choice 1."
}

test "a click on the only tile traces it" {
  set_time_limit(5m)
  tab = open_settled(:lone)
  click(tab, 785.0, 347.0)
  expect headline(tab) == "This is part of the seed."
  expect counts(tab) == Counts(1, 0, 0)
}

test "a click inside a glowing thick tile lays it, though a thin one's dot is nearer" {
  set_time_limit(5m)
  tab = open_settled(:lone)
  tab.click("Hold growth")
  click(tab, 620.0, 296.0)
  expect stock(tab) == (17_709, 10_946)
}

// Turns the wheel until the floor can get no larger, and returns the view that's left. The camera
// has had no frame to move in, and won't follow the floor from here on.
fn zoom_in_fully(tab: BrowserTab) -> Camera {
  for _ in 0..10 { tab.scroll_by(css("canvas"), 0.0, -500.0) }
  Camera { scale: 300 }
}

// Drags the floor until this place is within a pixel or so of the window's middle.
fn bring_to_middle(tab: BrowserTab, edit camera: Camera, place: Vec2) {
  middle = camera.window / 2
  while (camera.pixel_of(place) - middle).length() > 1 {
    to = middle - (camera.pixel_of(place) - middle).map(pixels => pixels.clamp(-300, 300).round())
    tab.point_at(css("canvas"), F64(middle.x), F64(middle.y))
    tab.pointer_down()
    tab.point_at(css("canvas"), F64(middle.x), 50.0)  // A short drag would count as a click.
    tab.point_at(css("canvas"), F64(to.x), F64(to.y))
    tab.pointer_up()
    camera.drag(middle, to, 1)
  }
}

test "zoomed fully in, a click traces a hole from its gold, and not from the tiles beside it" {
  set_time_limit(5m)
  (tab, growth) = (open_seed(:flaw), twin_of(:flaw).growth)
  var camera = zoom_in_fully(tab)
  wait(8s)
  tab.click("Hold growth")
  wait(2s)
  laid = counts(tab).laid
  for dead in growth.holes.edges[..6] {
    bring_to_middle(tab, edit camera, spot_inside(dead.edge))
    click_at(tab, camera, spot_inside(dead.edge))
    expect headline(tab) == "No tile fits here."

    id = growth.floor.patch.owner_of(dead.edge.reversed()) else panic("the edge has no tile")
    click_at(tab, camera, center_of(growth.tiles()[id]))
    expect headline(tab)
      == if growth.origins[id] == :seed {
        "This is part of the seed."
      } else {
        "Only this tile fitted."
      }
  }

  expect counts(tab).laid == laid
}

test "a choice that the floor was dragged by is previewed again once it's let go" {
  set_time_limit(5m)
  tab = open_settled(:sun)
  tab.point_at(css("canvas"), 766.0, 218.0)
  tab.pointer_down()
  tab.point_at(css("canvas"), 700.0, 300.0)
  expect not is_previewing(tab)
  tab.pointer_up()
  expect is_previewing(tab)
}

// The ways that a choice can come to be under a pointer that then stays still.
type Approach = hover | drag | wheel | close_help | start_over | take_back

test "however the pointer came to be on a choice, it previews what a click then lays" {
  set_time_limit(5m)
  tab = open_settled(:sun)
  tab.point_at(css("canvas"), 766.0, 218.0)
  match each(Approach.all) {
    :hover => {}
    :drag => {
      tab.pointer_down()
      tab.point_at(css("canvas"), 400.0, 600.0)
      tab.pointer_up()
    }
    :wheel => tab.scroll_by(css("canvas"), 0.0, -1.0)
    :close_help => {
      tab.click("How it works")
      box = tab.bounding_box(css("dialog"))
      tab.point_at(css("dialog"), 766.0 - box.x, 218.0 - box.y)
      tab.press("escape")
    }
    :start_over => tab.press_in("Start over", "enter")
    :take_back => {
      tab.press("l")
      expect counts(tab).laid == 11
      tab.press("z")
    }
  }

  wait(6s)
  expect is_previewing(tab) and counts(tab).laid == 10
  click_in_place(tab)
  expect stock(tab) == (17_706, 10_940)
}

test "a finger that drags the floor by a choice leaves no preview behind" {
  set_time_limit(5m)
  tab = open_settled(:sun)
  tab.finger_down(css("canvas"), 766.0, 218.0)
  tab.finger_move(css("canvas"), 700.0, 300.0)
  tab.finger_up()
  expect not is_previewing(tab) and counts(tab).laid == 10
}
