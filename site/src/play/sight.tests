// A traced hole comes into sight, in any window. seeing.tests checks where the panel really is.
import random
import shading { Vec2, exp, vec2 }
import ../paint/loupe { loupe_for }
import ../rules/seeds { Seed }
import ./helpers { offered, run_for }
import ./pins { pins_of, spread }
import ./places { Extent, center_of }
import ./report { report_of }
import ./world { World }

// From 320 by 568 up, with the small ones likelier.
data Window { more_across: u8, more_along: u8, is_sideways: Bool }

fn Window.size(self) -> Vec2 {
  more = vec2(F32(@more_across), F32(@more_along))
  size = vec2(320, 568) + more * more * more / 10_000
  if @is_sideways { vec2(size.y, size.x) } else { size }
}

// Tiles are laid at random, one after each few frames of growth, until it stops at a hole.
fn stopped(seed: Seed, luck: u16, window: Window) -> World {
  var world = World(seed), rng = random.new(luck)
  world.camera.window = window.size()
  world.set_stops_at_first_hole(true)
  frames = rng.below(3) * 6
  while world.trace is none {
    world.toggle_hold()
    world.step(0.05)
    if world.trace is none and rng.choice(offered(world)) is some(tile) { world.choose(tile) }
    if world.trace is none { world.toggle_hold() }
    for _ in 0..frames { world.step(0.05) }
  }

  world
}

fn expect_the_hole_in_sight(world: World) {
  (camera, trace) = (world.camera, world.trace else panic("nothing is traced"))
  (clear, hole) = (camera.clear_part(), Extent.around(camera.pixel_of(trace.place), 4))
  expect clear.holds(hole)
  for pin in spread(
    pins_of(world, report_of(world).fatal_choice),
    camera,
    hole: world.traced_hole(),
  ) {
    expect clear.widened(0.01).holds(pin.box) and clear.holds(Extent.around(pin.dot, 4))
    expect not pin.box.overlaps(hole)
  }

  if loupe_for(world) is some(loupe) {
    expect (camera.pixel_of(loupe.center) - hole.middle()).length() > 100
  }
}

test "three seconds after a stop, nothing hides the hole, its pins or their dots" (
  seed: Seed,
  luck: u16,
  window: Window,
) {
  set_time_limit(5m)
  var world = stopped(seed, luck, window)
  run_for(edit world, 3)
  expect_the_hole_in_sight(world)

  // Aiming at a small tile brings up the loupe.
  hole = world.trace?.place else panic("nothing is traced")
  for tile in offered(world).sorted_by(tile => (center_of(tile) - hole).length())[..8] {
    world.point(world.camera.pixel_of(center_of(tile)))
    expect_the_hole_in_sight(world)
  }
}

test "a view that's been moved stays put at a trace, and See all brings the hole into sight" (
  luck: u16,
  window: Window,
  drag: (i8, i8),
  notches: i8,
) {
  set_time_limit(5m)
  var world = stopped(:sun, luck, window)
  world.camera.drag(Vec2.zero(), vec2(F32(drag.0), F32(drag.1)) * 8, exp(F32(notches) / 30))
  moved = world.camera
  world.trace_first_hole()
  run_for(edit world, 3)
  expect world.camera == moved

  world.camera.is_following = true
  run_for(edit world, 3)
  expect_the_hole_in_sight(world)
}

test "a hole that's traced on a large floor is in sight too, while that grows and once it's full" {
  set_time_limit(5m)
  var world = World(:flaw)
  world.camera.window = each(vec2(320, 568), vec2(568, 320))
  for count in [2000, 28_657] {
    while world.arrivals.size < count { world.step(0.05) }
    newest = world.drops().last() else panic("there's no hole")
    world.trace_at(world.camera.pixel_of(newest.center))
    run_for(edit world, 3)
    expect_the_hole_in_sight(world)
  }
}
