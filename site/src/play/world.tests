import shading { exp, vec2 }
import ../rules/growing { wrong_turn }
import ./helpers { gone_wrong, offered, run_for, settled, tap_on }

test "the seed rests, and then its forced tiles come in over some seconds" {
  var world = World(:flower)
  run_for(edit world, 1)
  expect world.arrivals.size == 30
  run_for(edit world, 2)
  expect 30 < world.arrivals.size < 300
  run_for(edit world, 7)
  expect world.arrivals.size == 300
}

test "the camera comes to show the whole floor, in a window of any shape" {
  window = each(vec2(1280, 800), vec2(390, 800), vec2(800, 120))
  var world = World(:ribbon)
  world.camera.window = window
  run_for(edit world, 20)
  for tile in world.growth.tiles() {
    pixel = world.camera.pixel_of(center_of(tile))
    expect 0 < pixel.x < window.x and 0 < pixel.y < window.y
  }
}

test "a tap lays the choice that it's on, and growth goes on from there" {
  var world = settled(:flower)
  tile = offered(world)[each(0, 1, 57)]
  tap_on(edit world, tile)
  expect world.growth.tiles()[300] == tile and world.offer is none

  run_for(edit world, 20)
  expect world.arrivals.size > 301 and world.offer is not none
  expect world.arrivals[299].era == 0 and world.arrivals[300..].all(arrival => arrival.era == 1)
}

test "a tap lays nothing far from a choice, or while tiles are still coming" {
  var world = settled(:flower)
  world.tap(vec2(5, 5))
  expect world.growth.decisions.is_empty()

  (first, second) = (offered(world)[0], offered(world)[57])
  tap_on(edit world, first)
  world.step(0.05)
  tap_on(edit world, second)
  expect world.growth.decisions.size == 1
}

test "a tile that fits can't be chosen while it isn't glowing" {
  var world = settled(:flower)
  (first, second) = (offered(world)[0], offered(world)[57])
  world.choose(first)
  expect world.growth.floor.patch.fits(second)
  world.choose(second)
  expect world.growth.decisions.size == 1
}

test "taking back twice in a row undoes two choices, even while tiles are still coming" {
  var world = settled(:flower)
  first_offer = Set.of(offered(world))
  tap_on(edit world, offered(world)[0])
  run_for(edit world, 20)
  tap_on(edit world, offered(world)[0])
  run_for(edit world, 1)
  expect world.growth.decisions.size == 2 and world.offer is none

  for _ in 0..3 { world.take_back() }
  run_for(edit world, 5)
  expect world.arrivals.size == 300 and world.growth.decisions.is_empty()
  expect Set.of(offered(world)) == first_offer
}

test "nothing is forced while growth is held, and tiles that were laid far apart can disagree" {
  var world = settled(:flower)
  picks = [0, 20, 40, 60, 80].map(k => offered(world)[k])
  world.toggle_hold()
  for tile in picks {
    tap_on(edit world, tile)
    run_for(edit world, 1)
  }

  expect world.arrivals.size == 305
  world.toggle_hold()
  expect world.offer is none
  run_for(edit world, 5)
  expect world.arrivals.size > 305 and world.growth.holes.count() > 0
  expect world.gilded_at.size == world.growth.holes.edges.size
}

test "growth can be held and two tiles laid, all before the next frame" {
  var world = World(:flower)
  world.toggle_hold()
  for _ in 0..2 {
    world.choose(offered(world).first() else panic("nothing glows"))
  }

  expect world.growth.decisions.size == 2
}

test "aiming along the offer visits every choice once" {
  var world = settled(:flower), visited = Set<Tile>()
  for _ in 0..offered(world).size {
    world.aim_along(-1)
    visited.add(world.aimed_choice() else panic("nothing is aimed at"))
  }

  expect visited == Set.of(offered(world))
}

test "the keys reach and lay every choice, at any zoom" {
  var world = settled(each(Seed.sun, Seed.lone)), laid = Set<Tile>()
  world.camera.scale = each(1, 19, 20, 300)
  for _ in 0..offered(world).size {
    world.aim_along(1)
    var trial = copy world
    trial.choose(trial.aimed_choice() else panic("nothing is aimed at"))
    laid.add(trial.growth.tiles()[world.arrivals.size])
  }

  expect laid == Set.of(offered(world))
}

test "the keys have something to lay while the view settles" {
  var world = World(:lone)
  world.toggle_hold()
  world.step(0.05)
  for _ in 0..each(1..=8) { world.aim_along(1) }
  world.step(0.05)
  expect world.aimed_choice() is not none
}

test "a choice that's aimed at as soon as growth pauses is still aimed at once the view settles" {
  var world = World(:ribbon)
  while world.offer is none { world.step(0.05) }
  world.aim_along(1)
  tile = offered(world)[0]
  expect world.aimed_choice() == tile
  run_for(edit world, 2)
  expect world.aimed_choice() == tile
}

test "zoomed in on the middle of the floor, the keys bring their choice into the window" {
  var world = settled(:flower)
  world.camera.drag(vec2(785, 400), vec2(785, 400), 5)
  world.aim_along(1)
  pixel = world.camera.pixel_of(center_of(offered(world)[0]))
  expect 290 < pixel.x < 1280 and 0 < pixel.y < 800
}

type Glance = next | previous | drag(i8, i8) | zoom(i8) | see_all | turn_the_phone | wait_a_frame

test "however the view moves, each key aims at the next choice, shows it and keeps to it" (
  seed: Seed,
  glances: [Glance; 24],
) {
  set_time_limit(5m)
  var world = World(seed), position = 0
  world.toggle_hold()
  world.step(0.05)
  world.aim_along(1)
  (choices, middle) = (offered(world), vec2(200, 200))
  for glance in glances {
    match glance {
      :next | :previous => {
        places = if glance == :next { 1 } else { -1 }
        world.aim_along(places)
        position = (position + places).floor_mod(choices.size)
        pixel = world.camera.pixel_of(center_of(choices[position]))
        clear = world.camera.clear_part()
        expect clear.low.x < pixel.x < clear.high.x and clear.low.y < pixel.y < clear.high.y
      }
      :drag(x, y) => world.camera.drag(middle, middle + vec2(F32(x), F32(y)) * 8, 1)
      :zoom(notches) => world.camera.drag(middle, middle, exp(F32(notches) / 30))
      :see_all => world.camera.is_following = true
      :turn_the_phone => world.camera.window = if world.camera.window.x > 390 {
        vec2(390, 800)
      } else {
        vec2(800, 390)
      }
      :wait_a_frame => world.step(0.1)
    }

    expect world.aimed_choice() == choices[position]
  }
}

test "after laying a tile, the keys go on from beside it" {
  var world = settled(:flower)
  world.toggle_hold()
  for _ in 0..50 { world.aim_along(1) }
  tile = world.aimed_choice() else panic("nothing is aimed at")
  world.choose(tile)
  world.step(0.05)
  world.aim_along(1)
  expect world.aimed_choice() is some(next) and (center_of(next) - center_of(tile)).length() < 2
}

test "nothing can be traced while it's being taken back" {
  var world = gone_wrong()
  world.take_back()
  tap_on(edit world, world.growth.tiles()[500])
  world.trace_first_hole()
  world.trace_at(world.camera.pixel_of(center_of(world.growth.tiles()[500])))
  expect world.trace is none
}

type Deed =
  | pick(u8)
  | tap(u8, u8)
  | hold
  | take_back
  | redo
  | trace_hole
  | aim
  | wait_a_frame
  | wait_a_second

fn perform(edit world: World, deed: Deed) {
  match deed {
    :pick(k) => if offered(world).get(k % 16) is some(tile) { tap_on(edit world, tile) }
    :tap(x, y) => world.tap(vec2(F32(x) * 5, F32(y) * 3))
    :hold => world.toggle_hold()
    :take_back => world.take_back()
    :redo => world.redo()
    :trace_hole => world.trace_first_hole()
    :aim => world.aim_along(1)
    :wait_a_frame => world.step(0.016)
    :wait_a_second => run_for(edit world, 1)
  }
}

test "whatever a person does, what's shown agrees with the floor" (seed: Seed, deeds: [Deed; 24]) {
  set_time_limit(5m)
  var world = World(seed)
  run_for(edit world, 2)
  for deed in deeds {
    perform(edit world, deed)
    expect world.arrivals.size == world.growth.tiles().size
    expect world.gilded_at.size == world.growth.holes.edges.size
    expect offered(world).all(tile => world.growth.floor.patch.fits(tile))
    if world.trace is some(trace) {
      expect trace.ancestry.ancestors.all(ancestor => ancestor.id < world.arrivals.size)
    }
  }
}

test "a floor that's been open for two days, at 144 frames a second, still grows after a choice" {
  var world = settled(:sun)
  world.step(2 * 24 * 3600)
  world.choose(offered(world).first_where(tile => tile.shape == :thin) else panic("none is thin"))
  for _ in 0..10 * 144 { world.step(1.0 / 144) }
  expect world.arrivals.size == 50
}

type Days = Int where 0 <= it <= 3650
type FrameRate = Int where 10 <= it <= 360

// What a person would see at each half second, after the choice that goes wrong.
fn sights_after(days: Days, rate: FrameRate) -> List<(Int, F32)> {
  var world = settled(:sun), sights = List<(Int, F32)>()
  for tile in wrong_turn[..3] {
    world.choose(tile)
    run_for(edit world, 4)
  }

  world.step(F32(days * 24 * 3600))
  world.choose(wrong_turn[3])
  for _ in 0..12 {
    for _ in 0..rate / 2 { world.step(1 / F32(rate)) }
    gold = world.drops().sum(drop => drop.depth_at(drop.center, world.time))
    sights.push((world.arrivals.size, gold))
  }

  sights
}

test "tiles and gold come at the same pace, however long the floor has been open" (
  days: Days,
  rate: FrameRate,
) {
  set_time_limit(5m)
  (fresh, aged) = (sights_after(0, rate), sights_after(days, rate))
  expect fresh.any(((_, gold)) => gold > 0)
  for k, (tiles, gold) in fresh {
    expect aged[k].0 == tiles and (aged[k].1 - gold).abs() < 0.01
  }
}
