// Growing a floor again from its recipe, which may have been forged.
import ../rules/growing { are_the_same, grow }
import ../rules/growth { Growth }
import ../rules/lattice { Point }
import ../rules/recipe { Choice, Recipe }
import ../rules/seeds { Seed }
import ../rules/tile { Tile }
import ./helpers { doomed_one_tile, offered, opened, played, run_until_pause, tap_on }
import ./report { report_of }
import ./world { World }

test "while a floor opens, the panel says so, and no choice is made, taken back or lost" {
  var sun = played(:sun, [1, 2, 3])
  if each(false, true) { sun.toggle_hold() }
  var world = World.open(sun.recipe())
  while world.is_opening() {
    expect report_of(world).headline == "Opening the floor…" and offered(world).is_empty()
    world.take_back()
    world.take_back_from(1)
    world.redo()
    tap_on(edit world, sun.growth.tiles()[world.arrivals.size])
    expect world.recipe() == sun.recipe()
    world.step(0.02)
  }

  run_until_pause(edit world)
  expect are_the_same(world.growth, sun.growth) and not world.can_redo()
}

test "a floor that's being taken back is kept as it will be" {
  var world = played(:sun, [1, 2, 3])
  world.toggle_hold()
  world.take_back()
  reopened = opened(world.recipe())
  expect world.arrivals.size == 447 and reopened.arrivals.size == 298
  expect reopened.growth.decisions.size == 2 and reopened.is_held
}

test "a full floor opens within two seconds, over many frames" {
  set_time_limit(5m)
  var full = played(:lone, doomed_one_tile)
  full.toggle_hold()
  var world = World.open(full.recipe()), frames = 0
  while world.is_opening() {
    world.step(1.0 / 60)
    frames += 1
  }

  expect 60 < frames < 120 and are_the_same(world.growth, full.growth)
}

test "a recipe is refused if one of its choices, or its hold, couldn't have been made" {
  [first, second, _] = played(:sun, [1, 2, 3]).line else panic("there should be three")
  afloat = Tile(:thick, Point { a: 40 }, 0)
  (choices, held_at): (List<Choice>, Int?) = each(
    ([first, Choice { ..second, tile: first.tile }], none),
    ([first, Choice { ..second, tile: afloat }], none),
    ([first, Choice { ..second, count: 11 }], none),
    ([first, Choice { ..second, count: 51 }], none),
    ([Choice { ..first, count: 4 }], none),
    ([first, second], 299),
    ([], 4),
  )

  expect opened(Recipe(:sun, choices, held_at)).is_refused
  expect not opened(Recipe(:sun, [first, second], 298)).is_refused
}

test "a choice is refused once a shape has run out, though it fits" {
  set_time_limit(5m)
  var growth = Growth(Seed.flaw.tiles())
  while not growth.floor.stock.is_spent() { growth.step() }
  grow(edit growth, most: growth.tiles().size + 1)
  tile = growth.tiles()
      .flat_map(laid => growth.floor.fits_on(laid.side(0).reversed()))
      .first_where(fit => growth.floor.stock.left(fit.shape) > 0)
    else panic("nothing fits")
  expect opened(Recipe(:flaw, [Choice { count: growth.tiles().size, tile }], none)).is_refused
}
