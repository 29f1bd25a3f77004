import random
import ../rules/growing { grow }
import ../rules/tile { Shape }
import ./helpers { gone_wrong, offered, run_for, settled, tap_on }
import ./places { middle_of }

expect report_of(World(:sun)).headline == "Growing…"
expect report_of(settled(:lone)).headline == "The seed forced nothing."
expect report_of(settled(:ribbon)).headline == "The seed forced 828 tiles."

// A thick tile on the sun's ten makes a floor of 12, and a thin one makes a floor of 50.
test "a choice is credited with the tiles that came after it" {
  (shape, words) = each((Shape.thick, "1 tile"), (Shape.thin, "39 tiles"))
  var world = settled(:sun)
  tile = offered(world).first_where(tile => tile.shape == shape) else panic("none is offered")
  tap_on(edit world, tile)
  run_for(edit world, 5)
  expect report_of(world).headline == "Your choice forced {words}."
}

test "a choice isn't credited with what the seed forces by itself" {
  var world = World(:flower)
  world.toggle_hold()
  world.step(0.05)
  forced = settled(:flower).growth.tiles()[30]
  tap_on(edit world, forced)
  world.toggle_hold()
  run_for(edit world, 15)
  expect world.arrivals.size == 300
  expect report_of(world).headline == "269 tiles came after your choice."
}

test "choices are credited if they began at a pause, and never with a tile that was coming anyway" (
  luck: u16,
) {
  set_time_limit(5m)
  var world = settled(:sun), rng = random.new(luck)
  for _ in 0..3 {
    // Growth is held either at a pause, or partway through what the last round set off.
    run_for(edit world, rng.below(2) * 3)
    for _ in 0..rng.below(15) { world.step(0.05) }
    if world.growth.origins.last() is some(:chosen(_)) { return }
    var unaided = copy world.growth
    was_paused = unaided.backlog() == 0
    grow(edit unaided)
    world.toggle_hold()
    for _ in 0..=rng.below(2) {
      world.step(0.05)
      world.choose(rng.choice(offered(world)) else return)
    }

    world.toggle_hold()
    var later = copy world
    run_for(edit later, 3)
    if later.offer is none { return }
    is_credited = report_of(later).headline.starts_with("Your choice")
    expect is_credited or not was_paused
    credited = if is_credited { later.growth.tiles()[world.arrivals.size..] } else { [] }
    expect not credited.any(tile => unaided.tiles().has(tile))
  }
}

test "a floor that never pauses uses up the stock, and says so" {
  set_time_limit(120s)
  var world = World(:flaw)
  run_for(edit world, 90)
  stock = world.growth.floor.stock
  expect world.arrivals.size + stock.thick + stock.thin == 28_657
  expect report_of(world).headline == "The stock has run out."
}

expect named(true, []) == "the seed"
expect named(false, [3]) == "choice 3"
expect named(true, [1, 2, 5]) == "the seed and choices 1, 2 and 5"

test "a tap on a tile says where it came from" {
  (id, headline, advice) = each(
    (0, "This is part of the seed.", "It was laid by hand."),
    (7, "Only this tile fitted.", "The lit tiles lead back to the seed."),
    (10, "This is choice 1.", "It was laid by hand."),
  )

  var world = gone_wrong()
  tap_on(edit world, world.growth.tiles()[id])
  run_for(edit world, 1)
  expect report_of(world) == Report { headline, advice }
}

test "a tap on a hole names the fatal choice, and taking that back mends the floor" {
  var world = gone_wrong()
  expect report_of(world).advice.starts_with("Gold fills the holes")
  world.tap(world.camera.pixel_of(middle_of(world.growth.holes.edges[0].edge)))
  expect report_of(world) == Report {
    headline: "No tile fits here.",
    advice: "Tracing its causes…",
    verdict: "Still looking for where the floor went wrong…",
  }

  run_for(edit world, 4)
  expect report_of(world).fatal_choice == 4

  world.take_back_from(4)
  run_for(edit world, 5)
  expect report_of(world).headline == "Your choice forced 35 tiles."
  expect world.gilded_at.is_empty()
}

test "a floor that's played to its end stops offering choices once either shape is gone" {
  set_time_limit(120s)
  var world = settled(:ribbon)
  while offered(world).first() is some(tile) {
    expect world.growth.floor.stock.thick > 0 and world.growth.floor.stock.thin > 0
    world.choose(tile)
    run_for(edit world, 30)
  }

  expect world.growth.floor.stock.thick == 0 and world.growth.floor.stock.thin > 0
  expect report_of(world).headline == "No thick tiles are left."
}
