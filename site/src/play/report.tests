import ./helpers { offered, run_for, settled, tap_on }

expect report_of(World(:sun)).headline == "Growing…"
expect report_of(settled(:lone)).headline == "The seed forced nothing."
expect report_of(settled(:ribbon)).headline == "The seed forced 828 tiles."

// A thick tile on the sun's ten makes a floor of 12, and a thin one makes a floor of 50.
test "a choice is credited with the tiles that came after it" {
  (shape, words) = each((Shape.thick, "1 tile"), (Shape.thin, "39 tiles"))
  var world = settled(:sun)
  tile = offered(world).first_where(tile => tile.shape == shape) else panic("none is offered")
  tap_on(edit world, tile)
  run_for(edit world, 5)
  expect report_of(world).headline == "Your choice forced {words}."
}

test "a floor that never pauses uses up the stock, and says so" {
  set_time_limit(120s)
  var world = World(:flaw)
  run_for(edit world, 90)
  stock = world.growth.floor.stock
  expect world.arrivals.size + stock.thick + stock.thin == 28_657
  expect report_of(world).headline == "The stock has run out."
}
