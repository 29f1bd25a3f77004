import shading { vec2 }
import ./helpers { run_for }

test "the seed rests, and then its forced tiles come in over some seconds" {
  var world = World(:pinwheel)
  run_for(edit world, 1)
  expect world.arrivals.size == 20
  run_for(edit world, 2)
  expect 20 < world.arrivals.size < 300
  run_for(edit world, 7)
  expect world.arrivals.size == 300
}

test "the camera comes to show the whole floor, in a window of any shape" {
  window = each(vec2(1280, 800), vec2(390, 800), vec2(800, 120))
  var world = World(:ribbon)
  world.resize(window)
  run_for(edit world, 20)
  for tile in world.growth.tiles() {
    pixel = world.camera.pixel_of(center_of(tile))
    expect 0 < pixel.x < window.x and 0 < pixel.y < window.y
  }
}
