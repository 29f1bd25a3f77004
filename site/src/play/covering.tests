import ../rules/tile { Shape }
import ./places { step_of }

// These spots are found by walking along two sides, which has nothing to do with heights.
test "each kind of tile covers the spots just inside its border, and not those just outside" {
  pole = each(Point {}, Point { a: -90, b: 40, c: 70, d: 60 }, Point { a: 490, b: 490, c: 490 })
  tile = Tile(each(Shape.all), pole, each(0..10))
  (across, down) = (step_of(tile.side(0).direction), step_of(tile.side(1).direction))
  shares: List<F32> = [-3, -0.002, 0.002, 0.5, 0.998, 1.002, 3]
  for u in shares {
    for v in shares {
      expect covers(tile, place_of(pole) + across * u + down * v) == (0 < u < 1 and 0 < v < 1)
    }
  }
}

// A row that's laid by hand can reach this far.
test "there's no crack between neighbors, however far out they are" {
  far = each(0, 100, 1000, 5000)
  tile = Tile(:thick, Point { a: far, b: far, c: far }, each(0..10))
  joint = tile.side(0)
  neighbor = Tile.along(joint.reversed(), :thick, 3)
  for k in 1..100 {
    place = place_of(joint.from).mix(place_of(joint.to()), F32(k) / 100)
    expect covers(tile, place) or covers(neighbor, place)
  }
}
