import ./lattice { origin }

test "a tile can be found again from any of its sides" (
  shape: Shape,
  turn: Direction,
  side: Corner,
) {
  tile = Tile(shape, Point { a: 2, c: -5 }, turn)
  expect Tile.along(tile.side(side), shape, side) == tile
  expect tile.side(side).to() == tile.corners[next(side)]
}

test "both double arrows point at the pole" (shape: Shape, turn: Direction) {
  tile = Tile(shape, origin, turn)
  expect tile.mark(0).arrow == :double and tile.corners[1].step(tile.mark(0).points) == origin
  expect tile.mark(3).arrow == :double and tile.corners[3].step(tile.mark(3).points) == origin
}

test "tiles at one pole overlap just if their angles do" {
  turn = each(0..10)
  expect Tile(:thick, origin, 0).overlaps(Tile(:thin, origin, turn)) == not (2 <= turn <= 6)
}

test "tiles can overlap without sharing a corner" {
  tile = Tile(:thick, origin, 0)
  nudged = Tile(:thick, origin.step(2).step(8), 0)
  expect not tile.corners.any(corner => nudged.corners.has(corner))
  expect tile.overlaps(nudged)
  expect not tile.overlaps(Tile(:thick, origin.step(0), 0))
}
