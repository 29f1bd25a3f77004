import ./lattice { origin }
import ./pentagrid

// A thin tile's corner 2 is only in the rosette D, where it has a thick tile on each side.
test "a lone tile's sides take either shape, except a thin one's single arrows" (
  shape: Shape,
  side: Corner,
) {
  var floor = Floor()
  first = Tile(shape, origin, 0)
  expect floor.lay(first)
  shapes: List<Shape> = if shape == :thin and side is 1 | 2 { [:thick] } else { [:thick, :thin] }
  expect floor.fits_on(first.side(side).reversed()).map(tile => tile.shape) == shapes
  expect floor.fits_on(first.side(side)).is_empty()
}

test "four thick tiles around their poles leave room for just the fifth" {
  var floor = Floor()
  for k in 0..4 { expect floor.lay(Tile(:thick, origin, 2 * k)) }
  expect floor.fits_on(Edge { from: origin, direction: 8 }) == [Tile(:thick, origin, 8)]
}

test "a tile leaves the stock when it's laid, and goes back when it's lifted" {
  var floor = Floor()
  tile = Tile(:thin, origin, 3)
  expect floor.lay(tile)
  expect not floor.lay(tile)
  expect floor.stock == Stock { thick: 17_711, thin: 10_945 }
  expect floor.lift() == tile
  expect floor.lift() is none
  expect floor.stock == Stock { thick: 17_711, thin: 10_946 }
}

test "a tile that fits is refused once its shape has run out" {
  var floor = Floor()
  thin = pentagrid.tiling(24).filter(tile => tile.shape == :thin)
  for tile in thin[..10_946] { expect floor.lay(tile) }
  expect floor.patch.fits(thin[10_946])
  expect not floor.lay(thin[10_946])
}
