import random
import ./lattice { origin }
import ./pentagrid

test "a true Penrose tiling fits together in any order, and no tile fits twice" {
  var tiles = pentagrid.tiling(4), patch = Patch(), rng = random.new(each(0..3))
  rng.shuffle(edit tiles)
  for tile in tiles {
    expect patch.fits(tile)
    patch.push(tile)
    expect not patch.fits(tile)
  }
}

test "a tile that overlaps another is refused, though they share no corner" {
  var patch = Patch()
  patch.push(Tile(:thick, origin, 0))
  nudged = Tile(:thick, origin.step(2).step(8), 0)
  expect patch.obstacle_to(nudged) == 0
  expect not patch.fits(nudged)
}

test "a tile that breaks the corner rules is refused until its neighbor is taken away" {
  var patch = Patch()
  (first, beside) = (Tile(:thick, origin, 0), Tile(:thick, origin.step(0), 0))
  patch.push(first)
  expect patch.obstacle_to(beside) is none
  expect not patch.fits(beside)

  expect patch.pop() == first
  expect patch.fits(beside) and patch.fits(first)
  expect patch.pop() is none
}

// Two fronts of growth can meet like this behind a contradiction.
test "a tile is refused if it would share only part of a side" {
  var patch = Patch()
  first = Tile(:thick, origin, 0)
  patch.push(first)
  slid = Tile(:thick, origin.step(2).step(8), 8)
  expect not slid.overlaps(first)
  expect not patch.fits(slid)
}
