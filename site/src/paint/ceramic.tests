import ../rules/lattice { origin }
import ../rules/tile { Corner, Shape }
import ../play/instant { beginning }
import ../play/places { middle_of }

test "each side's arcs cross it by the head of its arrow" (shape: Shape, side: Corner) {
  tile = Tile(shape, origin, 3)
  colors = TileColors { body: black, single_mark: rgb(1, 0, 0), double_mark: rgb(0, 1, 0) }
  (ceramic, stage) = (
    Ceramic(tile, 0, colors, beginning, Vec2.zero()),
    Stage { time: beginning.plus(9), pixel: 0.001, dot: 0.001 },
  )
  (mark, middle) = (tile.mark(side), middle_of(tile.side(side)))
  near_head = ceramic.marked(black, middle + step_of(mark.points) * 0.24, stage)
  near_tail = ceramic.marked(black, middle - step_of(mark.points) * 0.24, stage)
  expect (near_head.r > 0.9) == (mark.arrow == :single)
  expect (near_head.g > 0.9) == (mark.arrow == :double)
  expect near_tail == black
}

test "a tile flies in from its approach, and lands squarely in its place" {
  tile = Tile(:thin, origin, 3)
  colors = TileColors { body: black, single_mark: black, double_mark: black }
  ceramic = Ceramic(tile, 7, colors, beginning.plus(5), vec2(3, 0))
  leaving = ceramic.quad(Stage { time: beginning.plus(5), pixel: 0.01, dot: 0.01 })
  expect leaving.center == center_of(tile) + vec2(3, 0)

  landed = ceramic.quad(Stage { time: beginning.plus(6), pixel: 0.01, dot: 0.01 })
  expect (landed.center - landed.down - middle_of(tile.side(0))).length() < 0.0001
  expect (landed.center + landed.across - middle_of(tile.side(1))).length() < 0.0001
}
