// The few tiles that a floor starts from.
import ./lattice { Edge, origin }
import ./tile { Corner, Shape, Tile }

// The flaw is the flower with its petals drawn out wrongly. Its tiles fit, but no tiling has them.
pub table Seed | title: Str {
  flower       | "Flower"
  ribbon       | "Ribbon"
  sun          | "Sun"
  lone         | "One tile"
  flaw         | "Hidden flaw"
}

pub fn Seed.tiles(self) -> List<Tile> {
  first = Tile(:thick, origin, 9)
  match self {
    :flower => five_petals(2, [:thin, :thick, :thin])
    :ribbon =>
      ribbon(first, 0, [:thick, :thick, :thick, :thin, :thin, :thick, :thick, :thick, :thin])
    :sun => five_petals(0, [])
    :lone => [first]
    :flaw => five_petals(2, [:thin, :thick, :thick, :thin, :thick])
  }
}

// Five thick tiles that meet at this corner, each with a ribbon from both of its outer sides. Two
// ribbons may cross at a tile that they share.
fn five_petals(corner: Corner, shapes: [Shape]) -> List<Tile> {
  var tiles = Set<Tile>()
  for direction in 0..10 by 2 {
    first = Tile.along(Edge { from: origin, direction }, :thick, corner)
    for exit in [(corner + 1) % 4, (corner + 2) % 4] { tiles.extend(ribbon(first, exit, shapes)) }
  }

  tiles.into_list()
}

// A row of tiles, each of which is entered by one side and left by the opposite one.
fn ribbon(first: Tile, first_exit: Corner, shapes: [Shape]) -> List<Tile> {
  var tiles: List<Tile> = [first]
  var last = first, exit: Corner = first_exit
  for shape in shapes {
    (neighbor, entrance) = neighbor_of(last, exit, shape)
    tiles.push(neighbor)
    (last, exit) = (neighbor, (entrance + 2) % 4)
  }

  tiles
}

// The tile of this shape whose mark matches a side, and which of its own sides that's on.
fn neighbor_of(last: Tile, exit: Corner, shape: Shape) -> (Tile, Corner) {
  for entrance in 0..4 {
    neighbor = Tile.along(last.side(exit).reversed(), shape, entrance)
    if neighbor.mark(entrance) == last.mark(exit) { return (neighbor, entrance) }
  }

  panic("each shape has all four marks")
}
