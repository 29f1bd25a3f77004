// The few tiles that a floor starts from.
import ./lattice { Edge, origin }
import ./tile { Corner, Shape, Tile }

// The flaw is the pinwheel with its arms drawn out wrongly. Its tiles fit, but no tiling has them.
pub table Seed | title: Str {
  pinwheel     | "Pinwheel"
  ribbon       | "Ribbon"
  sun          | "Sun"
  lone         | "One tile"
  flaw         | "Hidden flaw"
}

pub fn Seed.tiles(self) -> List<Tile> {
  first = Tile(:thick, origin, 9)
  match self {
    :pinwheel => five_arms(2, [:thin, :thick, :thin])
    :ribbon =>
      ribbon(first, 0, [:thick, :thick, :thick, :thin, :thin, :thick, :thick, :thick, :thin])
    :sun => five_arms(0, [])
    :lone => [first]
    :flaw => five_arms(2, [:thin, :thick, :thick, :thin, :thick])
  }
}

// Five thick tiles that meet at this corner, each with a ribbon that leads away from it.
fn five_arms(corner: Corner, shapes: [Shape]) -> List<Tile> {
  var tiles = List<Tile>()
  for direction in 0..10 by 2 {
    first = Tile.along(Edge { from: origin, direction }, :thick, corner)
    tiles.extend(ribbon(first, tile.next(corner), shapes))
  }

  tiles
}

// A row of tiles, each of which is entered by one side and left by the opposite one.
fn ribbon(first: Tile, first_exit: Corner, shapes: [Shape]) -> List<Tile> {
  var tiles: List<Tile> = [first]
  var last = first, exit: Corner = first_exit
  for shape in shapes {
    (neighbor, entrance) = neighbor_of(last, exit, shape)
    tiles.push(neighbor)
    (last, exit) = (neighbor, (entrance + 2) % 4)
  }

  tiles
}

// The tile of this shape whose mark matches a side, and which of its own sides that's on.
fn neighbor_of(last: Tile, exit: Corner, shape: Shape) -> (Tile, Corner) {
  for entrance in 0..4 {
    neighbor = Tile.along(last.side(exit).reversed(), shape, entrance)
    if neighbor.mark(entrance) == last.mark(exit) { return (neighbor, entrance) }
  }

  panic("each shape has all four marks")
}
