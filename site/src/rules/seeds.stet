// The few tiles that a floor starts from.
import ./lattice { Edge, origin }
import ./tile { Corner, Tile }

pub table Seed | title: Str {
  sun          | "Sun"
  star         | "Star"
  lone         | "One tile"
}

pub fn Seed.tiles(self) -> List<Tile> {
  match self {
    :sun => five_around(0)
    :star => five_around(2)
    :lone => [Tile(:thick, origin, 9)]
  }
}

fn five_around(corner: Corner) -> List<Tile> {
  List.filled_by(5, k => Tile.along(Edge { from: origin, direction: 2 * k }, :thick, corner))
}
