// The corner rules. In a Penrose tiling, tiles meet around a point in only eight ways, which are
// called rosettes here. Tiles may meet at a point only as part of one of them.
import ./lattice { Direction, opposite, turned }
import ./tile { Corner, Shape, Tile, angle, arrow_on, next, points_clockwise }

// One corner of a tile, as it's seen from the point that it touches. It opens clockwise from the
// direction `start`.
pub data Wedge { shape: Shape, corner: Corner, start: Direction }

pub fn wedge_of(tile: Tile, corner: Corner) -> Wedge {
  Wedge { shape: tile.shape, corner, start: tile.side(corner).direction }
}

// Each lists its corners clockwise, and has de Bruijn's name beside it.
const the_eight: List<List<(Shape, Corner)>> = [
  [(:thick, 0), (:thick, 0), (:thick, 0), (:thick, 0), (:thick, 0)],                        // S
  [(:thick, 0), (:thick, 0), (:thick, 0), (:thin, 0)],                                      // K
  [(:thick, 0), (:thin, 0), (:thin, 0)],                                                    // Q
  [(:thick, 1), (:thick, 3), (:thin, 2)],                                                   // D
  [(:thick, 1), (:thin, 3), (:thick, 2), (:thin, 1), (:thick, 3)],                          // J
  [(:thick, 2), (:thick, 2), (:thin, 1), (:thin, 3), (:thick, 2), (:thin, 1), (:thin, 3)],  // S3
  [(:thick, 2), (:thick, 2), (:thick, 2), (:thick, 2), (:thin, 1), (:thin, 3)],             // S4
  [(:thick, 2), (:thick, 2), (:thick, 2), (:thick, 2), (:thick, 2)],                        // S5
]

// For each direction, the wedge that starts there, if there is one.
pub type Rosette { wedges: [Wedge?; 10] }
  where wedges.all(wedge => meets_its_neighbor(wedge, wedges))

// Whether the side where a wedge ends has the same mark as the side where the next one starts. The
// two tiles go around that side in opposite directions.
fn meets_its_neighbor(slot: Wedge?, wedges: [Wedge?; 10]) -> Bool {
  wedge = slot else return true
  neighbor = wedges[turned(wedge.start, angle(wedge.shape, wedge.corner))] else return false
  last_side = (wedge.corner + 3) % 4
  arrow_on(last_side) == arrow_on(neighbor.corner)
    and points_clockwise(wedge.shape, last_side)
      != points_clockwise(neighbor.shape, neighbor.corner)
}

fn Rosette.new(corners: [(Shape, Corner)], turn: Direction) -> Rosette {
  var wedges: [Wedge?; 10] = [none; 10]
  var start: Direction = turn
  for (shape, corner) in corners {
    wedges[start] = Wedge { shape, corner, start }
    start = turned(start, angle(shape, corner))
  }

  Rosette { wedges }
}

pub fn Rosette.has(self, wedge: Wedge) -> Bool { @wedges[wedge.start] == wedge }

// All eight, each turned in all ten ways.
pub const rosettes: List<Rosette> = List.filled_by(80, k => Rosette(the_eight[k / 10], k % 10))

pub proof fn neighbors_share_a_mark(rosette: Rosette, a: Tile, i: Corner, b: Tile, j: Corner) {
  require rosette.has(wedge_of(a, i)) and rosette.has(wedge_of(b, next(j)))
  require a.side(i).direction == opposite(b.side(j).direction)
  claim a.mark(i) == b.mark(j)

  before = wedge_of(b, next(j))
  prove meets_its_neighbor(rosette.wedges[before.start], rosette.wedges)
}
