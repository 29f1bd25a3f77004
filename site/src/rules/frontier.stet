// The open edges of a floor. An edge that takes two tiles is set aside until a tile lands close
// enough to rule one out, so growth only does work where something has changed.
import ./lattice { Edge }
import ./tile { Span, Tile }

// A box around some tiles, with its sides along axes 0 and 2.
data Bounds { rows: Span, columns: Span }

fn Bounds.around(tile: Tile) -> Bounds { Bounds { rows: tile.span(0), columns: tile.span(2) } }

fn Bounds.include(edit self, tile: Tile) {
  @rows = joined(@rows, tile.span(0))
  @columns = joined(@columns, tile.span(2))
}

fn Bounds.touches(self, other: Bounds) -> Bool {
  touch(@rows, other.rows) and touch(@columns, other.columns)
}

fn joined(a: Span, b: Span) -> Span { Span { low: min(a.low, b.low), high: max(a.high, b.high) } }

fn touch(a: Span, b: Span) -> Bool { a.low <= b.high and b.low <= a.high }

// An edge that takes more than one tile, and the box around those.
data Fork { edge: Edge, bounds: Bounds }

pub type Frontier { pub readonly waiting: Deque<Edge>, forks: List<Fork> }

pub fn Frontier.new() -> Frontier { Frontier { waiting: Deque(), forks: [] } }

pub fn Frontier.waiting_count(self) -> Int { @waiting.size }

// The edge that has waited longest to be looked at. That order makes growth spread as a wave.
pub fn Frontier.next(edit self) -> Edge? { @waiting.pop_front() }

pub fn Frontier.add(edit self, edge: Edge) { @waiting.push_back(edge) }

pub fn Frontier.set_aside(edit self, edge: Edge, fits: [Tile]) {
  var bounds = Bounds.around(fits[0])
  for tile in fits[1..] { bounds.include(tile) }
  @forks.push(Fork { edge, bounds })
}

// Has each fork that this tile may have settled looked at again.
pub fn Frontier.wake_near(edit self, tile: Tile) {
  bounds = Bounds.around(tile)
  for k in reverse 0..@forks.size {
    if @forks[k].bounds.touches(bounds) { @waiting.push_back(@forks.swap_remove(k).edge) }
  }
}

// Some of those that are waiting may have been covered since.
pub fn Frontier.edges(self) -> List<Edge> {
  @forks.map(fork => fork.edge) + @waiting.map(edge => edge)
}
