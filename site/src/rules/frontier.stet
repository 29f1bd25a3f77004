// The open edges of a floor. An edge that takes two tiles is set aside until a tile lands close
// enough to rule one out, so growth only does work where something has changed.
import ./lattice { Edge }
import ./tile { Span, Tile }

// A box around some tiles, with its sides along axes 0 and 2.
data Bounds { rows: Span, columns: Span }

fn Bounds.around(tile: Tile) -> Bounds { Bounds { rows: tile.span(0), columns: tile.span(2) } }

fn Bounds.include(edit self, tile: Tile) {
  @rows = joined(@rows, tile.span(0))
  @columns = joined(@columns, tile.span(2))
}

spec fn Bounds.holds(self, tile: Tile) -> Bool {
  @rows.low <= tile.span(0).low
    and tile.span(0).high <= @rows.high
    and @columns.low <= tile.span(2).low
    and tile.span(2).high <= @columns.high
}

fn Bounds.touches(self, other: Bounds) -> Bool {
  touch(@rows, other.rows) and touch(@columns, other.columns)
}

fn joined(a: Span, b: Span) -> Span { Span { low: min(a.low, b.low), high: max(a.high, b.high) } }

fn touch(a: Span, b: Span) -> Bool { a.low <= b.high and b.low <= a.high }

// An edge that takes more than one tile, and the box around those.
pub type Fork { pub readonly edge: Edge, bounds: Bounds }

pub spec fn Fork.watches(self, tile: Tile) -> Bool { @bounds.holds(tile) }

// What it takes to undo a change. A fork that's woken goes to the back of the queue.
type Change = added | took(Edge) | set_aside | woke(position: Int, bounds: Bounds)

pub spec data Arrangement { waiting: List<Edge> = [], forks: List<Fork> = [] }

spec fn leads_back(change: Change, after: Arrangement, before: Arrangement) -> Bool {
  (waiting, forks) = (after.waiting, after.forks)
  match change {
    :added =>
      waiting.size > 0 and before.waiting == waiting[..waiting.size - 1] and before.forks == forks
    :took(edge) => before.waiting == [edge] + waiting and before.forks == forks
    :set_aside =>
      forks.size > 0 and before.waiting == waiting and before.forks == forks[..forks.size - 1]
    :woke(position, bounds) => waiting.size > 0
      and before.waiting == waiting[..waiting.size - 1]
      and before.forks.size == forks.size + 1
      and 0 <= position <= forks.size
      and before.forks[position] == Fork { edge: waiting[waiting.size - 1], bounds }
      and every k, fork in forks {
        fork == before.forks[if k == position { forks.size } else { k }]
      }
  }
}

// The order of the edges decides how a floor grows, so the `journal` can undo each change exactly.
// `history` has each arrangement that there has been, up to the present one.
pub type Frontier {
  pub readonly waiting: Deque<Edge>,
  pub readonly forks: List<Fork>,
  journal: List<Change> = [],
  pub readonly history: ProofOnly<List<Arrangement>> = proof_only([Arrangement {}]),
}
  claim @history.size == @journal.size + 1
  claim @history[@journal.size] == arranged(@waiting, @forks)
  claim every k, change in @journal { leads_back(change, @history[k + 1], @history[k]) }
  claim every method except [go_back_to, undo] { (old @history).is_prefix_of(@history) }

pub spec fn arranged(waiting: Deque<Edge>, forks: [Fork]) -> Arrangement {
  Arrangement { waiting: waiting.items(), forks }
}

pub spec fn Frontier.has(self, edge: Edge) -> Bool {
  @waiting.items().has(edge) or any fork in @forks { fork.edge == edge }
}

pub fn Frontier.new() -> Frontier { Frontier { waiting: Deque(), forks: [] } }

pub fn Frontier.waiting_count(self) -> Int { @waiting.size }

// The edge that has waited longest to be looked at. That order makes growth spread as a wave.
pub fn Frontier.next(edit self) -> Edge? {
  claim if result is some(edge) {
    old @waiting.items() == [edge] + @waiting.items()
  } else {
    @waiting.is_empty() and identical(self, old self)
  }

  claim every edge: Edge { (old self).has(edge) == (@has(edge) or edge == result) }
  claim @forks == old @forks

  edge = try @waiting.pop_front()
  @journal.push(:took(edge))
  @history = proof_only(@history + [arranged(@waiting, @forks)])
  edge
}

pub fn Frontier.add_all(edit self, edges: [Edge]) {
  claim @waiting.items() == old @waiting.items() + edges and @forks == old @forks

  for edge in edges { @add(edge) }
}

fn Frontier.add(edit self, edge: Edge) {
  claim @waiting.items() == old @waiting.items() + [edge] and @forks == old @forks

  @waiting.push_back(edge)
  @journal.push(:added)
  @history = proof_only(@history + [arranged(@waiting, @forks)])
}

pub fn Frontier.set_aside(edit self, edge: Edge, fits: [Tile]) {
  claim every other: Edge { @has(other) == ((old self).has(other) or other == edge) }
  claim every fork in @forks {
    old @forks.has(fork) or (fork.edge == edge and every tile in fits { fork.watches(tile) })
  }

  claim identical(@waiting, old @waiting)

  var bounds = Bounds.around(fits[0])
  for k in 1..fits.size {
    invariant every done in 0..k { bounds.holds(fits[done]) }

    bounds.include(fits[k])
  }

  @forks.push(Fork { edge, bounds })
  @journal.push(:set_aside)
  @history = proof_only(@history + [arranged(@waiting, @forks)])
}

// Has each fork that this tile may have settled looked at again.
pub fn Frontier.wake_near(edit self, tile: Tile) {
  claim every edge: Edge { @has(edge) == (old self).has(edge) }
  claim every fork in @forks {
    old @forks.has(fork) and every fit: Tile { not (fork.watches(fit) and fit.touches(tile)) }
  }

  bounds = Bounds.around(tile)
  for k in reverse 0..@forks.size {
    invariant every at, fork in @forks {
      old @forks.has(fork) and (at < k or not fork.bounds.touches(bounds))
    }

    if @forks[k].bounds.touches(bounds) { @wake(k) }
  }
}

fn Frontier.wake(edit self, position: Int) {
  fork = @forks.swap_remove(position)
  @waiting.push_back(fork.edge)
  @journal.push(:woke(position, fork.bounds))
  @history = proof_only(@history + [arranged(@waiting, @forks)])
}

// A point in the frontier's history, to go back to.
pub fn Frontier.mark(self) -> Size { @journal.size }

pub fn Frontier.go_back_to(edit self, mark: Size) {
  proved require mark <= @mark()
  claim @history == (old @history)[..mark + 1]

  while @journal.size > mark { @undo() }
}

fn Frontier.undo(edit self) {
  claim @history == (old @history)[..old @journal.size]

  match @journal.pop() else panic("there's nothing to undo") {
    :added => @waiting.pop_back()
    :took(edge) => @waiting.push_front(edge)
    :set_aside => @forks.pop()
    :woke(position, bounds) => {
      edge = @waiting.pop_back() else panic("the woken edge has gone")
      @forks.push(Fork { edge, bounds })
      @forks.swap(position, @forks.size - 1)
    }
  }

  @history = proof_only(@history[..@history.size - 1])
}

// Some of those that are waiting may have been covered since.
pub fn Frontier.edges(self) -> List<Edge> {
  claim every edge: Edge { result.has(edge) == @has(edge) }

  @forks.map(fork => fork.edge) + @waiting.map(edge => edge)
}
