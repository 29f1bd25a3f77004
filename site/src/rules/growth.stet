// A floor that grows. It lays the tiles that are forced, and leaves the rest to a person.
import ./floor { Floor, has_no_repeats, is_dead, is_fit_on, is_forced }
import ./frontier { Arrangement, Fork, Frontier, arranged }
import ./holes { DeadEdge, Holes, is_gilded }
import ./lattice { Edge }
import ./patch { TileId, is_covered, is_faced, is_local_fit, is_open_edge }
import ./tile { Tile }

part proofs/growth

// How a tile came to be laid. Choices are numbered from 1.
pub type Origin = seed | chosen(number: Int) | forced(edge: Edge)

// `origins` has an entry for each tile, and `decisions` lists the tiles that were chosen. `marks`
// says where the frontier stood just before each tile was laid, and `moments` has all that was
// so then.
pub type Growth {
  pub readonly floor: Floor,
  pub readonly origins: List<Origin> = [],
  pub readonly decisions: List<TileId> = [],
  pub readonly holes: Holes,
  frontier: Frontier,
  marks: List<Size>,
  moments: ProofOnly<List<Moment>>,
}
  claim origins_are_true(@floor.patch.tiles, @origins)
  claim decisions_are_true(@origins, @decisions)
  claim holes_are_true(@floor.patch.tiles, @holes.edges)
  // Nothing is overlooked, though growth only looks near what has changed.
  claim tracks_open_edges(@floor.patch.tiles, @frontier, @holes.edges)
  claim every fork in @frontier.forks { is_unsettled(@floor, fork) }
  claim moments_are_true(@moments, @marks, @floor.patch.tiles, @frontier.history, @holes.edges)

// The seed comes first, and a tile that's said to be forced was, by the tiles before it.
pub spec fn origins_are_true(tiles: [Tile], origins: [Origin]) -> Bool {
  origins.size == tiles.size and every id, origin in origins {
    match origin {
      :seed => id == 0 or origins[id - 1] == :seed
      :chosen(_) => true
      :forced(edge) => is_forced(tiles[..id], edge, tiles[id])
    }
  }
}

// The decisions are just the chosen tiles, in the order that they were laid and numbered.
pub spec fn decisions_are_true(origins: [Origin], decisions: [TileId]) -> Bool {
  (every k, id in decisions {
    id < origins.size
      and origins[id] == :chosen(k + 1)
      and every earlier in 0..k { decisions[earlier] < id }
  })
    and every id, origin in origins {
      if origin is :chosen(number) {
        1 <= number <= decisions.size and decisions[number - 1] == id
      }
    }
}

// Each gilded edge was dead when it's said to have been found, and still is.
pub spec fn holes_are_true(tiles: [Tile], edges: [DeadEdge]) -> Bool {
  every dead in edges {
    0 <= dead.tile_count <= tiles.size
      and is_dead(tiles[..dead.tile_count], dead.edge)
      and is_dead(tiles, dead.edge)
  }
}

// If a tile has been laid since it was `before`, that moment is remembered.
spec fn Growth.remembers(self, before: Growth) -> Bool {
  @moments
    == if @tiles().size > before.tiles().size {
      before.moments + [before.moment()]
    } else {
      before.moments
    }
}

spec fn Growth.moment(self) -> Moment {
  Moment { floor: @floor, frontier: @frontier, dead_edges: @holes.edges }
}

// It has the same tiles, stock and holes, and the same edges in the same order.
spec fn Growth.is_as_at(self, moment: Moment) -> Bool {
  @tiles() == moment.floor.patch.tiles
    and @floor.stock == moment.floor.stock
    and @holes.edges == moment.dead_edges
    and arranged(@frontier.waiting, @frontier.forks)
      == arranged(moment.frontier.waiting, moment.frontier.forks)
}

// At a pause, no tile that's in stock is forced, and the gilded edges are just the dead ones.
pub proof fn a_pause_overlooks_nothing(growth: Growth, edge: Edge, tile: Tile) {
  require growth.backlog() == 0
  claim if is_forced(growth.tiles(), edge, tile) { growth.floor.stock.left(tile.shape) == 0 }
  claim is_gilded(growth.holes.edges, edge) == is_dead(growth.tiles(), edge)

  if growth.frontier.forks.first_where(found => found.edge == edge) is some(fork) {
    unfold is_unsettled(growth.floor, fork)
  }
}

pub fn Growth.new(seed: [Tile]) -> Growth {
  claim result.tiles() == seed and result.decisions.is_empty() and result.holes.edges.is_empty()
  claim every origin in result.origins { origin == :seed }

  var floor = Floor(), frontier = Frontier(), marks = List<Size>()
  var moments: ProofOnly<List<Moment>> = proof_only([])
  for at, tile in seed {
    invariant floor.patch.tiles == seed[..at]
    invariant tracks_open_edges(floor.patch.tiles, frontier, [])
    invariant moments_are_true(moments, marks, floor.patch.tiles, frontier.history, [])

    marks.push(frontier.mark())
    spec moment = Moment { floor, frontier, dead_edges: [] }
    if not lay(edit floor, edit frontier, tile) { panic("a seed's tiles have to fit together") }
    proof laying_adds_a_moment(moments, marks[..at], moment, tile, frontier.history)
    moments = proof_only(moments + [moment])
  }

  Growth { floor, origins: List.filled(seed.size, :seed), holes: Holes(), frontier, marks, moments }
}

pub fn Growth.tiles(self) -> [Tile] { @floor.patch.tiles }

// How many edges have yet to be looked at. Growth has paused when there are none.
pub fn Growth.backlog(self) -> Int { @frontier.waiting_count() }

// Looks at one edge, and lays its tile if that's forced. Nothing else lays a tile unasked.
pub fn Growth.step(edit self) {
  spec tiles = old @tiles()
  spec queue = old @frontier.waiting.items()

  claim if queue.is_empty() { identical(self, old self) }
  claim @decisions == old @decisions and @remembers(old self)

  // If the edge that has waited longest forces a tile that's in stock, that tile is laid.
  claim if queue.size > 0 {
    every tile: Tile {
      if is_forced(tiles, queue[0], tile) and old @floor.stock.left(tile.shape) > 0 {
        @tiles() == tiles + [tile]
      }
    }
  }

  // No other is, and a step that lays nothing shortens the queue.
  claim if queue.size > 0 {
    if @tiles().size > tiles.size {
      tile = @tiles()[tiles.size]
      @tiles() == tiles + [tile]
        and is_forced(tiles, queue[0], tile)
        and @origins == old @origins + [:forced(queue[0])]
    } else {
      @tiles() == tiles and @origins == old @origins and @backlog() == queue.size - 1
    }
  }

  // That edge is gilded just if it's dead.
  claim if queue.size > 0 {
    @holes.edges
      == if is_dead(tiles, queue[0]) {
        old @holes.edges + [DeadEdge { edge: queue[0], tile_count: tiles.size }]
      } else {
        old @holes.edges
      }
  }

  mark = @frontier.mark()
  edge = @frontier.next() else return
  if not @floor.patch.is_open(edge) { return }
  fits = @floor.fits_on(edge)
  proof fits_unsettle(@floor, edge, fits)
  match fits {
    [] => @holes.add(DeadEdge { edge, tile_count: @floor.patch.tiles.size })
    // If its shape has run out, the edge stays bare.
    [only] => if lay(edit @floor, edit @frontier, only) {
      proof laying_keeps_records_true(old self, only, :forced(edge))
      proof laying_adds_a_moment(@moments, @marks, (old self).moment(), only, @frontier.history)
      @origins.push(:forced(edge))
      @marks.push(mark)
      @moments = proof_only(@moments + [(old self).moment()])
    } else {
      @frontier.set_aside(edge, fits)
    }
    else => @frontier.set_aside(edge, fits)
  }
}

// No edge is waiting, or the next step would lay a tile.
pub fn Growth.is_settled(self) -> Bool {
  spec queue = @frontier.waiting.items()

  claim result
    == (queue.is_empty() or any tile: Tile {
      is_forced(@tiles(), queue[0], tile) and @floor.stock.left(tile.shape) > 0
    })

  edge = @frontier.waiting.first() else return true
  @floor.patch.is_open(edge)
    and @floor.fits_on(edge) is [only]
    and @floor.stock.left(only.shape) > 0
}

// The tile fits on some open edge, and neither shape has run out.
pub spec fn is_choice(floor: Floor, tile: Tile) -> Bool {
  floor.stock.thick > 0
    and floor.stock.thin > 0
    and is_local_fit(floor.patch.tiles, tile)
    and any side in 0..4 { is_open_edge(floor.patch.tiles, tile.side(side)) }
}

pub fn Growth.choices(self) -> List<Tile> {
  claim every tile: Tile { result.has(tile) == is_choice(@floor, tile) }
  claim has_no_repeats(result)

  if @floor.stock.is_spent() { return [] }
  var found = Set<Tile>()
  edges = @frontier.edges()
  for at, edge in edges {
    invariant every tile: Tile {
      found.has(tile) == any done in 0..at { is_fit_on(@tiles(), edges[done], tile) }
    }

    found.extend(@floor.fits_on(edge))
  }

  prove every tile: Tile { found.has(tile) == is_choice(@floor, tile) } by {
    choices_are_on_the_frontier(self, edges, tile)
  }

  found.into_list()
}

// Lays a tile that a person has picked. Returns false if it isn't one of the choices.
pub fn Growth.choose(edit self, tile: Tile) -> Bool {
  claim result == is_choice(old @floor, tile)
  claim if result {
    @tiles() == old @tiles() + [tile]
      and @origins == old @origins + [:chosen(@decisions.size)]
      and @decisions == old @decisions + [TileId(old @tiles().size)]
      and identical(@holes, old @holes)
      and @remembers(old self)
  } else {
    identical(self, old self)
  }

  is_beside_the_floor = [0, 1, 2, 3].any(side => @floor.patch.is_open(tile.side(side)))
  if @floor.stock.is_spent() or not is_beside_the_floor { return false }
  (id, mark) = (TileId(@tiles().size), @frontier.mark())
  if not lay(edit @floor, edit @frontier, tile) { return false }
  proof laying_keeps_records_true(old self, tile, :chosen(@decisions.size + 1))
  proof laying_adds_a_moment(@moments, @marks, (old self).moment(), tile, @frontier.history)
  @origins.push(:chosen(@decisions.size + 1))
  @decisions.push(id)
  @marks.push(mark)
  @moments = proof_only(@moments + [(old self).moment()])
  true
}

// Lifts the newest tiles until only `count` are left. The floor is then just as it was before the
// next one was laid, down to the order of the edges that are waiting.
pub fn Growth.rewind_to(edit self, count: Size) {
  spec kept = min(count, old @tiles().size)

  claim @tiles() == (old @tiles())[..kept] and @origins == (old @origins)[..kept]
  claim @decisions.is_prefix_of(old @decisions)
  claim every k, id in old @decisions { (k < @decisions.size) == (id < count) }
  claim @holes.edges.is_prefix_of(old @holes.edges)
  claim every k, dead in old @holes.edges { (k < @holes.edges.size) == (dead.tile_count <= count) }

  // Taking back leaves no mark.
  claim @moments == (old @moments)[..kept]
  claim if kept < old @tiles().size { @is_as_at((old @moments)[kept]) }

  if count >= @tiles().size { return }
  while @floor.patch.tiles.size > count {
    invariant @floor.patch.tiles.is_prefix_of(old @tiles()) and @floor.patch.tiles.size >= kept

    _ = @floor.lift()
  }

  @holes.forget_after(count)
  @frontier.go_back_to(@marks[count])
  @marks.truncate(count)
  @moments = proof_only(@moments[..count])
  @origins.truncate(count)
  @decisions.retain(id => id < count)
  proof the_earliest_come_first(old @decisions, count)
  proof rewinding_keeps_origins_true(old @tiles(), old @origins, kept)
  proof rewinding_keeps_decisions_true(old @origins, old @decisions, count)
  proof rewinding_keeps_holes_true(old @tiles(), @holes.edges, kept)
  proof rewinding_finds_the_moment(old self, count, @floor, @frontier, @holes.edges)
}

fn lay(edit floor: Floor, edit frontier: Frontier, tile: Tile) -> Bool {
  proved require every fork in frontier.forks { is_unsettled(floor, fork) }
  claim result
    == (is_local_fit(old floor.patch.tiles, tile) and old floor.stock.left(tile.shape) > 0)
  claim if result {
    floor.patch.tiles == old floor.patch.tiles + [tile]
  } else {
    identical(floor, old floor) and identical(frontier, old frontier)
  }

  claim every edge: Edge {
    frontier.has(edge)
      == ((old frontier).has(edge)
        or (result and tile.faces(edge) and not is_covered(floor.patch.tiles, edge)))
  }

  claim every fork in frontier.forks { is_unsettled(floor, fork) }
  claim (old frontier.history).is_prefix_of(frontier.history)

  if not floor.lay(tile) { return false }
  frontier.wake_near(tile)
  prove every fork in frontier.forks { is_unsettled(floor, fork) } by {
    a_distant_tile_settles_nothing(old floor, floor, fork, tile)
  }

  frontier.add_all(floor.patch.open_edges_of(tile))
  true
}
