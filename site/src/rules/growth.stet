// A floor that grows. It lays the tiles that are forced, and leaves the rest to a person.
import ./floor { Floor, is_dead, is_fit_on, is_forced }
import ./frontier { Frontier }
import ./holes { DeadEdge, Holes }
import ./lattice { Edge }
import ./patch { TileId, is_local_fit }
import ./tile { Tile }

part proofs/growth

// How a tile came to be laid. Choices are numbered from 1.
pub type Origin = seed | chosen(number: Int) | forced(edge: Edge)

// `origins` has an entry for each tile, and `decisions` lists the tiles that were chosen.
pub type Growth {
  pub readonly floor: Floor,
  pub readonly origins: List<Origin> = [],
  pub readonly decisions: List<TileId> = [],
  pub readonly holes: Holes,
  frontier: Frontier,
}
  claim origins_are_true(@floor.patch.tiles, @origins)
  claim decisions_are_true(@origins, @decisions)
  claim holes_are_true(@floor.patch.tiles, @holes.edges)

// The seed comes first, and a tile that's said to be forced was, by the tiles before it.
pub spec fn origins_are_true(tiles: [Tile], origins: [Origin]) -> Bool {
  origins.size == tiles.size and every id, origin in origins {
    match origin {
      :seed => id == 0 or origins[id - 1] == :seed
      :chosen(_) => true
      :forced(edge) => is_forced(tiles[..id], edge, tiles[id])
    }
  }
}

// The decisions are just the chosen tiles, in the order that they were laid and numbered.
pub spec fn decisions_are_true(origins: [Origin], decisions: [TileId]) -> Bool {
  (every k, id in decisions {
    id < origins.size
      and origins[id] == :chosen(k + 1)
      and every earlier in 0..k { decisions[earlier] < id }
  })
    and every id, origin in origins {
      if origin is :chosen(number) {
        1 <= number <= decisions.size and decisions[number - 1] == id
      }
    }
}

// Each gilded edge was dead when it's said to have been found, and still is.
pub spec fn holes_are_true(tiles: [Tile], edges: [DeadEdge]) -> Bool {
  every dead in edges {
    0 <= dead.tile_count <= tiles.size
      and is_dead(tiles[..dead.tile_count], dead.edge)
      and is_dead(tiles, dead.edge)
  }
}

pub fn Growth.new(seed: [Tile]) -> Growth {
  claim result.tiles() == seed and result.holes.edges.is_empty()
  claim every origin in result.origins { origin == :seed }

  var floor = Floor(), frontier = Frontier()
  for at, tile in seed {
    invariant floor.patch.tiles == seed[..at]

    if not lay(edit floor, edit frontier, tile) { panic("a seed's tiles have to fit together") }
  }

  Growth { floor, origins: List.filled(seed.size, :seed), holes: Holes(), frontier }
}

pub fn Growth.tiles(self) -> [Tile] { @floor.patch.tiles }

// How many edges have yet to be looked at. Growth has paused when there are none.
pub fn Growth.backlog(self) -> Int { @frontier.waiting_count() }

// Looks at one edge, and lays its tile if that's forced. Nothing else lays a tile unasked.
pub fn Growth.step(edit self) {
  spec tiles = old @tiles()
  spec queue = old @frontier.waiting.items()

  claim if queue.is_empty() {
    @tiles() == tiles
      and @origins == old @origins
      and @holes.edges == old @holes.edges
      and @backlog() == 0
  }

  claim @decisions == old @decisions

  // If the edge that has waited longest forces a tile that's in stock, that tile is laid.
  claim if queue.size > 0 {
    every tile: Tile {
      if is_forced(tiles, queue[0], tile) and old @floor.stock.left(tile.shape) > 0 {
        @tiles() == tiles + [tile]
      }
    }
  }

  // No other is, and a step that lays nothing shortens the queue. So growth always comes to a
  // pause.
  claim if queue.size > 0 {
    if @tiles().size > tiles.size {
      tile = @tiles()[tiles.size]
      @tiles() == tiles + [tile]
        and is_forced(tiles, queue[0], tile)
        and @origins == old @origins + [:forced(queue[0])]
    } else {
      @tiles() == tiles and @origins == old @origins and @backlog() == queue.size - 1
    }
  }

  // That edge is gilded just if it's dead.
  claim if queue.size > 0 {
    @holes.edges
      == if is_dead(tiles, queue[0]) {
        old @holes.edges + [DeadEdge { edge: queue[0], tile_count: tiles.size }]
      } else {
        old @holes.edges
      }
  }

  edge = @frontier.next() else return
  if not @floor.patch.is_open(edge) { return }
  fits = @floor.fits_on(edge)
  match fits {
    [] => @holes.add(DeadEdge { edge, tile_count: @tiles().size })
    // If its shape has run out, the edge stays bare.
    [only] => if lay(edit @floor, edit @frontier, only) {
      proof laying_keeps_records_true(old self, only, :forced(edge))
      @origins.push(:forced(edge))
    } else {
      @frontier.set_aside(edge, fits)
    }
    else => @frontier.set_aside(edge, fits)
  }
}

// The tiles that fit on some open edge, for as long as the stock lasts.
pub fn Growth.choices(self) -> List<Tile> {
  if @floor.stock.is_spent() { return [] }
  var found = Set<Tile>()
  for edge in @frontier.edges() { found.extend(@floor.fits_on(edge)) }
  found.into_list()
}

// Lays a tile that a person has picked. Returns false if the floor refuses it.
pub fn Growth.choose(edit self, tile: Tile) -> Bool {
  claim result == (is_local_fit(old @tiles(), tile) and old @floor.stock.left(tile.shape) > 0)
  claim if result {
    @tiles() == old @tiles() + [tile]
      and @origins == old @origins + [:chosen(@decisions.size)]
      and @decisions == old @decisions + [TileId(old @tiles().size)]
      and identical(@holes, old @holes)
  } else {
    identical(self, old self)
  }

  id = TileId(@tiles().size)
  if not lay(edit @floor, edit @frontier, tile) { return false }
  proof laying_keeps_records_true(old self, tile, :chosen(@decisions.size + 1))
  @origins.push(:chosen(@decisions.size + 1))
  @decisions.push(id)
  true
}

// Lifts the newest tiles until only `count` are left. Every open edge then waits to be looked at
// again, except those that were already dead on the smaller floor.
pub fn Growth.rewind_to(edit self, count: Size) {
  spec kept = min(count, old @tiles().size)

  claim @tiles() == (old @tiles())[..kept] and @origins == (old @origins)[..kept]
  claim @decisions == (old @decisions).filter(id => id < count)
  claim @holes.edges.is_prefix_of(old @holes.edges)
  claim every k, dead in old @holes.edges { (k < @holes.edges.size) == (dead.tile_count <= count) }

  var edges = Set.of(@frontier.edges() + @holes.forget_after(count))
  while @floor.patch.tiles.size > count and @floor.lift() is some(tile) {
    invariant @floor.patch.tiles.is_prefix_of(old @tiles()) and @floor.patch.tiles.size >= kept

    for side in 0..4 { edges.add(tile.side(side)) }
  }

  @origins.truncate(count)
  @decisions.retain(id => id < count)
  proof rewinding_keeps_origins_true(old @tiles(), old @origins, kept)
  proof rewinding_keeps_decisions_true(old @origins, old @decisions, count)
  proof rewinding_keeps_holes_true(old @tiles(), @holes.edges, kept)
  @frontier = Frontier()
  for edge in edges {
    if @floor.patch.is_open(edge) { @frontier.add(edge) }
  }
}

fn lay(edit floor: Floor, edit frontier: Frontier, tile: Tile) -> Bool {
  claim result
    == (is_local_fit(old floor.patch.tiles, tile) and old floor.stock.left(tile.shape) > 0)
  claim if result {
    floor.patch.tiles == old floor.patch.tiles + [tile]
  } else {
    identical(floor, old floor) and identical(frontier, old frontier)
  }

  if not floor.lay(tile) { return false }
  frontier.wake_near(tile)
  for edge in floor.patch.open_edges_of(tile) { frontier.add(edge) }
  true
}
