// A floor that grows. It lays the tiles that are forced, and leaves the rest to a person.
import ./floor { Floor, is_sole_fit }
import ./frontier { Frontier }
import ./holes { DeadEdge, Holes }
import ./lattice { Edge }
import ./patch { TileId, is_local_fit }
import ./tile { Tile }

// How a tile came to be laid. Choices are numbered from 1.
pub type Origin = seed | chosen(number: Int) | forced(edge: Edge)

// `origins` has an entry for each tile, and `decisions` lists the tiles that were chosen.
pub type Growth {
  pub readonly floor: Floor,
  pub readonly origins: List<Origin> = [],
  pub readonly decisions: List<TileId> = [],
  pub readonly holes: Holes,
  frontier: Frontier,
}

pub fn Growth.new(seed: [Tile]) -> Growth {
  var growth = Growth { floor: Floor(), holes: Holes(), frontier: Frontier() }
  for tile in seed {
    if not growth.lay(tile, :seed) { panic("a seed's tiles have to fit together") }
  }

  growth
}

pub fn Growth.tiles(self) -> [Tile] { @floor.patch.tiles }

// How many edges have yet to be looked at. Growth has paused when there are none.
pub fn Growth.backlog(self) -> Int { @frontier.waiting_count() }

// Looks at one edge, and lays its tile if that's forced. Nothing else lays a tile unasked.
pub fn Growth.step(edit self) {
  claim @tiles() == old @tiles() or any edge: Edge {
    any tile: Tile {
      @tiles() == old @tiles() + [tile] and is_sole_fit(old @tiles(), edge, tile)
    }
  }

  // An edge is never gilded while any tile would fit on it.
  claim every dead in @holes.edges {
    old @holes.edges.has(dead) or every tile: Tile {
      not (tile.has_side(dead.edge) and is_local_fit(@tiles(), tile))
    }
  }

  edge = @frontier.next() else return
  if not @floor.patch.is_open(edge) { return }
  fits = @floor.fits_on(edge)
  match fits {
    [] => @holes.add(DeadEdge { edge, tile_count: @tiles().size })
    // If its shape has run out, the edge stays bare.
    [only] => if not @lay(only, :forced(edge)) { @frontier.set_aside(edge, fits) }
    else => @frontier.set_aside(edge, fits)
  }
}

// The tiles that fit on some open edge, for as long as the stock lasts.
pub fn Growth.choices(self) -> List<Tile> {
  if @floor.stock.is_spent() { return [] }
  var found = Set<Tile>()
  for edge in @frontier.edges() { found.extend(@floor.fits_on(edge)) }
  found.into_list()
}

// Lays a tile that a person has picked. Returns false if the floor refuses it.
pub fn Growth.choose(edit self, tile: Tile) -> Bool {
  id = TileId(@tiles().size)
  if not @lay(tile, :chosen(@decisions.size + 1)) { return false }
  @decisions.push(id)
  true
}

// Lifts the newest tiles until only `count` are left. Every open edge then waits to be looked at
// again, except those that were already dead on the smaller floor.
pub fn Growth.rewind_to(edit self, count: Size) {
  var edges = Set.of(@frontier.edges() + @holes.forget_after(count))
  while @tiles().size > count and @floor.lift() is some(tile) {
    for side in 0..4 { edges.add(tile.side(side)) }
  }

  @origins.truncate(count)
  @decisions.retain(id => id < count)
  @frontier = Frontier()
  for edge in edges {
    if @floor.patch.is_open(edge) { @frontier.add(edge) }
  }
}

fn Growth.lay(edit self, tile: Tile, origin: Origin) -> Bool {
  claim @tiles() == if result { old @tiles() + [tile] } else { old @tiles() }

  if not @floor.lay(tile) { return false }
  @origins.push(origin)
  @frontier.wake_near(tile)
  for edge in @floor.patch.open_edges_of(tile) { @frontier.add(edge) }
  true
}
