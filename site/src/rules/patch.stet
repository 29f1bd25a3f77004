// A list of tiles, filed by where they are, so that it's quick to tell whether another one fits.
import ./index { Index }
import ./lattice { Axis, Edge, Point, high_rise }
import ./rosette { Rosette, Wedge, rosettes, wedge_of }
import ./tile { Corner, Tile }

part proofs/patch

// What it means for a tile to fit: it clashes with none of the others, and at each of its corners,
// it and all that meet it there are part of one rosette.
pub spec fn is_local_fit(tiles: [Tile], tile: Tile) -> Bool {
  (every other in tiles { not tile.clashes_with(other) })
    and every corner in 0..4 { keeps_corner_rules(tiles, tile, corner) }
}

pub spec fn keeps_corner_rules(tiles: [Tile], tile: Tile, corner: Corner) -> Bool {
  any rosette in rosettes {
    rosette.has(wedge_of(tile, corner)) and has_all_at(rosette, tiles, tile.corners[corner])
  }
}

pub spec fn has_all_at(rosette: Rosette, tiles: [Tile], point: Point) -> Bool {
  every tile in tiles {
    every corner in 0..4 {
      tile.corners[corner] != point or rosette.has(wedge_of(tile, corner))
    }
  }
}

pub spec fn is_covered(tiles: [Tile], edge: Edge) -> Bool {
  any tile in tiles { tile.has_side(edge) }
}

pub spec fn is_faced(tiles: [Tile], edge: Edge) -> Bool {
  any tile in tiles { tile.faces(edge) }
}

// There's a tile on the left of this edge, and none on its right.
pub spec fn is_open_edge(tiles: [Tile], edge: Edge) -> Bool {
  is_faced(tiles, edge) and not is_covered(tiles, edge)
}

// A tile's place in the order of laying.
pub type TileId = u32

// A corner of a tile that's been laid.
pub data Tip { owner: TileId, wedge: Wedge }

// A square of a coarse grid. No tile is wider than one, so tiles can touch only if their cells
// are neighbors.
data Cell { row: i32, column: i32 }
const cell_size = 2 * high_rise

fn cell_of(tile: Tile) -> Cell { Cell { row: band(tile, 0), column: band(tile, 2) } }

fn band(tile: Tile, axis: Axis) -> i32 { i32(tile.span(axis).low.floor_div(cell_size)) }

spec fn is_tip_of(tile: Tile, point: Point, wedge: Wedge) -> Bool {
  tile.corners[wedge.corner] == point and wedge_of(tile, wedge.corner) == wedge
}

pub type Patch {
  pub readonly tiles: List<Tile>,
  tips: Index<Point, Tip>,
  cells: Index<Cell, TileId>,
}
  claim @tiles.size <= TileId.max_value() + 1
  // Both indexes list exactly the tiles that are there.
  claim every point: Point {
    every tip: Tip {
      @tips.at(point).has(tip)
        == (tip.owner < @tiles.size and is_tip_of(@tiles[tip.owner], point, tip.wedge))
    }
  }
  claim every cell: Cell {
    every id: TileId {
      @cells.at(cell).has(id) == (id < @tiles.size and cell_of(@tiles[id]) == cell)
    }
  }

pub fn Patch.new() -> Patch {
  claim result.tiles.is_empty()

  Patch { tiles: [], tips: Index.new(), cells: Index.new() }
}

pub fn Patch.push(edit self, tile: Tile) {
  claim @tiles == old @tiles + [tile]

  owner = TileId(@tiles.size)
  for corner in 0..4 {
    @tips.add(tile.corners[corner], Tip { owner, wedge: wedge_of(tile, corner) })
  }

  @cells.add(cell_of(tile), owner)
  @tiles.push(tile)
}

pub fn Patch.pop(edit self) -> Tile? {
  claim if result is some(tile) {
    old @tiles == @tiles + [tile]
  } else {
    @tiles.is_empty() and (old @tiles).is_empty()
  }

  tile = try @tiles.pop()
  owner = TileId(@tiles.size)
  for corner in 0..4 {
    @tips.remove(tile.corners[corner], Tip { owner, wedge: wedge_of(tile, corner) })
  }

  @cells.remove(cell_of(tile), owner)
  tile
}

pub fn Patch.tips_at(self, point: Point) -> [Tip] { @tips.at(point) }

// The tile that has this edge as a side.
pub fn Patch.owner_of(self, edge: Edge) -> TileId? {
  claim (result is not none) == is_covered(@tiles, edge)
  claim if result is some(id) { id < @tiles.size and @tiles[id].has_side(edge) }

  proof each_corner_has_a_tip(self)
  @tips.at(edge.from).first_where(tip => tip.wedge.start == edge.direction)?.owner
}

pub fn Patch.is_open(self, edge: Edge) -> Bool {
  claim result == is_open_edge(@tiles, edge)

  @owner_of(edge) is none and @owner_of(edge.reversed()) is not none
}

// The sides that a tile has no neighbor on, as that neighbor would have them.
pub fn Patch.open_edges_of(self, tile: Tile) -> List<Edge> {
  claim every edge: Edge {
    result.has(edge) == (tile.faces(edge) and not is_covered(@tiles, edge))
  }

  List.filled_by(4, side => tile.side(side).reversed()).filter(edge => @owner_of(edge) is none)
}

pub fn Patch.fits(self, tile: Tile) -> Bool {
  claim result == is_local_fit(@tiles, tile)

  for corner in 0..4 {
    if not @allows_corner(tile, corner) { return false }
  }

  @obstacle_to(tile) is none
}

fn Patch.allows_corner(self, tile: Tile, corner: Corner) -> Bool {
  claim result == keeps_corner_rules(@tiles, tile, corner)

  point = tile.corners[corner]
  prove every rosette in rosettes {
    has_all_at(rosette, @tiles, point) == @tips.at(point).all(tip => rosette.has(tip.wedge))
  } by {
    tips_stand_for_tiles(self, rosette, point)
  }

  can_join(wedge_of(tile, corner), @tips.at(point))
}

// Whether some rosette has this wedge and all of these tips.
pub fn can_join(wedge: Wedge, tips: [Tip]) -> Bool {
  rosettes.any(rosette => rosette.has(wedge) and tips.all(tip => rosette.has(tip.wedge)))
}

// One of the tiles that this one would clash with.
pub fn Patch.obstacle_to(self, tile: Tile) -> TileId? {
  claim (result is none) == every other in @tiles { not tile.clashes_with(other) }

  home = cell_of(tile)
  prove every other in @tiles {
    if tile.clashes_with(other) { are_neighbors(home, cell_of(other)) }
  } by {
    only_neighbors_clash(tile, other)
  }

  for row in home.row - 1..home.row + 2 {
    invariant every other in @tiles { cell_of(other).row >= row or not tile.clashes_with(other) }

    for column in home.column - 1..home.column + 2 {
      invariant every other in @tiles {
        cell_of(other).row != row or cell_of(other).column >= column or not tile.clashes_with(other)
      }

      if @obstacle_in(Cell { row, column }, tile) is some(id) { return id }
    }
  }

  none
}

fn Patch.obstacle_in(self, cell: Cell, tile: Tile) -> TileId? {
  claim (result is none)
    == every other in @tiles { cell_of(other) != cell or not tile.clashes_with(other) }

  prove every id, other in @tiles { @cells.at(cell_of(other)).has(TileId(id)) }
  for id in @cells.at(cell) {
    if tile.clashes_with(@tiles[id]) { return id }
  }

  none
}

// The tiles around this one, including all that touch it.
pub fn Patch.near(self, tile: Tile) -> List<TileId> {
  home = cell_of(tile)
  var ids = List<TileId>()
  for row in home.row - 1..home.row + 2 {
    for column in home.column - 1..home.column + 2 { ids.extend(@cells.at(Cell { row, column })) }
  }

  ids
}
