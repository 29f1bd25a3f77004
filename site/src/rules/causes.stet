// Why an edge was left with one tile, or with none.
import ./floor { Floor, candidates }
import ./lattice { Edge }
import ./patch { Patch, TileId, Tip, can_join, is_faced }
import ./rosette { Wedge, wedge_of }
import ./tile { Tile }

// A few of the first `tile_count` tiles, which by themselves rule out all that those ruled out on
// this edge. The first is the tile that the edge belongs to.
pub fn causes_at(floor: Floor, edge: Edge, tile_count: Int) -> List<TileId> {
  proved require 0 <= tile_count <= floor.patch.tiles.size
  proved require is_faced(floor.patch.tiles[..tile_count], edge)
  claim every id in result { id < tile_count }
  claim result.size > 0 and floor.patch.tiles[result[0]].faces(edge)

  patch = floor.patch
  var causes: List<TileId> = [patch.owner_of(edge.reversed()) else panic("the edge is no tile's")]
  for tile in candidates(edge) {
    invariant every id in causes { id < tile_count }
    invariant causes.size > 0 and patch.tiles[causes[0]].faces(edge)

    if not is_ruled_out_by(patch, tile, causes) {
      causes.extend(objectors(patch, tile, tile_count).filter(id => not causes.has(id)))
    }
  }

  causes
}

fn is_ruled_out_by(patch: Patch, tile: Tile, causes: [TileId]) -> Bool {
  for corner in 0..4 {
    tips = patch.tips_at(tile.corners[corner]).filter(tip => causes.has(tip.owner))
    if not can_join(wedge_of(tile, corner), tips) { return true }
  }

  false
}

// This is empty if the tile fitted.
fn objectors(patch: Patch, tile: Tile, tile_count: Int) -> List<TileId> {
  claim every id in result { id < tile_count }

  for corner in 0..4 {
    wedge = wedge_of(tile, corner)
    tips = patch.tips_at(tile.corners[corner]).filter(tip => tip.owner < tile_count)
    if not can_join(wedge, tips) { return pared_down(tips, wedge).map(tip => tip.owner) }
  }

  obstacles = patch.near(tile).filter(id => id < tile_count and tile.clashes_with(patch.tiles[id]))
  if obstacles.min() is some(oldest) { [oldest] } else { [] }
}

// Drops each tip that isn't needed to keep the wedge out, beginning with the newest.
fn pared_down(tips: [Tip], wedge: Wedge) -> List<Tip> {
  claim every tip in result { tips.has(tip) }

  var needed: List<Tip> = copy tips
  for tip in reverse tips {
    others = needed.filter(other => other != tip)
    if not can_join(wedge, others) { needed = others }
  }

  needed
}
