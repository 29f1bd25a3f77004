part of growth

proof fn laying_keeps_records_true(growth: Growth, tile: Tile, origin: Origin) {
  require is_local_fit(growth.tiles(), tile)
  require origin is :chosen(_)
    or (origin is :forced(edge) and is_forced(growth.tiles(), edge, tile))
  claim origins_are_true(growth.tiles() + [tile], growth.origins + [origin])
  claim holes_are_true(growth.tiles() + [tile], growth.holes.edges)

  tiles = growth.tiles()
  prove every count in 0..=tiles.size { (tiles + [tile])[..count] == tiles[..count] }
  prove every other: Tile {
    if is_local_fit(tiles + [tile], other) { is_local_fit(tiles, other) }
  } by {
    a_fit_fitted_earlier(tiles + [tile], tiles.size, other)
  }
}

proof fn a_fit_fitted_earlier(tiles: [Tile], count: Int, tile: Tile) {
  require 0 <= count <= tiles.size
  claim if is_local_fit(tiles, tile) { is_local_fit(tiles[..count], tile) }
}

proof fn rewinding_keeps_origins_true(tiles: [Tile], origins: [Origin], count: Int) {
  require origins_are_true(tiles, origins) and 0 <= count <= tiles.size
  claim origins_are_true(tiles[..count], origins[..count])

  prove every id in 0..count { tiles[..count][..id] == tiles[..id] }
}

proof fn rewinding_keeps_decisions_true(origins: [Origin], decisions: [TileId], count: Size) {
  require decisions_are_true(origins, decisions)
  claim decisions_are_true(origins[..min(count, origins.size)], decisions.filter(id => id < count))

  the_earliest_come_first(decisions, count)
}

proof fn the_earliest_come_first(ids: [TileId], count: Size) {
  spec kept = ids.filter(id => id < count)

  require every k, id in ids {
    every earlier in 0..k { ids[earlier] < id }
  }

  claim kept.is_prefix_of(ids)
  claim every k, id in ids { (k < kept.size) == (id < count) }

  if ids.size > 0 { the_earliest_come_first(ids[..ids.size - 1], count) }
}

proof fn rewinding_keeps_holes_true(tiles: [Tile], edges: [DeadEdge], count: Int) {
  require holes_are_true(tiles, edges) and 0 <= count <= tiles.size
  require every dead in edges { dead.tile_count <= count }
  claim holes_are_true(tiles[..count], edges)

  prove every dead in edges {
    tiles[..count][..dead.tile_count] == tiles[..dead.tile_count]
  }

  prove every dead in edges {
    every tile: Tile { not is_fit_on(tiles[..count], dead.edge, tile) }
  } by {
    a_fit_fitted_earlier(tiles[..count], dead.tile_count, tile)
  }
}
