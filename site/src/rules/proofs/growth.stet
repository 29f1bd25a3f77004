part of growth

import ../floor {
  a_distant_tile_spoils_no_fit, a_fit_fitted_earlier, nothing_fits_on_a_covered_edge,
}

// The frontier has each open edge that isn't gilded, and no edge that's away from the floor.
spec fn tracks_open_edges(tiles: [Tile], frontier: Frontier, edges: [DeadEdge]) -> Bool {
  every edge: Edge {
    if frontier.has(edge) {
      is_faced(tiles, edge)
    } else {
      not is_open_edge(tiles, edge) or is_gilded(edges, edge)
    }
  }
}

// The fork watches two tiles that fit on its edge, or one whose shape has run out.
spec fn is_unsettled(floor: Floor, fork: Fork) -> Bool {
  opaque

  any first: Tile {
    any second: Tile { are_rivals(floor, fork, first, second) }
  }
}

spec fn are_rivals(floor: Floor, fork: Fork, first: Tile, second: Tile) -> Bool {
  fork.watches(first)
    and is_fit_on(floor.patch.tiles, fork.edge, first)
    and fork.watches(second)
    and is_fit_on(floor.patch.tiles, fork.edge, second)
    and (first != second or floor.stock.left(first.shape) == 0)
}

proof fn laying_keeps_records_true(growth: Growth, tile: Tile, origin: Origin) {
  require is_local_fit(growth.tiles(), tile)
  require origin is :chosen(_)
    or (origin is :forced(edge) and is_forced(growth.tiles(), edge, tile))
  claim origins_are_true(growth.tiles() + [tile], growth.origins + [origin])
  claim holes_are_true(growth.tiles() + [tile], growth.holes.edges)

  // Another tile can only rule out more, so a dead edge stays dead.
  tiles = growth.tiles()
  prove every other: Tile {
    if is_local_fit(tiles + [tile], other) { is_local_fit(tiles, other) }
  }
}

proof fn rewinding_keeps_origins_true(tiles: [Tile], origins: [Origin], count: Int) {
  require origins_are_true(tiles, origins) and 0 <= count <= tiles.size
  claim origins_are_true(tiles[..count], origins[..count])
}

proof fn rewinding_keeps_decisions_true(origins: [Origin], decisions: [TileId], count: Size) {
  require decisions_are_true(origins, decisions)
  claim decisions_are_true(origins[..min(count, origins.size)], decisions.filter(id => id < count))

  the_earliest_come_first(decisions, count)
}

pub proof fn the_earliest_come_first(ids: [TileId], count: Size) {
  spec kept = ids.filter(id => id < count)

  require every k, id in ids {
    every earlier in 0..k { ids[earlier] < id }
  }

  claim kept.is_prefix_of(ids)
  claim every k, id in ids { (k < kept.size) == (id < count) }

  if ids.size > 0 { the_earliest_come_first(ids[..ids.size - 1], count) }
}

proof fn rewinding_keeps_holes_true(tiles: [Tile], edges: [DeadEdge], count: Int) {
  require holes_are_true(tiles, edges) and 0 <= count <= tiles.size
  require every dead in edges { dead.tile_count <= count }
  claim holes_are_true(tiles[..count], edges)

  prove every dead in edges {
    every tile: Tile { not is_fit_on(tiles[..count], dead.edge, tile) }
  } by {
    a_fit_fitted_earlier(tiles[..count], dead.tile_count, tile)
  }
}

proof fn rivals_unsettle(floor: Floor, fork: Fork, first: Tile, second: Tile) {
  require are_rivals(floor, fork, first, second)
  claim is_unsettled(floor, fork)
}

proof fn fits_unsettle(floor: Floor, edge: Edge, fits: [Tile]) {
  spec is_left_bare = fits.size > 1 or (fits.size == 1 and floor.stock.left(fits[0].shape) == 0)

  require has_no_repeats(fits) and every tile in fits { is_fit_on(floor.patch.tiles, edge, tile) }

  claim if fits.size > 0 { not is_dead(floor.patch.tiles, edge) }
  claim every fork: Fork {
    if is_left_bare and fork.edge == edge and (every tile in fits { fork.watches(tile) }) {
      is_unsettled(floor, fork)
    }
  } by {
    rivals_unsettle(floor, fork, fits[0], fits[fits.size - 1])
  }
}

proof fn a_distant_tile_settles_nothing(before: Floor, after: Floor, fork: Fork, laid: Tile) {
  require after.patch.tiles == before.patch.tiles + [laid] and is_unsettled(before, fork)
  require every fit: Tile { not (fork.watches(fit) and fit.touches(laid)) }
  claim is_unsettled(after, fork)

  prove after.stock.thick <= before.stock.thick and after.stock.thin <= before.stock.thin
  prove every first: Tile {
    every second: Tile {
      if are_rivals(before, fork, first, second) { is_unsettled(after, fork) }
    }
  } by {
    a_distant_tile_spoils_no_fit(before.patch.tiles, first, laid)
    a_distant_tile_spoils_no_fit(before.patch.tiles, second, laid)
  }
}

proof fn choices_are_on_the_frontier(growth: Growth, edges: [Edge], tile: Tile) {
  require not growth.floor.stock.is_spent()
  require every edge: Edge { edges.has(edge) == growth.frontier.has(edge) }
  claim is_choice(growth.floor, tile) == any edge in edges { is_fit_on(growth.tiles(), edge, tile) }

  if is_local_fit(growth.tiles(), tile) {
    prove every side in 0..4 {
      is_open_edge(growth.tiles(), tile.side(side)) == edges.has(tile.side(side))
    } by {
      nothing_fits_on_a_covered_edge(growth.tiles(), tile, side)
      prove is_fit_on(growth.tiles(), tile.side(side), tile)
    }
  }
}

// A floor as it once was, of which Growth's claims about the frontier were true.
spec type Moment { floor: Floor, frontier: Frontier, dead_edges: List<DeadEdge> }
  claim tracks_open_edges(@floor.patch.tiles, @frontier, @dead_edges)
  claim every fork in @frontier.forks { is_unsettled(@floor, fork) }

// Each moment is the floor, the frontier and the holes, as far as they went before that tile.
spec fn moments_are_true(
  moments: [Moment],
  marks: [Size],
  tiles: [Tile],
  history: [Arrangement],
  edges: [DeadEdge],
) -> Bool {
  moments.size == tiles.size and marks.size == tiles.size and every id, moment in moments {
    moment.floor.patch.tiles == tiles[..id]
      and moment.frontier.history.is_prefix_of(history)
      and moment.frontier.mark() == marks[id]
      and (every earlier in 0..id { marks[earlier] <= marks[id] })
      and moment.dead_edges.is_prefix_of(edges)
      and every k, dead in edges { (k < moment.dead_edges.size) == (dead.tile_count <= id) }
  }
}

proof fn laying_adds_a_moment(
  moments: [Moment],
  marks: [Size],
  moment: Moment,
  tile: Tile,
  history: [Arrangement],
) {
  spec tiles = moment.floor.patch.tiles

  require moments_are_true(moments, marks, tiles, moment.frontier.history, moment.dead_edges)
  require moment.frontier.history.is_prefix_of(history)
  require every dead in moment.dead_edges { dead.tile_count <= tiles.size }

  claim moments_are_true(
    moments + [moment],
    marks + [moment.frontier.mark()],
    tiles + [tile],
    history,
    moment.dead_edges,
  )
}

proof fn rewinding_finds_the_moment(
  before: Growth,
  count: Size,
  floor: Floor,
  frontier: Frontier,
  edges: [DeadEdge],
) {
  spec moment = before.moments[count]

  require count < before.tiles().size and floor.patch.tiles == before.tiles()[..count]
  require frontier.history == before.frontier.history[..before.marks[count] + 1]
  require edges.is_prefix_of(before.holes.edges)
  require every k, dead in before.holes.edges { (k < edges.size) == (dead.tile_count <= count) }

  claim floor.stock == moment.floor.stock and edges == moment.dead_edges
  claim arranged(frontier.waiting, frontier.forks)
    == arranged(moment.frontier.waiting, moment.frontier.forks)
  claim tracks_open_edges(floor.patch.tiles, frontier, edges)
  claim every fork in frontier.forks { is_unsettled(floor, fork) } by {
    unfold is_unsettled(moment.floor, fork)
    unfold is_unsettled(floor, fork)
  }

  claim moments_are_true(
    before.moments[..count],
    before.marks[..count],
    floor.patch.tiles,
    frontier.history,
    edges,
  )
}
