import ./lattice { origin }

test "two holes become one for as long as a dead edge joins them" {
  var holes = Holes()
  first = Edge { from: origin, direction: 0 }
  bridge = Edge { from: first.to(), direction: 1 }
  holes.add(DeadEdge { edge: first, tile_count: 1 })
  holes.add(DeadEdge { edge: Edge { from: bridge.to(), direction: 3 }, tile_count: 2 })
  expect holes.count() == 2
  holes.add(DeadEdge { edge: bridge, tile_count: 3 })
  expect holes.count() == 1
  holes.forget_after(2)
  expect holes.edges.size == 2 and not holes.edges.any(dead => dead.edge == bridge)
  expect holes.count() == 2
}
