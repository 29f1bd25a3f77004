// Contradictions. A dead edge is an open one that no tile fits, and a hole is a group of those that
// meet end to end.
import ./index { Index }
import ./lattice { Edge, Point }

// `tile_count` is how many tiles had been laid when the edge was found to be dead.
pub data DeadEdge { edge: Edge, tile_count: Int }

pub spec fn is_gilded(edges: [DeadEdge], edge: Edge) -> Bool {
  any dead in edges { dead.edge == edge }
}

// `edges` are in the order that they were found. Each has a link to a newer edge of its hole, but
// for the newest, so there are as many holes as there are edges with no link.
pub type Holes {
  pub readonly edges: List<DeadEdge> = [],
  links: List<Int?> = [],
  ends: Index<Point, Int>,
}
  claim every later, dead in @edges {
    every earlier in 0..later { @edges[earlier].tile_count <= dead.tile_count }
  }

pub fn Holes.new() -> Holes { Holes { ends: Index.new() } }

pub fn Holes.count(self) -> Int { @links.count(link => link is none) }

pub fn Holes.add(edit self, dead: DeadEdge) {
  proved require every earlier in @edges { earlier.tile_count <= dead.tile_count }
  claim @edges == old @edges + [dead]
  claim every edge: Edge {
    is_gilded(@edges, edge) == (is_gilded(old @edges, edge) or edge == dead.edge)
  }

  number = @edges.size
  @edges.push(dead)
  @links.push(none)
  for end in [dead.edge.from, dead.edge.to()] {
    if @ends.at(end).last() is some(neighbor) {
      newest = @newest_in_hole_of(neighbor)
      if newest != number { @links[newest] = number }
    }

    @ends.add(end, number)
  }
}

fn Holes.newest_in_hole_of(self, number: Int) -> Int {
  var newest = number
  while @links[newest] is some(newer) { newest = newer }
  newest
}

// Removes the edges that were found when the floor had more tiles than this.
pub fn Holes.forget_after(edit self, tile_count: Int) {
  claim @edges.is_prefix_of(old @edges)
  claim every k, dead in old @edges { (k < @edges.size) == (dead.tile_count <= tile_count) }

  kept = @edges.partition_point(dead => dead.tile_count <= tile_count)
  for k, dead in @edges[kept..] {
    for end in [dead.edge.from, dead.edge.to()] { @ends.remove(end, kept + k) }
  }

  @edges.truncate(kept)
  @links.truncate(kept)
  for edit link in @links {
    if link is some(newer) and newer >= kept { link = none }
  }
}
