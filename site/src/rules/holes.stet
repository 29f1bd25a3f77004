// Contradictions. A dead edge is an open one that no tile fits, and a hole is a group of those that
// meet end to end.
import ./lattice { Edge, Point }

// `tile_count` is how many tiles had been laid when the edge was found to be dead.
pub data DeadEdge { edge: Edge, tile_count: Int }

// `edges` are in the order that they were found, and `rims` has the corners of each hole.
pub type Holes { pub readonly edges: List<DeadEdge> = [], rims: List<Set<Point>> = [] }

pub fn Holes.new() -> Holes { Holes {} }

pub fn Holes.count(self) -> Int { @rims.size }

pub fn Holes.add(edit self, dead: DeadEdge) {
  (from, to) = (dead.edge.from, dead.edge.to())
  var rim = Set.of([from, to])
  for k in reverse 0..@rims.size {
    if @rims[k].has(from) or @rims[k].has(to) { rim.add_all(@rims.swap_remove(k)) }
  }

  @rims.push(rim)
  @edges.push(dead)
}
