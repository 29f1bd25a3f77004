// Penrose's two diamonds, and the marks on their sides.
import ./lattice { Axis, Direction, Edge, Height, Point, is_step, opposite, turned }

pub type Shape = thick | thin

// Corners are counted clockwise from the tile's pole, where its two double marks meet. Side k runs
// from corner k to the next one.
pub type Corner = Int where 0 <= it < 4

pub fn next(corner: Corner) -> Corner {
  if corner == 3 { 0 } else { corner + 1 }
}

// A corner's angle, in tenths of a turn.
pub table angle(shape: Shape, corner: Corner) -> Direction {
  :thick | 0 or 2 => 2
  :thick | 1 or 3 => 3
  :thin  | 0 or 2 => 4
  :thin  | 1 or 3 => 1
}

// The marks are de Bruijn's single and double arrows.
pub type Arrow = single | double

// A side's arrow, and the direction that it points in on the floor.
pub data Mark { arrow: Arrow, points: Direction }

pub table arrow_on(side: Corner) -> Arrow {
  0 or 3 => :double
  1 or 2 => :single
}

pub table points_clockwise(shape: Shape, side: Corner) -> Bool {
  :thick | 2 or 3 => true
  :thin  | 1 or 3 => true
  _      | _      => false
}

// The direction of a side, in a tile whose side 0 has the direction `turn`.
fn heading(shape: Shape, turn: Direction, side: Corner) -> Direction {
  match side {
    0 => turn
    1 => turned(turn, angle(shape, 0))
    2 => opposite(turn)
    3 => opposite(turned(turn, angle(shape, 0)))
  }
}

pub type Tile {
  pub readonly shape: Shape,
  pub readonly turn: Direction,
  pub readonly corners: [Point; 4],
}
  // Each side is exactly one step long, and the fourth ends where the first began.
  claim every side in 0..4 {
    is_step(@corners[side], heading(@shape, @turn, side), @corners[next(side)])
  }

pub fn Tile.new(shape: Shape, pole: Point, turn: Direction) -> Tile {
  claim result.shape == shape and result.corners[0] == pole and result.turn == turn

  across = heading(shape, turn, 1)
  second = pole.step(turn)
  Tile { shape, turn, corners: [pole, second, second.step(across), pole.step(across)] }
}

// The tile of this shape that has `edge` as that side.
pub fn Tile.along(edge: Edge, shape: Shape, side: Corner) -> Tile {
  claim result.shape == shape and result.side(side) == edge

  turn = (edge.direction + 10 - heading(shape, 0, side)) % 10
  (back, home) = (heading(shape, turn, 2), heading(shape, turn, 3))
  pole = match side {
    0 => edge.from
    1 => edge.from.step(back)
    2 => edge.from.step(back).step(home)
    3 => edge.from.step(home)
  }

  Tile(shape, pole, turn)
}

pub fn Tile.side(self, side: Corner) -> Edge {
  Edge { from: @corners[side], direction: heading(@shape, @turn, side) }
}

pub fn Tile.has_side(self, edge: Edge) -> Bool {
  @side(0) == edge or @side(1) == edge or @side(2) == edge or @side(3) == edge
}

// A side, as a neighbor on it would have it.
pub spec fn Tile.outside(self, side: Corner) -> Edge {
  Edge { from: @corners[next(side)], direction: opposite(@side(side).direction) }
}

pub spec fn Tile.faces(self, edge: Edge) -> Bool {
  @outside(0) == edge or @outside(1) == edge or @outside(2) == edge or @outside(3) == edge
}

pub fn Tile.mark(self, side: Corner) -> Mark {
  direction = heading(@shape, @turn, side)
  Mark {
    arrow: arrow_on(side),
    points: if points_clockwise(@shape, side) { direction } else { opposite(direction) },
  }
}

// The heights of a tile's lowest and highest corners.
pub data Span { low: Height, high: Height }

pub fn Tile.span(self, axis: Axis) -> Span {
  claim every corner in @corners { result.low <= corner.height(axis) <= result.high }

  (p, q) = (@corners[0].height(axis), @corners[1].height(axis))
  (r, s) = (@corners[2].height(axis), @corners[3].height(axis))
  Span { low: min(min(p, q), min(r, s)), high: max(max(p, q), max(r, s)) }
}

pub spec fn is_wholly_below(a: Tile, b: Tile, axis: Axis) -> Bool {
  every p in a.corners {
    every q in b.corners { p.height(axis) <= q.height(axis) }
  }
}

// Whether a line along this axis passes between the two tiles. It may touch them.
pub fn Tile.is_parted_from(self, other: Tile, axis: Axis) -> Bool {
  claim result == (is_wholly_below(self, other, axis) or is_wholly_below(other, self, axis))

  (mine, theirs) = (@span(axis), other.span(axis))
  mine.high <= theirs.low or theirs.high <= mine.low
}

// Two convex shapes that don't overlap are parted by a line along a side of one of them, and every
// side lies along an axis.
pub fn Tile.overlaps(self, other: Tile) -> Bool {
  claim result == not any axis in 0..5 { @is_parted_from(other, axis) }

  for axis in 0..5 {
    if @is_parted_from(other, axis) { return false }
  }

  true
}

// Whether such a line can pass between them without touching either.
pub fn Tile.is_clear_of(self, other: Tile, axis: Axis) -> Bool {
  (mine, theirs) = (@span(axis), other.span(axis))
  mine.high < theirs.low or theirs.high < mine.low
}

pub fn Tile.touches(self, other: Tile) -> Bool {
  claim result == not any axis in 0..5 { @is_clear_of(other, axis) }

  for axis in 0..5 {
    if @is_clear_of(other, axis) { return false }
  }

  true
}

pub fn Tile.shares_a_corner_with(self, other: Tile) -> Bool {
  @corners.any(corner => other.corners.has(corner))
}

// Tiles may touch only corner to corner, so they share either the whole of a side or none of it.
pub fn Tile.clashes_with(self, other: Tile) -> Bool {
  @touches(other) and (not @shares_a_corner_with(other) or @overlaps(other))
}
