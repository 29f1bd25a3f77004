// Exact places on the floor. Every side of a tile is one step in one of ten directions, so any
// corner can be named by counting steps, and no rule ever has to round.

// A number of tenths of a turn, clockwise from straight up.
pub type Direction = Int where 0 <= it < 10

// Opposite directions lie along the same axis.
pub type Axis = Int where 0 <= it < 5

pub fn turned(direction: Direction, by: Direction) -> Direction {
  if direction + by < 10 { direction + by } else { direction + by - 10 }
}

pub fn opposite(direction: Direction) -> Direction { turned(direction, 5) }

// The whole stock of tiles, laid end to end, wouldn't reach this far.
pub const farthest = 100_000
pub type Coordinate = Int where -farthest <= it <= farthest

// The place that's `a`, `b`, `c` and `d` steps from the origin in directions 0, 1, 2 and 3. A step
// in any other direction is a sum of those, and no two Points are the same place.
pub data Point { a: Coordinate = 0, b: Coordinate = 0, c: Coordinate = 0, d: Coordinate = 0 }

pub const origin = Point {}

pub table unit(direction: Direction) -> Point {
  0 => Point { a: 1 }
  1 => Point { b: 1 }
  2 => Point { c: 1 }
  3 => Point { d: 1 }
  4 => Point { a: -1, b: 1, c: -1, d: 1 }
  5 => Point { a: -1 }
  6 => Point { b: -1 }
  7 => Point { c: -1 }
  8 => Point { d: -1 }
  9 => Point { a: 1, b: -1, c: 1, d: -1 }
}

pub spec fn is_step(from: Point, direction: Direction, to: Point) -> Bool {
  by = unit(direction)
  to.a == from.a + by.a
    and to.b == from.b + by.b
    and to.c == from.c + by.c
    and to.d == from.d + by.d
}

pub fn Point.step(self, direction: Direction) -> Point {
  claim is_step(self, direction, result)

  by = unit(direction)
  Point { a: @a + by.a, b: @b + by.b, c: @c + by.c, d: @d + by.d }
}

// A step rises above an axis by 0, sin 36° or sin 72°, and the last two are in the golden ratio.
// These Fibonacci numbers stand for them. Their ratio is so close that any two Points' heights
// compare just as the true ones do, which lattice.tests checks for every case.
pub const low_rise = 832_040
pub const high_rise = 1_346_269

table rise(direction: Direction) -> i32 {
  0 or 5 => 0
  1 or 4 => low_rise
  2 or 3 => high_rise
  6 or 9 => -low_rise
  7 or 8 => -high_rise
}

pub const greatest_height = 4 * farthest * high_rise
pub type Height = Int where -greatest_height <= it <= greatest_height

// How far the point is to the right of the line that runs along an axis from the origin. Growth
// spends most of its time here, so each axis has its sum written out.
pub fn Point.height(self, axis: Axis) -> Height {
  claim result == summed_rises(self, axis)

  match axis {
    0 => @b * low_rise + (@c + @d) * high_rise
    1 => (@c - @a) * low_rise + @d * high_rise
    2 => (@d - @b) * low_rise - @a * high_rise
    3 => -@c * low_rise - (@a + @b) * high_rise
    4 => -(@a + @d) * low_rise - (@b + @c) * high_rise
  }
}

spec fn summed_rises(point: Point, axis: Axis) -> Int {
  back = if axis == 0 { 0 } else { 10 - axis }
  point.a * rise(back)
    + point.b * rise(turned(back, 1))
    + point.c * rise(turned(back, 2))
    + point.d * rise(turned(back, 3))
}

// One step on the floor. A tile lies to the right of each of its sides.
pub data Edge { from: Point, direction: Direction }

pub fn Edge.to(self) -> Point { @from.step(@direction) }

// The same edge, as the tile on its other side has it.
pub fn Edge.reversed(self) -> Edge { Edge { from: @to(), direction: opposite(@direction) } }
