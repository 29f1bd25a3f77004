// Where the exact points are in the picture. A tile's side is one unit long, and y runs down.
// Nothing that's worked out here goes back into the rules.
import math { tau }
import shading { Vec2, vec2 }
import ../rules/lattice { Direction, Edge, Point }
import ../rules/tile { Tile }

const steps: List<Vec2> = List.filled_by(10, direction => {
  angle = F64(direction) * tau / 10.0
  vec2(F32(angle.sin()), F32(-angle.cos()))
})

pub fn step_of(direction: Direction) -> Vec2 { steps[direction] }

pub fn place_of(point: Point) -> Vec2 {
  steps[0] * F32(point.a)
    + steps[1] * F32(point.b)
    + steps[2] * F32(point.c)
    + steps[3] * F32(point.d)
}

pub fn center_of(tile: Tile) -> Vec2 { (place_of(tile.corners[0]) + place_of(tile.corners[2])) / 2 }

pub fn middle_of(edge: Edge) -> Vec2 { place_of(edge.from) + steps[edge.direction] / 2 }

// An upright box around some places.
pub data Extent { low: Vec2 = Vec2.zero(), high: Vec2 = Vec2.zero() }

// A square that reaches this far from its middle each way.
pub fn Extent.around(middle: Vec2, radius: F32 = 0) -> Extent {
  Extent { low: middle - radius, high: middle + radius }
}

expect Extent.around(vec2(10, 20), radius: 4) == Extent { low: vec2(6, 16), high: vec2(14, 24) }

pub fn Extent.including(self, place: Vec2) -> Extent {
  Extent { low: @low.min(place), high: @high.max(place) }
}

pub fn Extent.size(self) -> Vec2 { @high - @low }

pub fn Extent.middle(self) -> Vec2 { (@low + @high) / 2 }

pub fn Extent.holds(self, other: Extent) -> Bool {
  @low.x <= other.low.x
    and other.high.x <= @high.x
    and @low.y <= other.low.y
    and other.high.y <= @high.y
}

pub fn Extent.overlaps(self, other: Extent) -> Bool {
  @low.x < other.high.x
    and other.low.x < @high.x
    and @low.y < other.high.y
    and other.low.y < @high.y
}

pub fn Extent.widened(self, by: F32) -> Extent { Extent { low: @low - by, high: @high + by } }
