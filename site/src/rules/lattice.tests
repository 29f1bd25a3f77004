test "a walk around a pentagon ends exactly where it began" (first: Direction) {
  var point = origin
  for side in 0..5 {
    expect side == 0 or point != origin
    point = point.step(turned(first, 2 * side))
  }

  expect point == origin
}

test "a reversed edge leads back" (direction: Direction) {
  edge = Edge { from: Point { a: 3, d: -7 }, direction }
  expect edge.reversed().to() == edge.from
  expect edge.reversed().reversed() == edge
}

test "a step's height is the sine of its angle to the axis" {
  (direction, axis) = (each(0..10), each(0..5))
  tenth = 0.6283185307179586
  sine = (F64(direction - axis) * tenth).sin()
  expect (F64(unit(direction).height(axis)) / F64(low_rise) - sine / tenth.sin()).abs() < 1e-9
}

// Two heights differ by m low rises and n high ones. Two coordinates go into n, so it's at most
// four times `farthest`. The fraction m / n is below the golden ratio just if m² < mn + n².
test "no two heights compare differently from their true values" {
  for n in 1..=4 * farthest {
    below = n * high_rise / low_rise
    above = below + 1
    expect below * low_rise != n * high_rise
    expect below * below < below * n + n * n
    expect above * above > above * n + n * n
  }
}
