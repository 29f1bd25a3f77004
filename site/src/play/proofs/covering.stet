part of covering

spec fn compares_truly(corner: Point, place: Vec2, axis: Axis) -> Bool {
  (drawn, exact) = (lead(place, corner, axis), height_of(place, axis) - corner.height(axis))
  (if exact >= -seam { drawn >= -0.002 } else { drawn < 0.002 })
    and if exact <= seam { drawn <= 0.002 } else { drawn > -0.002 }
}

proof fn heights_compare_as_drawn(corner: Point, place: Vec2, axis: Axis) {
  require is_near_origin(corner) and place.x.abs() <= 100_000 and place.y.abs() <= 100_000
  claim compares_truly(corner, place, axis)

  a_corner_is_drawn_at_its_height(corner, axis)
  prove offset_from(axis, place).abs() <= 200_000.0
  unfold lead(place, corner, axis)
  rounding_keeps_order(
    offset_from(axis, place),
    offset_from(axis, place_of(corner)),
    corner.height(axis),
  )
}

proof fn rounding_keeps_order(offset: F64, other: F64, height: Height) {
  spec exact = (offset * side_length).to_int_clamped(-greatest_height, greatest_height) - height

  require offset.abs() <= 200_000.0 and other.abs() <= 4000.0
  require (other - F64(height) / side_length).abs() <= 0.001

  claim if exact >= -seam { offset - other > -0.002 }
  claim if exact <= seam { offset - other < 0.002 }
}

proof fn a_corner_is_drawn_at_its_height(corner: Point, axis: Axis) {
  spec offset = offset_from(axis, place_of(corner))

  require is_near_origin(corner)

  claim offset.abs() <= 4000.0 by { cases axis }
  claim (offset - F64(corner.height(axis)) / side_length).abs() <= 0.001 by { cases axis }
}
