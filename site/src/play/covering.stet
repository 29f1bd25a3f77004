// Whether a tile covers a place. That's decided by the same whole-number heights that keep tiles
// from overlapping, so only the place is rounded.
import shading { Vec2 }
import ../rules/lattice { Axis, Height, Point, greatest_height, high_rise }
import ../rules/patch { fits_in_a_cell }
import ../rules/tile { Tile }
import ./places { place_of }

part proofs/covering

const sin_36 = 0.587785252292473
const cos_36 = 0.809016994374947
const sin_72 = 0.951056516295154
const cos_72 = 0.309016994374947

// The length of a tile's side, in the units of a height.
const side_length = F64(high_rise) / sin_72

// A tile reaches this far past its sides, which is about a ten-thousandth of one.
const seam = 140

pub fn covers(tile: Tile, place: Vec2) -> Bool {
  claim result == every axis in 0..5 { spans(tile, place, axis) }

  // No tile is wider than this, which rules out most of a floor quickly.
  proof fits_in_a_cell(tile, 0)
  if (tile.corners[0].height(0) - height_of(place, 0)).abs() > 2 * high_rise + seam { return false }

  for axis in 0..5 {
    if not spans(tile, place, axis) { return false }
  }

  true
}

fn spans(tile: Tile, place: Vec2, axis: Axis) -> Bool {
  span = tile.span(axis)
  span.low - seam <= height_of(place, axis) <= span.high + seam
}

fn height_of(place: Vec2, axis: Axis) -> Height {
  (offset_from(axis, place) * side_length).to_int_clamped(-greatest_height, greatest_height)
}

// How many sides the place is to the right of the line that runs along an axis from the origin.
fn offset_from(axis: Axis, place: Vec2) -> F64 {
  (x, y) = (F64(place.x), F64(place.y))
  match axis {
    0 => x
    1 => y * sin_36 + x * cos_36
    2 => y * sin_72 + x * cos_72
    3 => y * sin_72 - x * cos_72
    4 => y * sin_36 - x * cos_36
  }
}

// A tile covers all that's inside it as it's drawn, and nothing that's outside. That leaves out a
// border of 0.002 of a side each way, which is less than a pixel at the greatest zoom.
pub proof fn a_tile_covers_what_is_drawn(tile: Tile, place: Vec2) {
  require every corner in tile.corners { is_near_origin(corner) }
  require place.x.abs() <= 100_000 and place.y.abs() <= 100_000
  claim if is_among_corners(tile, place, -0.002) { covers(tile, place) }
  claim if covers(tile, place) { is_among_corners(tile, place, 0.002) }

  prove every axis in 0..5 {
    every corner in tile.corners { compares_truly(corner, place, axis) }
  } by {
    heights_compare_as_drawn(corner, place, axis)
  }
}

// The picture's floats get coarser farther out.
pub spec fn is_near_origin(point: Point) -> Bool {
  -500 <= point.a <= 500
    and -500 <= point.b <= 500
    and -500 <= point.c <= 500
    and -500 <= point.d <= 500
}

// No line along an axis passes between the place and the tile's corners.
pub spec fn is_among_corners(tile: Tile, place: Vec2, slack: F64) -> Bool {
  every axis in 0..5 {
    (any corner in tile.corners { lead(place, corner, axis) >= -slack })
      and any corner in tile.corners { lead(place, corner, axis) <= slack }
  }
}

spec fn lead(place: Vec2, corner: Point, axis: Axis) -> F64 {
  opaque

  offset_from(axis, place) - offset_from(axis, place_of(corner))
}
