import ../play/places { place_of, step_of }
import ../rules/pentagrid

test "the strokes lie on five sets of parallel lines, whose gaps are in the golden ratio" {
  normal = step_of(each(0..5))
  var offsets = List<F32>()
  for tile in pentagrid.tiling(6).filter(tile => place_of(tile.corners[0]).length() < 12) {
    (across, down) = (step_of(tile.side(0).direction), step_of(tile.side(1).direction))
    for stroke in 0..5 {
      (from, to) = (end_of(stroke, across, down), end_of(stroke + 1, across, down))
      if (to - from).dot(normal).abs() < 0.0001 {
        offsets.push((place_of(tile.corners[0]) + from).dot(normal))
      }
    }
  }

  offsets.sort()
  gaps =
    List.filled_by(offsets.size - 1, k => offsets[k + 1] - offsets[k]).filter(gap => gap > 0.001)
  short = gaps.min() else panic("there are no lines")
  expect gaps.size > 12 and short > 1
  expect gaps.all(gap => gap - short < 0.001 or (gap - short * 1.618034).abs() < 0.001)
}
