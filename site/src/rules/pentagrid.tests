// De Bruijn's way to make a Penrose tiling, which knows nothing of marks or corner rules. There are
// five families of parallel lines, and each place where two lines cross stands for a tile.
import math { tau }
import ./lattice { Point, unit }
import ./tile { Tile }

// Any offsets that add up to zero give a Penrose tiling.
const offsets = [0.13, 0.27, -0.31, 0.08, -0.17]

pub fn tiling(reach: Int) -> List<Tile> {
  var tiles = List<Tile>()
  for family in 0..5 {
    for m in -reach..=reach {
      for n in -reach..=reach {
        tiles.push(crossing(family, m, (family + 1) % 5, n))
        tiles.push(crossing(family, m, (family + 2) % 5, n))
      }
    }
  }

  tiles
}

// The tile where line m of the first family crosses line n of the second.
fn crossing(first: Int, m: Int, second: Int, n: Int) -> Tile {
  (p, q) = (F64(m) - offsets[first], F64(n) - offsets[second])
  var steps = List.filled_by(5, family => {
    along = (p * sine(second - family) + q * sine(family - first)) / sine(second - first)
    (along + offsets[family]).ceil().to_int_clamped()
  })

  (steps[first], steps[second]) = (m, n)
  corner = point_after(steps)
  shape: tile.Shape = if second == (first + 1) % 5 { :thick } else { :thin }
  if steps.sum() == 1 { return Tile(shape, corner, 2 * first) }
  Tile(shape, corner.step(2 * first).step(2 * second), (2 * first + 5) % 10)
}

fn sine(fifths: Int) -> F64 { (F64(fifths) * tau / 5.0).sin() }

fn point_after(steps: [Int]) -> Point {
  var point = Point {}
  for family, count in steps {
    by = unit(2 * family)
    point = Point {
      a: point.a + count * by.a,
      b: point.b + count * by.b,
      c: point.c + count * by.c,
      d: point.d + count * by.d,
    }
  }

  point
}
