import ./lattice { Point }
import ./pentagrid

fn can_join(wedge: Wedge, present: [Wedge]) -> Bool {
  rosettes.any(rosette => rosette.has(wedge) and present.all(other => rosette.has(other)))
}

test "each rosette goes around exactly once" {
  for corners in the_eight {
    expect corners.sum(((shape, corner)) => Int(angle(shape, corner))) == 10
  }
}

test "the rosettes are just the ways that tiles meet in a true Penrose tiling" {
  var meetings = Map<Point, List<Wedge>>()
  for tile in pentagrid.tiling(5) {
    for corner in 0..4 {
      meetings.get_or_insert(tile.corners[corner], []).push(wedge_of(tile, corner))
    }
  }

  var seen = Set<Int>()
  for _, wedges in meetings {
    expect can_join(wedges[0], wedges[1..])
    if wedges.sum(wedge => Int(angle(wedge.shape, wedge.corner))) < 10 { continue }
    found =
      rosettes.find_where(rosette => wedges.all(wedge => rosette.has(wedge))) else panic("none")
    seen.add(found / 10)
  }

  expect seen.size == 8
}

// Two thin tiles can meet like this with matching marks, but no tiling of the plane has that.
test "the corner rules refuse more than the marks do" {
  first = Wedge { shape: :thin, corner: 2, start: 0 }
  expect not can_join(Wedge { shape: :thin, corner: 2, start: 4 }, [first])
  expect can_join(Wedge { shape: :thick, corner: 1, start: 4 }, [first])
}
