part of floor

import ../patch { is_covered, keeps_corner_rules }
import ../rosette { wedge_of, neighbors_share_a_mark }

// No code compares the marks of two tiles on the floor. They match because of the corner rules.
proof fn a_fit_has_matching_marks(tiles: [Tile], tile: Tile, other: Tile) {
  require is_local_fit(tiles, tile) and tiles.has(other)
  claim marks_match(tile, other)

  prove every i in 0..4 {
    every j in 0..4 {
      if tile.corners[i] == other.corners[next(j)] and tile.corners[next(i)] == other.corners[j] {
        tile.mark(i) == other.mark(j)
      }
    }
  } by {
    a_shared_side_has_one_mark(tiles, tile, i, other, j)
  }
}

proof fn a_shared_side_has_one_mark(tiles: [Tile], tile: Tile, i: Corner, other: Tile, j: Corner) {
  require keeps_corner_rules(tiles, tile, i) and tiles.has(other)
  require tile.corners[i] == other.corners[next(j)] and tile.corners[next(i)] == other.corners[j]
  claim tile.mark(i) == other.mark(j)

  prove tile.side(i).direction == opposite(other.side(j).direction)
  prove every rosette in rosettes {
    if rosette.has(wedge_of(tile, i)) and has_all_at(rosette, tiles, tile.corners[i]) {
      tile.mark(i) == other.mark(j)
    }
  } by {
    neighbors_share_a_mark(rosette, tile, i, other, j)
  }
}

proof fn one_side_fixes_a_tile(a: Tile, b: Tile, side: Corner) {
  require a.shape == b.shape and a.side(side) == b.side(side)
  claim a == b

  prove a.turn == b.turn
  prove a.corners[next(side)] == b.corners[next(side)]
  prove a.corners[next(next(side))] == b.corners[next(next(side))]
  prove a.corners[next(next(next(side)))] == b.corners[next(next(next(side)))]
}

pub proof fn a_fit_fitted_earlier(tiles: [Tile], count: Int, tile: Tile) {
  require 0 <= count <= tiles.size
  claim if is_local_fit(tiles, tile) { is_local_fit(tiles[..count], tile) }
}

pub proof fn a_distant_tile_spoils_no_fit(tiles: [Tile], fit: Tile, laid: Tile) {
  require is_local_fit(tiles, fit) and not fit.touches(laid)
  claim is_local_fit(tiles + [laid], fit)

  // Tiles that don't touch share no corner, so the corner rules see nothing new.
  prove every i in 0..4 {
    every j in 0..4 { fit.corners[i] != laid.corners[j] }
  }
}

pub proof fn nothing_fits_on_a_covered_edge(tiles: [Tile], tile: Tile, side: Corner) {
  require is_local_fit(tiles, tile)
  claim not is_covered(tiles, tile.side(side))

  a_tile_clashes_with_itself(tile)
  prove every other in tiles {
    every k in 0..4 { other.side(k) != tile.side(side) }
  } by {
    // A rosette has just one wedge that starts in each direction.
    prove wedge_of(other, k) == wedge_of(tile, side)
    one_side_fixes_a_tile(tile, other, side)
  }
}

proof fn a_tile_clashes_with_itself(tile: Tile) {
  claim tile.clashes_with(tile)

  prove every axis in 0..5 { tile.span(axis).low < tile.span(axis).high }
}

pub spec fn is_within(some_tiles: [Tile], tiles: [Tile]) -> Bool {
  every tile in some_tiles { tiles.has(tile) }
}

proof fn a_fit_meets_in_rosettes(tiles: [Tile], tile: Tile) {
  require meet_in_rosettes(tiles) and is_local_fit(tiles, tile)
  claim meet_in_rosettes(tiles + [tile])

  unfold meet_in_rosettes(tiles)
  prove every i in 0..4 {
    every j in 0..4 { i == j or tile.corners[i] != tile.corners[j] }
  }

  prove every point: Point {
    any rosette in rosettes { has_all_at(rosette, tiles + [tile], point) }
  } by {
    if tile.corners.find(point) is some(corner) { prove keeps_corner_rules(tiles, tile, corner) }
  }
}

proof fn fewer_meet_in_rosettes(tiles: [Tile], fewer: [Tile]) {
  require meet_in_rosettes(tiles) and is_within(fewer, tiles)
  claim meet_in_rosettes(fewer)

  unfold meet_in_rosettes(tiles)
}

pub proof fn a_fit_fits_among_fewer(tiles: [Tile], fewer: [Tile], tile: Tile) {
  require is_within(fewer, tiles) and is_local_fit(tiles, tile)
  claim is_local_fit(fewer, tile)
}

// A floor's tiles could have been laid in any order.
pub proof fn a_laid_tile_fits_among_the_others(floor: Floor, others: [Tile], tile: Tile) {
  spec tiles = floor.patch.tiles

  require is_within(others, tiles) and tiles.has(tile) and not others.has(tile)

  claim is_local_fit(others, tile)

  prove every other in others { not tile.clashes_with(other) } by {
    clashing_is_mutual(tile, other)
  }

  unfold meet_in_rosettes(tiles)
  prove every corner in 0..4 { keeps_corner_rules(others, tile, corner) } by {
    prove any rosette in rosettes { has_all_at(rosette, tiles, tile.corners[corner]) }
  }
}

proof fn clashing_is_mutual(a: Tile, b: Tile) {
  claim a.overlaps(b) == b.overlaps(a) and a.touches(b) == b.touches(a)
  claim a.shares_a_corner_with(b) == b.shares_a_corner_with(a)
}
