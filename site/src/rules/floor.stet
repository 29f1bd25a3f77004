// The tiles that have been laid, and the stock that they came from. Other modules can only change a
// Floor through these methods, so its claims hold whatever they do.
import ./lattice { Edge, Point, opposite }
import ./patch { Patch, has_all_at, is_local_fit, is_open_edge }
import ./rosette { rosettes }
import ./stock { Stock, supply }
import ./tile { Corner, Shape, Tile, next }

part proofs/floor

// Wherever the two tiles have a side with the same two ends, they put the same mark on it.
pub spec fn marks_match(a: Tile, b: Tile) -> Bool {
  every i in 0..4 {
    every j in 0..4 {
      if a.corners[i] == b.corners[next(j)] and a.corners[next(i)] == b.corners[j] {
        a.mark(i) == b.mark(j)
      }
    }
  }
}

// This tile fits on the edge, and no other does, of either shape and in any position.
pub spec fn is_sole_fit(tiles: [Tile], edge: Edge, tile: Tile) -> Bool {
  every other: Tile {
    (other.has_side(edge) and is_local_fit(tiles, other)) == (other == tile)
  }
}

pub spec fn is_fit_on(tiles: [Tile], edge: Edge, tile: Tile) -> Bool {
  tile.has_side(edge) and is_local_fit(tiles, tile)
}

pub spec fn is_forced(tiles: [Tile], edge: Edge, tile: Tile) -> Bool {
  is_open_edge(tiles, edge) and is_sole_fit(tiles, edge, tile)
}

pub spec fn is_dead(tiles: [Tile], edge: Edge) -> Bool {
  is_open_edge(tiles, edge) and every tile: Tile { not is_fit_on(tiles, edge, tile) }
}

pub spec fn has_no_repeats(tiles: [Tile]) -> Bool {
  every later, tile in tiles {
    every earlier in 0..later { tiles[earlier] != tile }
  }
}

// The tiles that meet at any point are part of one rosette.
spec fn meet_in_rosettes(tiles: [Tile]) -> Bool {
  opaque

  every point: Point {
    any rosette in rosettes { has_all_at(rosette, tiles, point) }
  }
}

pub type Floor { pub readonly patch: Patch, pub readonly stock: Stock }
  // No two tiles overlap.
  claim every later, tile in @patch.tiles {
    every earlier in 0..later { not tile.overlaps(@patch.tiles[earlier]) }
  }
  // Two tiles touch only if they have a corner in common.
  claim every later, tile in @patch.tiles {
    every earlier in 0..later {
      if tile.touches(@patch.tiles[earlier]) { tile.shares_a_corner_with(@patch.tiles[earlier]) }
    }
  }
  // Every shared edge has matching marks.
  claim every later, tile in @patch.tiles {
    every earlier in 0..later { marks_match(tile, @patch.tiles[earlier]) }
  }
  claim meet_in_rosettes(@patch.tiles)
  // An edge is a side of one tile at most.
  claim every later, tile in @patch.tiles {
    every earlier in 0..later {
      every side in 0..4 { not @patch.tiles[earlier].has_side(tile.side(side)) }
    }
  }
  // Each tile is either on the floor or in the stock.
  claim @stock.thick + @patch.tiles.count(tile => tile.shape == :thick) == supply(:thick)
  claim @stock.thin + @patch.tiles.count(tile => tile.shape == :thin) == supply(:thin)

pub fn Floor.new() -> Floor { Floor { patch: Patch(), stock: Stock {} } }

// Returns false if the tile doesn't fit, or if its shape has run out.
pub fn Floor.lay(edit self, tile: Tile) -> Bool {
  claim result == (is_local_fit(old @patch.tiles, tile) and old @stock.left(tile.shape) > 0)
  claim if result { @patch.tiles == old @patch.tiles + [tile] } else { identical(self, old self) }

  if @stock.left(tile.shape) == 0 or not @patch.fits(tile) { return false }
  prove every other in @patch.tiles { marks_match(tile, other) } by {
    a_fit_has_matching_marks(@patch.tiles, tile, other)
  }

  prove every side in 0..4 { not is_covered(@patch.tiles, tile.side(side)) } by {
    nothing_fits_on_a_covered_edge(@patch.tiles, tile, side)
  }

  proof a_fit_meets_in_rosettes(@patch.tiles, tile)
  @stock.take_one(tile.shape)
  @patch.push(tile)
  true
}

// Puts the newest tile back in the stock.
pub fn Floor.lift(edit self) -> Tile? {
  claim if result is some(tile) {
    old @patch.tiles == @patch.tiles + [tile]
  } else {
    @patch.tiles.is_empty() and (old @patch.tiles).is_empty()
  }

  tile = try @patch.pop()
  proof fewer_meet_in_rosettes(old @patch.tiles, @patch.tiles)
  @stock.put_back(tile.shape)
  tile
}

// The tiles that fit with this edge as a side. The stock isn't asked, so running out of one shape
// never makes the other look forced.
pub fn Floor.fits_on(self, edge: Edge) -> List<Tile> {
  claim every tile: Tile {
    result.has(tile) == (tile.has_side(edge) and is_local_fit(@patch.tiles, tile))
  }

  claim has_no_repeats(result)
  claim every tile: Tile { is_sole_fit(@patch.tiles, edge, tile) == (result == [tile]) }

  fits = candidates(edge).filter(tile => @patch.fits(tile))
  prove has_no_repeats(fits)
  prove if fits.size > 1 {
    fits[0] != fits[1]
      and is_fit_on(@patch.tiles, edge, fits[0])
      and is_fit_on(@patch.tiles, edge, fits[1])
  }

  fits
}

// Every tile that has this edge as a side.
pub fn candidates(edge: Edge) -> List<Tile> {
  claim every tile: Tile { result.has(tile) == tile.has_side(edge) }
  claim has_no_repeats(result)

  tiles = List.filled_by(8, k => Tile.along(edge, if k < 4 { :thick } else { :thin }, k % 4))
  prove every tile: Tile {
    every side in 0..4 {
      if tile.side(side) == edge { tiles.has(tile) }
    }
  } by {
    one_side_fixes_a_tile(tile, tiles[if tile.shape == :thick { side } else { side + 4 }], side)
  }

  tiles
}
