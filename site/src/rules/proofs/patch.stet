part of patch

spec fn are_neighbors(a: Cell, b: Cell) -> Bool {
  -1 <= a.row - b.row <= 1 and -1 <= a.column - b.column <= 1
}

proof fn only_neighbors_clash(a: Tile, b: Tile) {
  claim if a.clashes_with(b) { are_neighbors(cell_of(a), cell_of(b)) }

  // Neither tile can reach across a whole cell, along either of the grid's axes.
  prove if a.touches(b) { are_neighbors(cell_of(a), cell_of(b)) } by {
    fits_in_a_cell(a, 0)
    fits_in_a_cell(a, 2)
    fits_in_a_cell(b, 0)
    fits_in_a_cell(b, 2)
  }
}

pub proof fn fits_in_a_cell(tile: Tile, axis: Axis) {
  claim tile.span(axis).high - tile.span(axis).low <= cell_size
}

proof fn tips_stand_for_tiles(patch: Patch, rosette: Rosette, point: Point) {
  claim has_all_at(rosette, patch.tiles, point)
    == patch.tips.at(point).all(tip => rosette.has(tip.wedge))

  each_corner_has_a_tip(patch)
}

proof fn each_corner_has_a_tip(patch: Patch) {
  claim every id, tile in patch.tiles {
    every corner in 0..4 {
      patch.tips.at(tile.corners[corner])
        .has(Tip { owner: TileId(id), wedge: wedge_of(tile, corner) })
    }
  }
}
