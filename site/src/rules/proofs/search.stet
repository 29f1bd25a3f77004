part of search

import ../floor {
  a_fit_fits_among_fewer, a_laid_tile_fits_among_the_others, is_dead, is_fit_on, is_forced,
  is_within,
}
import ../growth { a_pause_overlooks_nothing }
import ../lattice { Edge }
import ../patch { is_open_edge }

proof fn a_trial_tells(original: Growth, kept: Size, trial: Growth) {
  spec start = tiles_kept(original, kept)

  require kept <= original.decisions.size and has_grown_from(trial, start)

  claim if not trial.holes.edges.is_empty() { leads_to_a_hole(start) }
  claim if is_at_rest(trial) { is_sound(start) }
  claim if is_at_rest(trial) and not trial.floor.stock.is_spent() {
    every fewer in 0..kept { is_sound(tiles_kept(original, fewer)) }
  }

  if is_at_rest(trial) and not trial.floor.stock.is_spent() {
    prove every fewer in 0..=kept { not leads_to_a_hole(tiles_kept(original, fewer)) } by {
      no_part_leads_to_a_hole(trial, tiles_kept(original, fewer))
    }
  }
}

// This is why one trial that pauses speaks for every order of growth, and for every earlier choice.
proof fn no_part_leads_to_a_hole(whole: Growth, start: [Tile]) {
  require is_at_rest(whole) and not whole.floor.stock.is_spent()
  require is_within(start, whole.tiles())
  claim not leads_to_a_hole(start)

  prove every growth: Growth {
    if has_grown_from(growth, start) { growth.holes.edges.is_empty() }
  } by {
    growth_stays_within(whole, start, growth, growth.tiles().size)
    no_edge_is_dead_within(whole, growth.tiles(), growth.holes.edges[0].edge)
  }
}

proof fn growth_stays_within(whole: Growth, start: [Tile], growth: Growth, count: Size) {
  require is_at_rest(whole) and not whole.floor.stock.is_spent()
  require is_within(start, whole.tiles()) and has_grown_from(growth, start)
  require count <= growth.tiles().size
  claim is_within(growth.tiles()[..count], whole.tiles())

  if count > start.size {
    growth_stays_within(whole, start, growth, count - 1)
    if growth.origins[count - 1] is :forced(edge) {
      what_is_forced_is_within(whole, growth.tiles()[..count - 1], edge, growth.tiles()[count - 1])
    }
  }
}

proof fn what_is_forced_is_within(whole: Growth, tiles: [Tile], edge: Edge, tile: Tile) {
  require is_at_rest(whole) and not whole.floor.stock.is_spent()
  require is_within(tiles, whole.tiles()) and is_forced(tiles, edge, tile)
  claim whole.tiles().has(tile)

  fits_carry_over(whole, tiles, edge)
  a_pause_overlooks_nothing(whole, edge, tile)
}

proof fn no_edge_is_dead_within(whole: Growth, tiles: [Tile], edge: Edge) {
  require is_at_rest(whole) and is_within(tiles, whole.tiles())
  claim not is_dead(tiles, edge)

  if is_open_edge(tiles, edge) {
    fits_carry_over(whole, tiles, edge)
    a_pause_overlooks_nothing(whole, edge, tiles[0])
  }
}

// On an open edge of some of a floor's tiles, the floor's own tile fits. If it has none there, then
// whatever fits on the floor does.
proof fn fits_carry_over(whole: Growth, tiles: [Tile], edge: Edge) {
  require is_within(tiles, whole.tiles()) and is_open_edge(tiles, edge)
  claim is_open_edge(whole.tiles(), edge)
    or any tile in whole.tiles() { is_fit_on(tiles, edge, tile) }
  claim every tile: Tile {
    if is_fit_on(whole.tiles(), edge, tile) { is_fit_on(tiles, edge, tile) }
  } by {
    a_fit_fits_among_fewer(whole.tiles(), tiles, tile)
  }

  if whole.tiles().first_where(tile => tile.has_side(edge)) is some(tile) {
    a_laid_tile_fits_among_the_others(whole.floor, tiles, tile)
  }
}

proof fn a_fatal_choice_stays_fatal(original: Growth, growth: Growth, number: Size) {
  require has_gone_on_from(growth, original) and number <= original.decisions.size
  require leads_to_a_hole(tiles_kept(original, number))
  require every kept in 0..number { is_sound(tiles_kept(original, kept)) }
  claim is_fatal_choice(growth, number)

  prove every k, id in original.decisions {
    growth.origins[id] == :chosen(k + 1) and k < growth.decisions.size and growth.decisions[k] == id
  }
}
