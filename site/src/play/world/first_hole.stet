// Stop at first hole.
part of world

pub fn World.set_stops_at_first_hole(edit self, is_on: Bool) {
  claim identical(self, World { ..old self, stops_at_first_hole: is_on })

  @stops_at_first_hole = is_on
}

// Running into a hole now would hold growth, and trace it.
fn World.awaits_a_hole(self) -> Bool {
  @stops_at_first_hole and @growth.holes.edges.is_empty() and not @past.includes(@arrivals.size)
}

// As in the recipe, any errand counts as done, so a hole that it will lift hasn't been met, and one
// that it will pass has.
pub fn World.past_for_a_reload(self) -> Past {
  first = @growth.holes.edges.first()?.tile_count
  errand = @errand else return if first is some(count) { :reached(count) } else { @past }
  if first is some(count) and count <= @tiles_to_reach(errand) { return :reached(count) }
  if errand.purpose == :opening { @past } else { :reached(errand.tiles - 1) }
}

// Its first hole isn't one that it had before it was opened.
spec fn has_a_new_hole(growth: Growth, past: Past) -> Bool {
  growth.holes.edges.first() is some(dead) and not past.includes(dead.tile_count)
}

spec fn World.is_stopped_at_the_first_hole(self) -> Bool {
  @is_held and traces_a_fresh_hole(@trace, @growth)
}

// It's the floor's first, and not one tile has been laid since it appeared.
spec fn traces_a_fresh_hole(trace: Trace?, growth: Growth) -> Bool {
  growth.holes.edges.first() is some(dead)
    and dead.tile_count == growth.tiles().size
    and trace?.ancestry.subject == some(:hole(dead))
}
