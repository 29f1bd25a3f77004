// Stop at first hole: the switch, the stop itself, and the `past`, which tells a hole that's new
// from one that the floor had before it was opened.
part of world

pub fn World.set_stops_at_first_hole(edit self, is_on: Bool) {
  claim identical(self, World { ..old self, stops_at_first_hole: is_on })

  @stops_at_first_hole = is_on
}

// This is called at the very step that gilds a floor's first edge. A hole that comes back on an
// errand isn't run into, and nor is one in the floor's past.
fn World.meet_the_first_hole(edit self) {
  if @stops_at_first_hole and @errand is none and not @past.includes(@arrivals.size) {
    @is_held = true
    @trace_first_hole()
  }
}

// Once a choice has been made, taken back or redone, it's another floor, and any hole is new.
fn World.forget_the_past(edit self) { @past = no_past }

// A floor that doesn't say how far it had come has caught up once its tiles glow.
fn World.end_an_unknown_past(edit self) {
  if @past == :unknown { @past = no_past }
}

// As in the recipe, any errand counts as done, so a hole that it will lift hasn't been met, and one
// that it will pass has.
pub fn World.past_for_a_reload(self) -> Past {
  first = @growth.holes.edges.first()?.tile_count
  errand = @errand else return if first is some(count) { :reached(count) } else { @past }
  if first is some(count) and count <= @tiles_to_reach(errand) { return :reached(count) }
  if errand.purpose == :opening { return @past }

  // An errand ends as soon as it has its last tile. A hole that appears at that very count comes
  // after it, and is run into, so the past has to end one tile short.
  :reached(errand.tiles - 1)
}

// The rest of this file is for the claims, which compare a world with what it was `before`.

// The switch was on, there was no errand, and a first hole has come that isn't in the past.
spec fn World.has_run_into_a_hole(self, before: World) -> Bool {
  before.stops_at_first_hole
    and before.errand is none
    and before.growth.holes.edges.is_empty()
    and has_a_new_hole(@growth, before.past)
}

spec fn has_a_new_hole(growth: Growth, past: Past) -> Bool {
  growth.holes.edges.first() is some(dead) and not past.includes(dead.tile_count)
}

spec fn World.is_stopped_at_the_first_hole(self) -> Bool {
  @is_held and traces_a_fresh_hole(@trace, @growth)
}

// It's the floor's first, and not one tile has been laid since it appeared.
spec fn traces_a_fresh_hole(trace: Trace?, growth: Growth) -> Bool {
  growth.holes.edges.first() is some(dead)
    and dead.tile_count == growth.tiles().size
    and trace?.ancestry.subject == some(:hole(dead))
}

// It has stopped if it has run into a hole, and otherwise its hold and its trace are as they were.
spec fn World.stops_just_for_a_hole(self, before: World) -> Bool {
  if @has_run_into_a_hole(before) {
    @is_stopped_at_the_first_hole()
  } else {
    @is_held == before.is_held and identical(@trace, before.trace)
  }
}

// It hasn't let go, and has held growth only to stop at a hole that it has run into.
spec fn World.holds_only_to_stop(self, before: World) -> Bool {
  if @is_held != before.is_held {
    @has_run_into_a_hole(before) and @is_stopped_at_the_first_hole()
  }
}

// No trace has started or ended, except at a stop. An errand may lift every hole in the frame that
// it ends in, and growth may then come to a new first one.
spec fn World.traces_only_to_stop(self, before: World) -> Bool {
  if @subject() != before.subject() {
    @stops_at_first_hole
      and @is_stopped_at_the_first_hole()
      and has_a_new_hole(@growth, before.past)
      and (before.errand is not none or before.growth.holes.edges.is_empty())
  }
}

// It hasn't forgotten how far a reloaded floor had come.
spec fn World.keeps_its_past(self, before: World) -> Bool {
  @past == before.past or (before.past == :unknown and @past == no_past and @offer is not none)
}
