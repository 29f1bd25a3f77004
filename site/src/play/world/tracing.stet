// The trace that's showing, and the search for the fatal choice that goes with a hole's.
part of world

// The search doesn't make up for a slow frame, which would only make the next one slower.
const search_steps_a_second = 20_000
const most_search_steps_a_frame = 500

pub spec fn World.subject(self) -> Subject? { @trace?.ancestry.subject }

// The first hole is the one to ask about, since it may have caused the rest.
pub fn World.trace_first_hole(edit self) {
  if @errand is none and @growth.holes.edges.first() is some(dead) {
    @trace = Trace(@growth, :hole(dead), @time)
  }
}

pub fn World.end_trace(edit self) { @trace = none }

// The pixel that a traced hole is at.
pub fn World.traced_hole(self) -> Vec2? {
  trace = try @trace
  if trace.ancestry.subject is :hole(_) { @camera.pixel_of(trace.place) } else { none }
}

fn World.go_on_tracing(edit self, seconds: F32) {
  claim identical(self, World { ..old self, trace: @trace, search: @search })
  claim @subject() == old @subject()

  if edit @trace is some(trace) { trace.step(@growth, seconds) }
  if @trace?.ancestry.subject is some(:hole(_)) { @search_for_the_fatal_choice(seconds) }
}

fn World.search_for_the_fatal_choice(edit self, seconds: F32) {
  proved require @subject() is some(:hole(_))
  claim identical(self, World { ..old self, search: @search })

  if @search is none { @search = Search(@growth) }
  if edit @search is some(search) {
    search.advance((search_steps_a_second * seconds).to_int_clamped(0, most_search_steps_a_frame))
  }
}
