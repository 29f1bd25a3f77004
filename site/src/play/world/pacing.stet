// Takes the steps of growth, at a pace that can be watched.
part of world

// This keeps a frame short on a large floor.
const most_steps_a_second = 7000

// A larger floor grows faster, so that it takes a few seconds to double at any size.
fn World.grow(edit self, seconds: F32) {
  proved require not @is_held and @errand is none
  claim has_grown(old @growth, @growth) and @growth.decisions == old @growth.decisions
  claim identical(self, World {
    ..old self,
    growth: @growth,
    arrivals: @arrivals,
    gilded_at: @gilded_at,
    steps_due: @steps_due,
    is_held: @is_held,
    trace: @trace,
  })

  claim @stops_just_for_a_hole(old self)

  steps_a_second = min(90 + @arrivals.size / 2, most_steps_a_second)

  // A single row of tiles is held to a speed that the eye can follow along the edge.
  @steps_due += F32(min(steps_a_second, @growth.backlog() * 70)) * seconds
  while @steps_due >= 1 {
    @steps_due -= 1
    @take_a_step()
    if @is_held {
      // The rest of this frame's steps are dropped, or they'd come in a rush on letting go.
      @steps_due = 0
      return
    }
  }
}

// Takes all the steps that lay nothing, up to the next one that would. A floor that has been held
// at some count of tiles is then the same, whichever step it was held at.
fn World.settle(edit self) {
  proved require @offer is none
  claim identical(self, World {
    ..old self,
    growth: @growth,
    gilded_at: @gilded_at,
    is_held: @is_held,
    trace: @trace,
  })

  claim @has_only_gilded(old self)
  claim @growth.is_settled()
  claim if old @growth.is_settled() { identical(self, old self) }
  claim @stops_just_for_a_hole(old self)

  while not @growth.is_settled() { @take_a_step() }
}

// Every step of growth is taken here, so this is the only place where a hole can appear.
fn World.take_a_step(edit self) {
  proved require @offer is none or @growth.backlog() == 0
  claim has_grown(old @growth, @growth) and @growth.decisions == old @growth.decisions
  claim @arrivals.size <= old @arrivals.size + 1
  claim if not old @growth.is_settled() { @has_only_gilded(old self) }
  claim (old @growth.holes.edges).is_prefix_of(@growth.holes.edges)
  claim every dead in @growth.holes.edges[old @gilded_at.size..] {
    dead.tile_count == @arrivals.size == old @arrivals.size
  }

  claim identical(self, World {
    ..old self,
    growth: @growth,
    arrivals: @arrivals,
    gilded_at: @gilded_at,
    is_held: @is_held,
    trace: @trace,
  })

  claim @stops_just_for_a_hole(old self)

  @growth.step()
  if @growth.tiles().size > @arrivals.size { record_arrival(edit @arrivals, @growth, @time) }
  if @growth.holes.edges.size > @gilded_at.size {
    @gilded_at.push(@time)
    if @gilded_at.size == 1 { @meet_the_first_hole() }
  }
}

// Any tiles that have been added were forced.
pub spec fn has_grown(before: Growth, after: Growth) -> Bool {
  before.tiles().is_prefix_of(after.tiles())
    and before.origins.is_prefix_of(after.origins)
    and every id in before.origins.size..after.origins.size { after.origins[id] is :forced(_) }
}

spec fn World.has_the_tiles_of(self, before: Growth) -> Bool {
  @growth.tiles() == before.tiles()
    and @growth.origins == before.origins
    and @growth.decisions == before.decisions
}

// No tile has been laid, though more edges may have been gilded.
spec fn World.has_only_gilded(self, before: World) -> Bool {
  @has_the_tiles_of(before.growth)
    and identical(@arrivals, before.arrivals)
    and before.growth.holes.edges.is_prefix_of(@growth.holes.edges)
    and every dead in @growth.holes.edges[before.gilded_at.size..] {
      dead.tile_count == @arrivals.size
    }
}
