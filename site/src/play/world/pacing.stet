// Takes the steps of growth, at a pace that can be watched.
part of world

// This keeps a frame short on a large floor.
const most_steps_a_second = 7000

// A larger floor grows faster, so that it takes a few seconds to double at any size.
fn World.grow(edit self, seconds: F32) {
  proved require not @is_held and @errand is none
  claim has_grown(old @growth, @growth) and @growth.decisions == old @growth.decisions
  claim identical(self, World {
    ..old self,
    growth: @growth,
    arrivals: @arrivals,
    gilded_at: @gilded_at,
    steps_due: @steps_due,
    is_held: @is_held,
    trace: @trace,
  })

  claim if @stops_at_first_hole
      and old @growth.holes.edges.is_empty()
      and has_a_new_hole(@growth, @past) {
    @is_stopped_at_the_first_hole()
  } else {
    not @is_held and identical(@trace, old @trace)
  }

  steps_a_second = min(90 + @arrivals.size / 2, most_steps_a_second)

  // A single row of tiles is held to a speed that the eye can follow along the edge.
  @steps_due += F32(min(steps_a_second, @growth.backlog() * 70)) * seconds
  while @steps_due >= 1 {
    @steps_due -= 1
    was_awaiting = @awaits_a_hole()
    @take_a_step()
    if was_awaiting and not @growth.holes.edges.is_empty() {
      // The rest of this frame's steps are dropped, or they'd come in a rush on letting go.
      (@is_held, @steps_due) = (true, 0)
      @trace_first_hole()
      return
    }
  }
}

fn World.take_a_step(edit self) {
  proved require not @is_held or @errand is not none
  claim has_grown(old @growth, @growth) and @growth.decisions == old @growth.decisions
  claim @arrivals.size <= old @arrivals.size + 1
  claim (old @growth.holes.edges).is_prefix_of(@growth.holes.edges)
  claim every dead in @growth.holes.edges[old @gilded_at.size..] {
    dead.tile_count == @arrivals.size == old @arrivals.size
  }

  claim identical(self, World {
    ..old self,
    growth: @growth,
    arrivals: @arrivals,
    gilded_at: @gilded_at,
  })

  @growth.step()
  if @growth.tiles().size > @arrivals.size { record_arrival(edit @arrivals, @growth, @time) }
  if @growth.holes.edges.size > @gilded_at.size { @gilded_at.push(@time) }
}

fn World.settle(edit self) {
  proved require @offer is none
  claim identical(self, World { ..old self, growth: @growth, gilded_at: @gilded_at })
  claim @has_the_tiles_of(old @growth)
    and (old @growth.holes.edges).is_prefix_of(@growth.holes.edges)
  claim @growth.is_settled() and (old @growth.backlog() > 0 or identical(@growth, old @growth))
  claim every dead in @growth.holes.edges[old @gilded_at.size..] {
    dead.tile_count == @arrivals.size
  }

  @growth.settle()
  @gilded_at.grow_by(@growth.holes.edges.size - @gilded_at.size, @time)
}

// Any tiles that have been added were forced.
pub spec fn has_grown(before: Growth, after: Growth) -> Bool {
  before.tiles().is_prefix_of(after.tiles())
    and before.origins.is_prefix_of(after.origins)
    and every id in before.origins.size..after.origins.size { after.origins[id] is :forced(_) }
}

spec fn World.has_the_tiles_of(self, before: Growth) -> Bool {
  @growth.tiles() == before.tiles()
    and @growth.origins == before.origins
    and @growth.decisions == before.decisions
}
