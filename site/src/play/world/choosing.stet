// Which tiles glow and when, and laying the one that a person picks.
part of world

// The tiles that a person may pick from, and when they began to glow.
pub data Offer { tiles: List<Tile>, since: Instant }

pub fn World.offers(self, tile: Tile) -> Bool { @offer is some(offer) and offer.tiles.has(tile) }

// The floor is as it was `before`, but for this tile, which is the latest choice.
pub spec fn World.has_chosen(self, tile: Tile, before: Growth) -> Bool {
  @growth.tiles() == before.tiles() + [tile]
    and @growth.origins == before.origins + [:chosen(@growth.decisions.size)]
}

pub fn World.choose(edit self, tile: Tile) {
  claim if (old self).offers(tile) {
    @has_chosen(tile, old @growth) and not @can_redo() and @past == no_past
  } else {
    identical(self, old self)
  }

  if not @offers(tile) { return }
  @offer = none
  @forget_the_past()
  @end_trace()
  @line.truncate(@growth.decisions.size)
  @line.push(Choice { count: @arrivals.size, tile })
  _ = @lay_next_choice()  // A glowing tile is never refused.
  @get_ready_for_a_choice()
}

// Returns false if the floor refuses it.
fn World.lay_next_choice(edit self) -> Bool {
  spec next = (old @line)[old @growth.decisions.size]

  proved require @offer is none and @growth.is_settled()
  proved require @line.get(@growth.decisions.size)?.count == @arrivals.size

  claim result == is_choice(old @growth.floor, next.tile)
  claim if result {
    @has_chosen(next.tile, old @growth) and @growth.decisions.size == old @growth.decisions.size + 1
  } else {
    identical(self, old self)
  }

  claim identical(self, World {
    ..old self,
    growth: @growth,
    arrivals: @arrivals,
    rests_until: @rests_until,
  })

  was_paused = @growth.backlog() == 0
  if not @growth.choose(@line[@growth.decisions.size].tile) { return false }
  record_arrival(edit @arrivals, @growth, @time, ends_a_pause: was_paused)
  @rests_until = @time.plus(rest_seconds / 2)
  true
}

// While growth is held, every tile that fits is on offer, so a person can lay several in a row.
pub fn World.toggle_hold(edit self) {
  claim @is_held != old @is_held and @has_the_tiles_of(old @growth)

  @is_held = not @is_held
  if not @is_held and @growth.backlog() > 0 { @offer = none }
  @get_ready_for_a_choice()
}

// Growth has paused or is held, and no errand is under way.
pub spec fn World.is_time_to_choose(self) -> Bool {
  @errand is none and (@is_held or @growth.backlog() == 0)
}

// Makes the choices glow, if it's time to. Growth settles first, so that the floor is the same
// whichever step it was held at.
fn World.get_ready_for_a_choice(edit self) {
  claim identical(self, World {
    ..old self,
    offer: @offer,
    growth: @growth,
    gilded_at: @gilded_at,
    trace: @trace,
    past: @past,
  })

  claim @has_only_gilded(old self)
  claim if old @offer is not none or not old @is_time_to_choose() { identical(self, old self) }
  claim if @is_time_to_choose() { @offer is not none }
  claim @keeps_its_past(old self)
  claim @stops_just_for_a_hole(old self)

  is_time = (@is_held or @growth.backlog() == 0) and @errand is none
  if not is_time or @offer is not none { return }
  @settle()
  @end_an_unknown_past()
  @offer = Offer { tiles: @choices_clockwise(), since: @time }
}

fn World.choices_clockwise(self) -> List<Tile> {
  middle = extent_of(@arrivals).middle()
  @growth.choices().sorted_by(tile => {
    offset = center_of(tile) - middle
    offset.y.atan2(offset.x)
  })
}
