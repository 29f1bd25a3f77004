// Taking back, redoing and opening. Each is an errand, which lifts or lays tiles over many frames,
// until the floor has the choices and the tiles that it set out for.
part of world

// This keeps a frame short on a large floor.
const most_lifts_a_second = 15_000

// Tiles that have been laid before come back at a pace that would fill their floor in this time.
const replay_seconds = 1.5
const least_replayed_a_second = 400
const most_replayed_a_frame = 1000

pub type Purpose = taking_back | redoing | opening

// The floor is on its way to having just this many of its choices, and this many tiles.
pub data Errand { purpose: Purpose, choices: Size, tiles: Int }

spec fn is_in_line(errand: Errand, line: [Choice]) -> Bool {
  errand.choices <= line.size
    and (errand.purpose != :opening or errand.choices == line.size)
    and every k, choice in line { (k < errand.choices) == (choice.count < errand.tiles) }
}

// Sets out for the count that the floor was held at, or else for its last choice.
pub fn World.open(recipe: Recipe, past: Past = :unknown) -> World {
  claim result.is_opening() and not result.is_refused and result.recipe() == recipe
  claim every origin in result.growth.origins { origin == :seed }
  claim result.past == past and result.past_for_a_reload() == past

  var world = World(recipe.seed)
  choices = recipe.choices
  tiles = recipe.held_at else choices.last().map(last => last.count + 1) else world.arrivals.size
  world.line = choices
  world.errand = Errand { purpose: :opening, choices: choices.size, tiles }
  world.is_held = recipe.held_at is not none
  world.past = past
  world
}

pub fn World.is_opening(self) -> Bool { @errand?.purpose == some(:opening) }

// Any errand counts as done.
pub fn World.recipe(self) -> Recipe {
  count = @errand?.tiles else @arrivals.size
  Recipe(@seed, @line[..@planned_choice_count()], if @is_held { count } else { none })
}

// How many choices there will be, once any errand is done.
pub fn World.planned_choice_count(self) -> Size { @errand?.choices else @growth.decisions.size }

pub fn World.can_take_back(self) -> Bool { @planned_choice_count() > 0 and not @is_opening() }

pub fn World.can_redo(self) -> Bool { @planned_choice_count() < @line.size }

// Takes back the latest choice that isn't being taken back already.
pub fn World.take_back(edit self) {
  spec kept = old @planned_choice_count() - 1

  claim if kept >= 0 and not old @is_opening() {
    @is_bound_for(kept, @line[kept].count)
  } else {
    identical(self, old self)
  }

  if @can_take_back() { @take_back_from(@planned_choice_count()) }
}

// Takes back the choice with this number, and all that came after it.
pub fn World.take_back_from(edit self, number: Int) {
  claim if old @is_opening() {
    identical(self, old self)
  } else {
    @is_bound_for(number - 1, @line[number - 1].count)
  }

  if @is_opening() { return }
  @set_out(Errand { purpose: :taking_back, choices: number - 1, tiles: @line[number - 1].count })
}

// Brings back the earliest choice that's been taken back, or is being.
pub fn World.redo(edit self) {
  spec next = old @planned_choice_count()

  claim if next < @line.size and not old @is_opening() {
    @is_bound_for(next + 1, @line[next].count + 1)
  } else {
    identical(self, old self)
  }

  if not @can_redo() { return }
  next = @planned_choice_count()
  @set_out(Errand { purpose: :redoing, choices: next + 1, tiles: @line[next].count + 1 })
}

spec fn World.is_bound_for(self, choices: Int, tiles: Int) -> Bool {
  @errand is some(errand)
    and errand.choices == choices
    and errand.tiles == tiles
    and errand.purpose != :opening
    and @past == no_past
}

fn World.set_out(edit self, errand: Errand) {
  proved require is_in_line(errand, @line)

  @end_trace()
  @search = none
  @offer = none
  @errand = errand
  @forget_the_past()
}

// How many tiles the floor has to have for the errand's next choice, or else for its end.
fn World.tiles_to_reach(self, errand: Errand) -> Int {
  made = @growth.decisions.size
  if made < errand.choices { @line[made].count } else { errand.tiles }
}

// One frame never both lifts and lays, since the painter goes by the count of tiles.
fn World.run_errand(edit self, errand: Errand, seconds: F32) {
  proved require @errand == errand
  claim @has_furthered(errand, old self) and @is_held == old @is_held and @seed == old @seed
  claim @is_refused or (@line == old @line and @recipe() == old @recipe())

  goal = @tiles_to_reach(errand)
  if @arrivals.size > goal and errand.purpose != :opening {
    @rewind_toward(goal, seconds)
  } else if @arrivals.size > goal or not @replay(errand, seconds) {
    @line.truncate(@growth.decisions.size)
    (@errand, @is_refused) = (none, true)
  }

  if @arrivals.size == errand.tiles and @growth.decisions.size == errand.choices { @errand = none }
}

// Lays forced tiles, and each of the errand's choices at the count that it was made at. Returns
// false if growth pauses short of that count, or the choice isn't open there.
fn World.replay(edit self, errand: Errand, seconds: F32) -> Bool {
  proved require @errand == errand and @arrivals.size <= @tiles_to_reach(errand)
  claim @has_replayed(old @growth, errand)
  claim identical(self, World {
    ..old self,
    growth: @growth,
    arrivals: @arrivals,
    gilded_at: @gilded_at,
    rests_until: @rests_until,
  })

  pace = least_replayed_a_second + F32(errand.tiles) / replay_seconds
  end = min(
    @arrivals.size + (pace * seconds).to_int_clamped(1, most_replayed_a_frame),
    errand.tiles,
  )
  while @arrivals.size < end {
    invariant @arrivals.size <= @tiles_to_reach(errand)

    if @arrivals.size < @tiles_to_reach(errand) {
      if @growth.backlog() == 0 { return false }
      @take_a_step()
    } else {
      @settle()
      if not @lay_next_choice() { return false }
    }
  }

  true
}

fn World.rewind_toward(edit self, count: Int, seconds: F32) {
  proved require @errand is not none and count < @arrivals.size
  claim @has_rewound(old @growth, count)
  claim identical(self, World {
    ..old self,
    growth: @growth,
    arrivals: @arrivals,
    gilded_at: @gilded_at,
  })

  excess = @arrivals.size - count
  lifts = F32(min(80 + 3 * excess, most_lifts_a_second)) * seconds
  kept = @arrivals.size - lifts.to_int_clamped(1, excess)
  @growth.rewind_to(kept)
  @arrivals.truncate(kept)
  prove every arrival in @arrivals {
    arrival.era == 0 or (old @growth.decisions)[arrival.era - 1] < kept
  }

  @gilded_at.truncate(@growth.holes.edges.size)
}

// A frame lifts tiles or lays them. The errand goes on unless it's done, or has been refused.
spec fn World.has_furthered(self, errand: Errand, before: World) -> Bool {
  goal = before.tiles_to_reach(errand)
  is_done = @arrivals.size == errand.tiles and @growth.decisions.size == errand.choices
  if before.arrivals.size > goal and errand.purpose != :opening {
    @has_rewound(before.growth, goal) and @errand == if is_done { none } else { some(errand) }
  } else {
    @has_replayed(before.growth, errand)
      and if @errand is some(left) {
        left == errand and not is_done
      } else {
        is_done or @is_refused
      }
  }
}

// Some of the newest tiles have been lifted, and at least `count` are left.
pub spec fn World.has_rewound(self, before: Growth, count: Int) -> Bool {
  tiles = @growth.tiles()
  tiles.is_prefix_of(before.tiles())
    and @growth.origins.is_prefix_of(before.origins)
    and (every dead in before.holes.edges {
      @growth.holes.edges.has(dead) == (dead.tile_count <= tiles.size)
    })
    and count <= tiles.size < before.tiles().size
}

// Any tiles that have been added were forced, or are among the errand's choices.
spec fn World.has_replayed(self, before: Growth, errand: Errand) -> Bool {
  before.tiles().is_prefix_of(@growth.tiles())
    and before.origins.is_prefix_of(@growth.origins)
    and every id in before.origins.size..@growth.origins.size {
      id < errand.tiles and match @growth.origins[id] {
        :seed => false
        :chosen(number) => number <= errand.choices
        :forced(_) => true
      }
    }
}
