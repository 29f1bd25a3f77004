// Finds where a floor with a hole went wrong. It takes the choices back from a copy, the latest
// first, and each time leaves the copy to grow. It goes a little at a time, so that a large floor
// doesn't hold up a frame.
import ./growth { Growth }
import ./tile { Tile }

part proofs/search

// The floor began with these tiles, and all the rest were forced, in whatever order.
pub spec fn has_grown_from(growth: Growth, start: [Tile]) -> Bool {
  start.is_prefix_of(growth.tiles())
    and every id in start.size..growth.origins.size { growth.origins[id] is :forced(_) }
}

pub spec fn leads_to_a_hole(start: [Tile]) -> Bool {
  opaque

  any growth: Growth {
    has_grown_from(growth, start) and not growth.holes.edges.is_empty()
  }
}

pub spec fn may_run_out_unharmed(start: [Tile]) -> Bool {
  opaque

  any growth: Growth {
    has_grown_from(growth, start) and is_at_rest(growth) and growth.floor.stock.is_spent()
  }
}

spec fn is_at_rest(growth: Growth) -> Bool {
  growth.backlog() == 0 and growth.holes.edges.is_empty()
}

// Growth that runs out of a shape without a hole counts as having none.
pub spec fn is_sound(start: [Tile]) -> Bool {
  not leads_to_a_hole(start) or may_run_out_unharmed(start)
}

// The tiles that are left if just this many choices are kept.
pub spec fn tiles_kept(growth: Growth, kept: Size) -> [Tile] {
  if kept < growth.decisions.size {
    growth.tiles()[..growth.decisions[kept]]
  } else {
    growth.tiles()
  }
}

// The fatal choice is the first after which the floor, left to grow, has a hole or comes to one.
// The seed takes its place if that alone leads to a hole.
pub type FatalChoice = seed | choice(number: Int)

// A hole follows from the floor as it was at some time when it had just this many choices, and
// from none that undoing this choice or an earlier one would leave. Zero stands for the seed.
pub spec fn is_fatal_choice(growth: Growth, number: Int) -> Bool {
  0 <= number <= growth.decisions.size
    and (every kept in 0..number { is_sound(tiles_kept(growth, kept)) })
    and any count in 0..=tiles_kept(growth, number).size {
      (number == 0 or growth.decisions[number - 1] < count)
        and leads_to_a_hole(growth.tiles()[..count])
    }
}

// Nothing has been taken back since it was the `earlier` floor.
pub spec fn has_gone_on_from(growth: Growth, earlier: Growth) -> Bool {
  earlier.tiles().is_prefix_of(growth.tiles()) and earlier.origins.is_prefix_of(growth.origins)
}

// The `trial` is being taken back to its first `kept` choices, or else is growing from them.
// `fewest` is the least number of choices that has been seen to lead to a hole.
pub type Search {
  pub readonly original: ProofOnly<Growth>,
  trial: Growth,
  kept: Size,
  fewest: Size,
  is_finished: Bool = false,
}
  claim @kept <= @fewest <= @original.decisions.size
  claim @trial.decisions.is_prefix_of(@original.decisions) and @kept <= @trial.decisions.size
  claim tiles_kept(@original, @kept).is_prefix_of(@trial.tiles())
  claim if @trial.decisions.size == @kept { has_grown_from(@trial, tiles_kept(@original, @kept)) }
  claim leads_to_a_hole(tiles_kept(@original, @fewest))
  claim every count in 0..@fewest {
    if @is_finished or count > @kept { is_sound(tiles_kept(@original, count)) }
  }

pub fn Search.new(growth: Growth) -> Search {
  proved require not growth.holes.edges.is_empty()
  claim identical(result.original, growth)

  count = growth.decisions.size
  Search { original: proof_only(growth), trial: growth, kept: count, fewest: count }
}

// This is none until the search has finished.
pub fn Search.fatal_choice(self) -> FatalChoice? {
  claim every growth: Growth {
    if result is some(fatal) and has_gone_on_from(growth, @original) {
      is_fatal_choice(growth, if fatal is :choice(number) { number } else { 0 })
    }
  } by {
    a_fatal_choice_stays_fatal(@original, growth, @fewest)
  }

  if not @is_finished { return none }
  if @fewest == 0 { :seed } else { :choice(@fewest) }
}

// Goes on for about as long as this many steps of growth take.
pub fn Search.advance(edit self, steps: Int) {
  claim identical(@original, old @original)

  var left = steps
  while left > 0 and not @is_finished {
    if @trial.decisions.size > @kept {
      left -= @take_back(left)
    } else if @trial.holes.edges.is_empty() and @trial.backlog() > 0 {
      @trial.step()
      left -= 1
    } else {
      @judge_trial()
    }
  }
}

// Lifts this many tiles at most, and returns how many that was.
fn Search.take_back(edit self, most: Int) -> Int {
  proved require @trial.decisions.size > @kept and most > 0

  size = @trial.tiles().size
  lifts = min(most, size - @trial.decisions[@kept])
  @trial.rewind_to(size - lifts)
  lifts
}

// A pause with no hole clears all the earlier choices too. Running out of a shape doesn't, since
// with fewer choices the stock might have lasted as far as a hole.
fn Search.judge_trial(edit self) {
  proved require @trial.decisions.size == @kept and not @is_finished
  proved require @trial.backlog() == 0 or not @trial.holes.edges.is_empty()

  proof a_trial_tells(@original, @kept, @trial)
  has_hole = not @trial.holes.edges.is_empty()
  if has_hole { @fewest = @kept }
  if @kept > 0 and (has_hole or @trial.floor.stock.is_spent()) {
    @kept -= 1
  } else {
    @is_finished = true
  }
}
