// Finds where a floor with a hole went wrong. It takes the choices back from a copy, the latest
// first, and each time leaves the copy to grow. It goes a little at a time, so that a large floor
// doesn't hold up a frame.
import ./growth { Growth }

// The fatal choice is the first after which the floor, left to grow, has a hole or comes to one.
pub type Culprit = seed | choice(number: Int)

// The `trial` is being taken back to its first `kept` choices, or else is growing from them.
// `fewest` is the least number of choices that has been seen to lead to a hole.
pub type Hindsight { trial: Growth, kept: Size, fewest: Size, is_finished: Bool = false }

pub fn Hindsight.new(growth: Growth) -> Hindsight {
  proved require not growth.holes.edges.is_empty()

  Hindsight { trial: growth, kept: growth.decisions.size, fewest: growth.decisions.size }
}

// This is none until the search has finished.
pub fn Hindsight.culprit(self) -> Culprit? {
  if not @is_finished { return none }
  if @fewest == 0 { :seed } else { :choice(@fewest) }
}

// Goes on for about as long as this many steps of growth take.
pub fn Hindsight.search(edit self, steps: Int) {
  var left = steps
  while left > 0 and not @is_finished {
    if @trial.decisions.size > @kept {
      left -= @take_back(left)
    } else if @trial.holes.edges.is_empty() and @trial.backlog() > 0 {
      @trial.step()
      left -= 1
    } else {
      @judge_trial()
    }
  }
}

// Lifts this many tiles at most, and returns how many tiles and open edges it had to handle.
fn Hindsight.take_back(edit self, most: Int) -> Int {
  size = @trial.tiles().size
  lifts = min(most, size - @trial.decisions[@kept])
  @trial.rewind_to(size - lifts)
  lifts + @trial.backlog()
}

// A pause with no hole clears all the earlier choices too. Running out of a shape doesn't, since
// with fewer choices the stock might have lasted as far as a hole.
fn Hindsight.judge_trial(edit self) {
  has_hole = not @trial.holes.edges.is_empty()
  if has_hole { @fewest = @kept }
  if @kept > 0 and (has_hole or @trial.floor.stock.is_spent()) {
    @kept -= 1
  } else {
    @is_finished = true
  }
}
