// The floor that was changed last, and those that were set aside.
import ./keepsake { Keepsake }

const most_earlier = 10

// The newest of the `earlier` floors comes first.
pub type Shelf { pub readonly latest: Keepsake?, pub readonly earlier: List<Keepsake> = [] }
  claim @earlier.size <= 10
  claim every k, floor in @earlier {
    has_a_choice(floor) and every newer in 0..k { not are_one_floor(@earlier[newer], floor) }
  }

fn has_a_choice(floor: Keepsake) -> Bool { not floor.recipe.choices.is_empty() }

// A hold or a glaze doesn't make another floor.
fn are_one_floor(a: Keepsake, b: Keepsake) -> Bool {
  a.recipe.seed == b.recipe.seed and a.recipe.choices == b.recipe.choices
}

pub fn Shelf.new(take latest: Keepsake?, earlier: [Keepsake]) -> Shelf {
  var shelf = Shelf { latest }
  for floor in reverse earlier { shelf.set_aside(floor) }
  shelf
}

// Saves a change to the floor that's being played.
pub fn Shelf.keep(edit self, floor: Keepsake) {
  claim @latest == floor and @earlier == old @earlier

  @latest = floor
}

// The floor is the latest, or is on the list.
spec fn Shelf.has(self, floor: Keepsake) -> Bool {
  (@latest is some(latest) and are_one_floor(latest, floor))
    or any listed in @earlier { are_one_floor(listed, floor) }
}

// No floor that has a choice has been lost, unless ten newer ones are listed.
spec fn Shelf.has_lost_nothing(self, before: Shelf, left: Keepsake) -> Bool {
  (not has_a_choice(left) or @has(left))
    and (if before.latest is some(latest) { not has_a_choice(latest) or @has(latest) })
    and every k, floor in before.earlier {
      @has(floor)
        or (@earlier.size == 10 and every listed in @earlier {
          listed == left or listed == before.latest or before.earlier[..k].has(listed)
        })
    }
}

// The floors that were set aside head the list, each with its own hold and glaze. Every change is
// saved as it's made, so no floor that's left was changed after the latest.
spec fn Shelf.lists_the_newer_first(self, before: Shelf, left: Keepsake, to: Keepsake) -> Bool {
  if before.latest is some(newer) and is_set_aside_for(newer, to) {
    @earlier.get(0) == newer
      and if is_set_aside_for(left, to) and not are_one_floor(left, newer) {
        @earlier.get(1) == left
      }
  } else {
    if is_set_aside_for(left, to) { @earlier.get(0) == left }
  }
}

spec fn is_set_aside_for(floor: Keepsake, to: Keepsake) -> Bool {
  has_a_choice(floor) and not are_one_floor(floor, to)
}

// Leaves one floor for another. The latest floor is set aside too, since it may be another tab's.
pub fn Shelf.move_on(edit self, from: Keepsake, to: Keepsake) {
  claim @latest == to and @has_lost_nothing(old self, from)
  claim @lists_the_newer_first(old self, from, to)
  claim every listed in @earlier { old @earlier.has(listed) or not are_one_floor(listed, to) }

  if not are_one_floor(from, to) { @set_aside(from) }
  if @latest is some(other) and not are_one_floor(other, to) { @set_aside(other) }
  @latest = to
}

// The floor comes off the list first, so that a full list has room for the one that's left.
pub fn Shelf.go_back(edit self, from: Keepsake, to: Keepsake) {
  claim @latest == to and @has_lost_nothing(old self, from)
  claim @lists_the_newer_first(old self, from, to)
  claim every listed in @earlier { not are_one_floor(listed, to) }

  @take_off(to)
  @move_on(from, to)
}

// It takes the place of its own entry, or else of the oldest on a full list.
fn Shelf.set_aside(edit self, floor: Keepsake) {
  spec gone = old @earlier.find_where(other => are_one_floor(other, floor)) else 9

  claim @latest == old @latest
  claim @earlier
    == if not has_a_choice(floor) {
      old @earlier
    } else if gone < old @earlier.size {
      [floor] + old @earlier.without(gone)
    } else {
      [floor] + old @earlier
    }

  if not has_a_choice(floor) { return }
  position = @earlier.find_where(other => are_one_floor(other, floor)) else most_earlier - 1
  if position < @earlier.size { _ = @earlier.remove(position) }
  @earlier.insert(0, floor)
}

fn Shelf.take_off(edit self, floor: Keepsake) {
  @earlier.retain(other => not are_one_floor(other, floor))
}
