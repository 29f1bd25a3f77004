// What a browser keeps: the floor that was changed last, and those that were set aside.
import json { Json }
import ./keepsake { Keepsake }

const most_earlier = 10

// The shelf as it's stored. Each floor is a code, so damage to one doesn't spoil the others.
pub data Stored { latest: Text? = none, earlier: List<Text> = [] }
Stored is Json

pub fn Stored.is_damaged(self) -> Bool {
  (@latest is some(code) and Keepsake.from_code(code) is none)
    or @earlier.any(code => Keepsake.from_code(code) is none)
}

// The newest of the `earlier` floors comes first.
pub type Shelf { pub readonly latest: Keepsake?, pub readonly earlier: List<Keepsake> = [] }
  claim @earlier.size <= 10
  claim every k, floor in @earlier {
    has_a_choice(floor) and every newer in 0..k { not are_one_floor(@earlier[newer], floor) }
  }

fn has_a_choice(floor: Keepsake) -> Bool { not floor.recipe.choices.is_empty() }

// A hold or a glaze doesn't make another floor.
fn are_one_floor(a: Keepsake, b: Keepsake) -> Bool {
  a.recipe.seed == b.recipe.seed and a.recipe.choices == b.recipe.choices
}

pub fn Shelf.new(stored: Stored) -> Shelf {
  var shelf = Shelf {
    latest: if stored.latest is some(code) { Keepsake.from_code(code) } else { none },
  }

  for code in reverse stored.earlier {
    if Keepsake.from_code(code) is some(floor) { shelf.set_aside(floor) }
  }

  shelf
}

pub fn Shelf.stored(self) -> Stored {
  Stored {
    latest: @latest.map(floor => floor.code()),
    earlier: @earlier.map(floor => floor.code()),
  }
}

// Saves a change to the floor that's being played.
pub fn Shelf.keep(edit self, floor: Keepsake) { @latest = floor }

// Leaves one floor for another. The latest floor is set aside too, since it may be another tab's.
pub fn Shelf.move_on(edit self, from: Keepsake, to: Keepsake) {
  if @latest is some(other) and not are_one_floor(other, to) { @set_aside(other) }
  if not are_one_floor(from, to) { @set_aside(from) }
  @latest = to
}

// The floor comes off the list first, so that a full list has room for the one that's left.
pub fn Shelf.go_back(edit self, from: Keepsake, to: Keepsake) {
  @take_off(to)
  @move_on(from, to)
}

fn Shelf.set_aside(edit self, floor: Keepsake) {
  if not has_a_choice(floor) { return }
  others = @earlier.filter(other => not are_one_floor(other, floor))
  @earlier = [floor] + others[..min(others.size, most_earlier - 1)]
}

fn Shelf.take_off(edit self, floor: Keepsake) {
  @earlier.retain(other => not are_one_floor(other, floor))
}
