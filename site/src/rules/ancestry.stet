// Traces a hole or a tile back through the tiles that forced it, to the seed and the choices. It
// goes one generation at a time, so that a large floor doesn't hold up a frame.
import ./causes { causes_at }
import ./growth { Growth }
import ./holes { DeadEdge }
import ./patch { TileId }

pub type Subject = hole(DeadEdge) | tile(TileId)

// `heir` is the position of the ancestor that this one helped to force. It's none for those that
// the search began with.
pub data Ancestor { id: TileId, heir: Int? }

// The nearest ancestors come first, and the causes of the first `explained` have been looked up.
pub type Ancestry {
  pub readonly subject: Subject,
  pub readonly ancestors: List<Ancestor> = [],
  seen: Set<TileId> = Set(),
  explained: Int = 0,
}

pub fn Ancestry.new(growth: Growth, subject: Subject) -> Ancestry {
  claim result.subject == subject

  var ancestry = Ancestry { subject }
  nearest: List<TileId> = match subject {
    :hole(dead) => causes_at(growth.floor.patch, dead.edge, dead.tile_count)
    :tile(id) => [id]
  }

  for id in nearest { ancestry.meet(id, none) }
  ancestry
}

pub fn Ancestry.is_complete(self) -> Bool { @explained == @ancestors.size }

pub fn Ancestry.go_back_a_generation(edit self, growth: Growth) {
  generation_end = @ancestors.size
  for heir in @explained..generation_end {
    id = @ancestors[heir].id
    if growth.origins[id] is :forced(edge) {
      for cause in causes_at(growth.floor.patch, edge, id) { @meet(cause, heir) }
    }
  }

  @explained = generation_end
}

fn Ancestry.meet(edit self, id: TileId, heir: Int?) {
  if @seen.add(id) { @ancestors.push(Ancestor { id, heir }) }
}

// The numbers of the choices that have been reached, in order.
pub fn Ancestry.choices(self, growth: Growth) -> List<Int> {
  var numbers = List<Int>()
  for k, id in growth.decisions {
    if @seen.has(id) { numbers.push(k + 1) }
  }

  numbers
}

// A shortest chain of causes, from the ancestor at this position to the subject.
pub fn Ancestry.line_from(self, position: Int) -> List<TileId> {
  var line = List<TileId>(), next = some(position)
  while next is some(at) {
    line.push(@ancestors[at].id)
    next = @ancestors[at].heir
  }

  line
}
