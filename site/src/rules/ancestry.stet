// Traces a hole or a tile back through the tiles that forced it, to the seed and the choices. It
// goes one generation at a time, so that a large floor doesn't hold up a frame.
import ./causes { causes_at }
import ./growth { Growth }
import ./holes { DeadEdge }
import ./patch { TileId }

pub type Subject = hole(DeadEdge) | tile(TileId)

// `heir` is the position of the ancestor that this one helped to force. It's none for those that
// the search began with.
pub data Ancestor { id: TileId, heir: Int? }

// The nearest ancestors come first, and the causes of the first `explained` have been looked up.
pub type Ancestry {
  pub readonly subject: Subject,
  pub readonly ancestors: List<Ancestor> = [],
  seen: Set<TileId> = Set(),
  explained: Int = 0,
}
  claim every id: TileId {
    @seen.has(id) == any ancestor in @ancestors { ancestor.id == id }
  }
  // A tile is only ever blamed for one that came after it.
  claim every position, ancestor in @ancestors {
    if ancestor.heir is some(heir) { 0 <= heir < position and ancestor.id < @ancestors[heir].id }
  }
  // Nothing is blamed that was laid after the subject came about.
  claim every ancestor in @ancestors { may_lead_to(ancestor.id, @subject) }

spec fn may_lead_to(id: TileId, subject: Subject) -> Bool {
  match subject {
    :hole(dead) => id < dead.tile_count
    :tile(traced) => id <= traced
  }
}

pub fn Ancestry.new(growth: Growth, subject: Subject) -> Ancestry {
  proved require if subject is :hole(dead) { growth.holes.edges.has(dead) }
  claim result.subject == subject

  var ancestry = Ancestry { subject }
  nearest: List<TileId> = match subject {
    :hole(dead) => causes_at(growth.floor, dead.edge, dead.tile_count)
    :tile(id) => [id]
  }

  for id in nearest { ancestry.meet(id, none) }
  ancestry
}

pub fn Ancestry.is_complete(self) -> Bool { @explained == @ancestors.size }

pub fn Ancestry.go_back_a_generation(edit self, growth: Growth) {
  generation_end = @ancestors.size
  for heir in @explained..generation_end { @explain(heir, growth) }
  @explained = generation_end
}

fn Ancestry.explain(edit self, heir: Int, growth: Growth) {
  id = @ancestors[heir].id
  :forced(edge) = growth.origins[id] else return
  for cause in causes_at(growth.floor, edge, id) { @meet(cause, heir) }
}

fn Ancestry.meet(edit self, id: TileId, heir: Int?) {
  proved require may_lead_to(id, @subject)
  proved require if heir is some(at) { 0 <= at < @ancestors.size and id < @ancestors[at].id }

  if @seen.add(id) { @ancestors.push(Ancestor { id, heir }) }
}

// The numbers of the choices that have been reached, in order.
pub fn Ancestry.choices(self, growth: Growth) -> List<Int> {
  claim every number: Int {
    result.has(number)
      == any ancestor in @ancestors { growth.origins.get(ancestor.id) == some(:chosen(number)) }
  }

  claim every k in 1..result.size { result[k - 1] < result[k] }

  var numbers = List<Int>()
  for k, id in growth.decisions {
    invariant every number: Int {
      numbers.has(number) == (1 <= number <= k and @seen.has(growth.decisions[number - 1]))
    }

    if @seen.has(id) { numbers.push(k + 1) }
  }

  numbers
}

// A shortest chain of causes, from the ancestor at this position to the subject.
pub fn Ancestry.line_from(self, position: Int) -> List<TileId> {
  var line = List<TileId>(), next = some(position)
  while next is some(at) {
    line.push(@ancestors[at].id)
    next = @ancestors[at].heir
  }

  line
}
