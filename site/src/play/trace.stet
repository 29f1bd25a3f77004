// A trace that a person has asked for, which spreads backward across the floor as they watch.
import shading { Vec2, sqrt }
import ../rules/ancestry { Ancestry, Subject }
import ../rules/growth { Growth, Origin }
import ./instant { Instant }
import ./places { center_of, middle_of }

// A chain of causes, which runs from the seed or a choice to the subject.
pub data Thread { origin: Origin, places: List<Vec2> }

// `place` is where the subject is.
pub type Trace {
  pub readonly ancestry: Ancestry,
  pub readonly place: Vec2,
  pub readonly began: Instant,
  pub readonly threads: List<Thread> = [],
  generations_due: F32 = 0,
}

pub fn Trace.new(growth: Growth, subject: Subject, time: Instant) -> Trace {
  proved require if subject is :hole(dead) { growth.holes.edges.has(dead) }
  claim result.ancestry.subject == subject

  place = match subject {
    :hole(dead) => middle_of(dead.edge)
    :tile(id) => center_of(growth.tiles()[id])
  }

  var trace = Trace { ancestry: Ancestry(growth, subject), place, began: time }
  trace.add_threads(growth, 0)
  trace
}

pub fn Trace.step(edit self, growth: Growth, seconds: F32) {
  claim @ancestry.subject == old @ancestry.subject

  known = @ancestry.ancestors.size
  @generations_due += min(12 + 3 * sqrt(F32(known)), 120) * seconds
  while @generations_due >= 1 {
    @generations_due -= 1
    @ancestry.go_back_a_generation(growth)
  }

  @add_threads(growth, known)
}

// Each choice gets a thread, and the whole seed gets one.
fn Trace.add_threads(edit self, growth: Growth, first_position: Int) {
  for position in first_position..@ancestry.ancestors.size {
    origin = growth.origins[@ancestry.ancestors[position].id]
    if origin is :forced(_) or @threads.any(thread => thread.origin == origin) { continue }
    centers = @ancestry.line_from(position).map(id => center_of(growth.tiles()[id]))
    @threads.push(Thread { origin, places: rounded(rounded(centers + [@place])) })
  }
}

// Cuts the corners of a path, and keeps its ends.
fn rounded(path: [Vec2]) -> List<Vec2> {
  var places: List<Vec2> = [path[0]]
  for k in 1..path.size {
    places.extend([path[k - 1].mix(path[k], 0.3), path[k - 1].mix(path[k], 0.7)])
  }

  places.push(path[path.size - 1])
  places
}
