// Where the labels of a trace go. Each stands at its tile if there's room, and otherwise moves
// aside on a line that leads back to it. All of this is in pixels of the window.
import math { tau }
import shading { Vec2, direction, vec2 }
import ./camera { Camera }
import ./places { Extent, center_of }
import ./world { World }

// That's ten choices, the seed and the fatal choice. Any more would bury the floor in lines, so
// they only move to keep clear of the panel and the hole.
const most_spread = 12

// Labels keep this far from one another, and from the dots on the tiles.
const gap = 4

// They keep this far from the middle of a traced hole.
const hole_gap = 12

// Labels that stand close to a crowd of dots block the way out for other lines. So wider berths are
// tried, until one works.
const berths: List<F32> = [20, 45, 75]

const reaches: List<F32> = [30, 50, 75, 105, 140, 180, 225, 275]
const headings = 24

// What can be wrong with a label's place, worst first. Its cost is the length of line that's worth
// adding to avoid it, and a place that has several faults costs their sum.
table Fault          | cost: Int {
  not_clear_of_panel | 1_000_000_000
  hides_the_hole     | 10_000_000
  hides_a_label      | 100_000
  hides_a_dot        | 20_000
  line_under_a_label | 2000
  near_another_dot   | 300
  lines_cross        | 100
  line_over_a_dot    | 20
}

// These sizes go with the fonts in style.css.
pub table Kind | height: F32 | letter: F32 | padding: F32 {
  choice       | 23          | 9           | 17
  seed         | 23          | 9           | 17
  fatal        | 30          | 11          | 21
}

pub data Pin { label: Text, kind: Kind, dot: Vec2, box: Extent, is_moved: Bool = false }

// The seed's pin hangs the other way, so that it doesn't cover the first choice's.
fn Pin.new(label: Str, kind: Kind, dot: Vec2) -> Pin {
  size = vec2(kind.padding + kind.letter * F32(label.size), kind.height)
  low = dot - if kind == :seed { vec2(size.x, 0) } else { vec2(0, size.y) }
  Pin { label, kind, dot, box: Extent { low, high: low + size } }
}

// There's a pin at the start of each of a trace's threads. The fatal choice has one whether or
// not a thread reaches it, which comes last so that it's on top.
pub fn pins_of(world: World, fatal: Int?) -> List<Pin> {
  trace = world.trace else return []
  var pins = List<Pin>()
  for thread in trace.threads {
    dot = world.camera.pixel_of(thread.places[0])
    if thread.origin is :chosen(number) {
      if number != fatal { pins.push(Pin("{number}", :choice, dot)) }
    } else {
      pins.push(Pin("Seed", :seed, dot))
    }
  }

  if fatal is some(number) {
    tile = world.growth.tiles()[world.growth.decisions[number - 1]]
    pins.push(Pin("{number}", :fatal, world.camera.pixel_of(center_of(tile))))
  }

  pins
}

pub fn spread(take pins: List<Pin>, camera: Camera, hole: Vec2? = none) -> List<Pin> {
  if pins.size <= most_spread {
    move_apart(pins, camera, hole)
  } else {
    move_into_sight(pins, camera, hole)
  }
}

// Each label keeps clear of the panel and the hole, and takes no notice of the others.
fn move_into_sight(take pins: List<Pin>, camera: Camera, hole: Vec2?) -> List<Pin> {
  room = camera.clear_part()
  for edit pin in pins {
    if room.holds(Extent.around(pin.dot)) {
      pin = best_place(pin, room, moved => moved.hiding(hole))
    }
  }

  pins
}

// The labels keep clear of one another too, at whichever berth leaves them least tangled.
fn move_apart(pins: List<Pin>, camera: Camera, hole: Vec2?) -> List<Pin> {
  var best = copy pins, least = Int.max_value()
  for berth in berths {
    placed = place_all(pins, camera, hole, berth)
    var cost = 0
    for k, pin in placed { cost += pin.tangling(placed[k + 1..]) }
    if cost < least { (best, least) = (placed, cost) }
    if cost == 0 { break }
  }

  best
}

// The last has the first pick of a place. A pin that's out of the window stays there.
fn place_all(take pins: List<Pin>, camera: Camera, hole: Vec2?, berth: F32) -> List<Pin> {
  (window, dots) = (Extent { high: camera.window }, pins.map(pin => pin.dot))
  for k in reverse 0..pins.size {
    if not pins[k].box.overlaps(window) { continue }
    pins[k] = best_place(pins[k], camera.clear_part(), pin => {
      pin.hiding(hole) + pin.tangling(pins[k + 1..]) + pin.crowding(dots, berth)
    })
  }

  pins
}

// Tries places farther and farther from the dot, until the line alone would cost more than the
// best. Only the label's own place can be outside the `room`.
fn best_place(pin: Pin, room: Extent, cost_of: fn(Pin) -> Int) -> Pin {
  var best = copy pin
  var least = F32(if room.holds(pin.box) { cost_of(pin) } else { Fault.not_clear_of_panel.cost })
  (half, start) = (pin.box.size() / 2, pin.dot.min(room.high).max(room.low))
  for reach in reaches {
    if least <= reach { break }
    for k in 0..headings {
      offset = direction(F32(k) * F32(tau) / headings) * (half + reach)
      middle = (start + offset).min(room.high - half).max(room.low + half)
      moved = Pin { ..pin, box: Extent { low: middle - half, high: middle + half }, is_moved: true }
      cost = reach + F32(cost_of(moved))
      if cost < least { (best, least) = (moved, cost) }
    }
  }

  best
}

// The cost of hiding the hole, which is what the trace is there to show.
fn Pin.hiding(self, hole: Vec2?) -> Int {
  is_hidden = hole is some(pixel) and @box.overlaps(Extent.around(pixel, hole_gap))
  if is_hidden { Fault.hides_the_hole.cost } else { 0 }
}

// The cost of hiding other labels, or of tangling with their lines.
fn Pin.tangling(self, placed: [Pin]) -> Int {
  hidden = placed.count(other => other.box.overlaps(@box.widened(gap)))
  run_under = placed.count(other => @runs_under(other.box) or other.runs_under(@box))
  crossed = placed.count(other => @crosses(other.dot, other.box.middle()))
  hidden * Fault.hides_a_label.cost
    + run_under * Fault.line_under_a_label.cost
    + crossed * Fault.lines_cross.cost
}

// The cost of seeming to belong to another tile, or of hiding its dot.
fn Pin.crowding(self, dots: [Vec2], berth: F32) -> Int {
  dots.filter(dot => @is_moved or dot != @dot).sum(dot => {
    if @box.overlaps(Extent.around(dot, gap)) { return Fault.hides_a_dot.cost }
    if @box.overlaps(Extent.around(dot, berth)) { return Fault.near_another_dot.cost }
    is_crossed = (dot - @dot).length() > gap and @runs_under(Extent.around(dot, gap))
    if is_crossed { Fault.line_over_a_dot.cost } else { 0 }
  })
}

// A line that goes through a box crosses one of its diagonals.
fn Pin.runs_under(self, box: Extent) -> Bool {
  @crosses(box.low, box.high) or @crosses(vec2(box.low.x, box.high.y), vec2(box.high.x, box.low.y))
}

// Whether the line from the dot to the label crosses this one.
fn Pin.crosses(self, from: Vec2, to: Vec2) -> Bool {
  end = @box.middle()
  are_either_side(from, to, @dot, end) and are_either_side(@dot, end, from, to)
}

fn are_either_side(a: Vec2, b: Vec2, from: Vec2, to: Vec2) -> Bool {
  (to - from).cross(a - from) * (to - from).cross(b - from) < 0
}
