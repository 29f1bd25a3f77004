// Where the labels of a trace go. Each stands at its tile if there's room, and otherwise moves
// aside on a line that leads back to it. All of this is in pixels of the window.
import math { tau }
import shading { Vec2, direction, vec2 }
import ./camera { Camera }
import ./places { Extent, center_of }
import ./world { World }

// That's ten choices, the seed and the fatal choice. Any more would bury the floor in lines, so
// they only move to keep clear of the panel and the hole.
const most_spread = 12

// Labels keep this far from one another, and from the dots on the tiles.
const gap = 4

// They keep this far from the middle of a traced hole.
const hole_gap = 12

// Labels that stand close to a crowd of dots block the way out for other lines. So wider berths are
// tried, until one works.
const berths: List<F32> = [20, 45, 75]

const reaches: List<F32> = [30, 50, 75, 105, 140, 180, 225, 275]
const headings = 24

// These sizes go with the fonts in style.css.
pub table Kind | height: F32 | letter: F32 | padding: F32 {
  choice       | 23          | 9           | 17
  seed         | 23          | 9           | 17
  fatal        | 30          | 11          | 21
}

pub data Pin { label: Text, kind: Kind, dot: Vec2, box: Extent, is_moved: Bool = false }

// The seed's pin hangs the other way, so that it doesn't cover the first choice's.
fn Pin.new(label: Str, kind: Kind, dot: Vec2) -> Pin {
  size = vec2(kind.padding + kind.letter * F32(label.size), kind.height)
  low = dot - if kind == :seed { vec2(size.x, 0) } else { vec2(0, size.y) }
  Pin { label, kind, dot, box: Extent { low, high: low + size } }
}

// There's a pin at the start of each of a trace's threads. The fatal choice has one whether or
// not a thread reaches it, which comes last so that it's on top.
pub fn pins_of(world: World, fatal: Int?) -> List<Pin> {
  trace = world.trace else return []
  var pins = List<Pin>()
  for thread in trace.threads {
    dot = world.camera.pixel_of(thread.places[0])
    if thread.origin is :chosen(number) {
      if number != fatal { pins.push(Pin("{number}", :choice, dot)) }
    } else {
      pins.push(Pin("Seed", :seed, dot))
    }
  }

  if fatal is some(number) {
    tile = world.growth.tiles()[world.growth.decisions[number - 1]]
    pins.push(Pin("{number}", :fatal, world.camera.pixel_of(center_of(tile))))
  }

  pins
}

pub fn spread(take pins: List<Pin>, camera: Camera, hole: Vec2? = none) -> List<Pin> {
  if pins.size > most_spread {
    room = camera.clear_part()
    for edit pin in pins {
      if room.holds(spot(pin.dot)) { pin = best_place(pin, room, moved => moved.hiding(hole)) }
    }

    return pins
  }

  var best = copy pins, least = Int.max_value()
  for berth in berths {
    placed = place_all(pins, camera, hole, berth)
    var trouble = 0
    for k, pin in placed { trouble += pin.trouble(placed[k + 1..]) }
    if trouble < least { (best, least) = (placed, trouble) }
    if trouble == 0 { break }
  }

  best
}

// The last has the first pick of a place. A pin that's out of the window stays there.
fn place_all(take pins: List<Pin>, camera: Camera, hole: Vec2?, berth: F32) -> List<Pin> {
  (window, dots) = (Extent { high: camera.window }, pins.map(pin => pin.dot))
  for k in reverse 0..pins.size {
    if not pins[k].box.overlaps(window) { continue }
    pins[k] = best_place(pins[k], camera.clear_part(), pin => {
      pin.hiding(hole) + pin.trouble(pins[k + 1..]) + pin.crowding(dots, berth)
    })
  }

  pins
}

// A place's cost is the length of line that it's worth adding to avoid it.
fn best_place(pin: Pin, room: Extent, cost_of: fn(Pin) -> Int) -> Pin {
  var best = copy pin, least: F32 = if room.holds(pin.box) { F32(cost_of(pin)) } else { 1e9 }
  (half, start) = (pin.box.size() / 2, pin.dot.min(room.high).max(room.low))
  for reach in reaches {
    if least <= reach { break }
    for k in 0..headings {
      offset = direction(F32(k) * F32(tau) / headings) * (half + reach)
      middle = (start + offset).min(room.high - half).max(room.low + half)
      moved = Pin { ..pin, box: Extent { low: middle - half, high: middle + half }, is_moved: true }
      cost = reach + F32(cost_of(moved))
      if cost < least { (best, least) = (moved, cost) }
    }
  }

  best
}

// The cost of hiding the hole, which is what the trace is there to show.
fn Pin.hiding(self, hole: Vec2?) -> Int {
  if hole is some(pixel) and @box.overlaps(spot(pixel, hole_gap)) { 10_000_000 } else { 0 }
}

// The cost of hiding other labels, or of tangling with their lines.
fn Pin.trouble(self, placed: [Pin]) -> Int {
  100_000 * placed.count(other => other.box.overlaps(@box.widened(gap)))
    + 2000 * placed.count(other => @runs_under(other.box) or other.runs_under(@box))
    + 100 * placed.count(other => @crosses(other.dot, other.box.middle()))
}

// The cost of seeming to belong to another tile, or of hiding its dot.
fn Pin.crowding(self, dots: [Vec2], berth: F32) -> Int {
  dots.filter(dot => @is_moved or dot != @dot).sum(dot => {
    if @box.overlaps(spot(dot, gap)) { return 20_000 }
    if @box.overlaps(spot(dot, berth)) { return 300 }
    if (dot - @dot).length() > gap and @runs_under(spot(dot, gap)) { 20 } else { 0 }
  })
}

fn spot(pixel: Vec2, radius: F32 = 0) -> Extent {
  Extent { low: pixel, high: pixel }.widened(radius)
}

// A line that goes through a box crosses one of its diagonals.
fn Pin.runs_under(self, box: Extent) -> Bool {
  @crosses(box.low, box.high) or @crosses(vec2(box.low.x, box.high.y), vec2(box.high.x, box.low.y))
}

// Whether the line from the dot to the label crosses this one.
fn Pin.crosses(self, from: Vec2, to: Vec2) -> Bool {
  end = @box.middle()
  are_either_side(from, to, @dot, end) and are_either_side(@dot, end, from, to)
}

fn are_either_side(a: Vec2, b: Vec2, from: Vec2, to: Vec2) -> Bool {
  (to - from).cross(a - from) * (to - from).cross(b - from) < 0
}
