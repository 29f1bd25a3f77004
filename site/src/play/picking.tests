// Compares taps with a plain model of README.md's rules for a click, which has its own geometry.
import random
import shading { smoothstep, vec2 }
import ../rules/holes { DeadEdge }
import ../rules/lattice { Edge }
import ../rules/seeds { Seed }
import ./helpers { offered, run_for, settled }
import ./world { World }
import ../rules/ancestry { Subject }

type Outcome = laid(Tile) | traced(Subject) | nothing

fn outcome_of_tap(take world: World, pixel: Vec2) -> Outcome {
  count = world.arrivals.size
  world.tap(pixel)
  match (world.growth.tiles()[count..], world.trace) {
    ([], none) => :nothing
    ([], some(trace)) => :traced(trace.ancestry.subject)
    ([tile], none) => :laid(tile)
    else => panic("a tap did more than one thing")
  }
}

// This is 0 at a tile's center, and 1 on its border.
fn reach(tile: Tile, place: Vec2) -> F32 {
  tile.corners[..2].sum(corner => {
    arm = place_of(corner) - center_of(tile)
    (place - center_of(tile)).dot(arm).abs() / arm.length_squared()
  })
}

// This is 1 at the gold's border, and more inside it.
fn gilding(world: World, place: Vec2) -> F32 {
  var depth: F32 = 0
  for k, dead in world.growth.holes.edges {
    drop = middle_of(dead.edge) + step_of(dead.edge.direction).perpendicular() * 0.15
    poured = smoothstep(0.2, 1.2, world.time.seconds_since(world.gilded_at[k]))
    depth += max(1 - ((place - drop).length() / 1.6).powi(2), 0).powi(3) * poured
  }

  depth / 0.8
}

// The items that tie for nearest, and are within `limit`.
fn nearest_of<T: Copy>(items: [T], limit: F32, distance: fn(T) -> F32) -> List<T> {
  least = items.map(distance).min() else return []
  if least > limit { return [] }
  items.filter(item => distance(item) < least + 0.001)
}

fn distance_to(edge: Edge, place: Vec2) -> F32 {
  (from, to) = (place_of(edge.from), place_of(edge.to()))
  (from.mix(to, (place - from).dot(to - from).clamp(0, 1)) - place).length()
}

// All the edges of the hole whose shore is nearest.
fn hole_around(edges: [DeadEdge], place: Vec2) -> List<DeadEdge> {
  var hole = nearest_of(edges, 2, dead => distance_to(dead.edge, place))
  loop {
    ends = Set.of(hole.flat_map(dead => [dead.edge.from, dead.edge.to()]))
    joined = edges.filter(dead => ends.has(dead.edge.from) or ends.has(dead.edge.to()))
    if joined.size == hole.size { return hole }
    hole = joined
  }
}

// `slip` moves every border outward by a little, or inward if it's negative.
fn allowed_outcomes(world: World, place: Vec2, slip: F32) -> List<Outcome> {
  (scale, edges) = (world.camera.scale, world.growth.holes.edges)
  if scale >= 20 {
    var traces = List<Outcome>()
    for id, tile in world.growth.tiles() {
      if reach(tile, place) < 1 + slip { traces.push(:traced(:tile(TileId(id)))) }
    }

    if not traces.is_empty() { return traces }
    glowing = offered(world).filter(tile => reach(tile, place) < 1 + slip)
    if not glowing.is_empty() {
      return nearest_of(glowing, 2, tile => (center_of(tile) - place).length())
        .map(tile => :laid(tile))
    }

    if gilding(world, place) > 1 - slip {
      return hole_around(edges, place).map(dead => :traced(:hole(dead)))
    }
  }

  choices =
    nearest_of(offered(world), 0.7 + 16 / scale + slip, tile => (center_of(tile) - place).length())
  if not choices.is_empty() { return choices.map(tile => :laid(tile)) }
  shore = nearest_of(edges, 0.7 + 8 / scale + slip, dead => (middle_of(dead.edge) - place).length())
  if not shore.is_empty() { return shore.map(dead => :traced(:hole(dead))) }
  id = world.growth.tiles().find_where(tile => reach(tile, place) < 1 + slip) else return [:nothing]
  [:traced(:tile(TileId(id)))]
}

fn check_click(edit world: World, place: Vec2) {
  pixel = world.camera.pixel_of(place)
  world.point(pixel)
  outcome = outcome_of_tap(world, pixel)
  slips: List<F32> = [0, 0.001, -0.001]
  expect slips.any(slip => allowed_outcomes(world, place, slip).has(outcome))
  expect world.aimed_choice() == if outcome is :laid(tile) { some(tile) } else { none }
}

// Clicks here and there around the choices and the holes, where there's most to tell apart.
fn check_clicks(edit world: World, luck: u16, count: Int) {
  var rng = random.new(luck)
  shores = world.growth.holes.edges.map(dead => middle_of(dead.edge))
  for landmarks in [offered(world).map(center_of), shores] {
    for _ in 0..count {
      landmark = rng.choice(landmarks) else break
      (x, y) = rng.normal32_pair()
      check_click(edit world, landmark + vec2(x, y) * 0.6)
    }
  }
}

test "each seed's first pause takes clicks as the model does" {
  set_time_limit(5m)
  var world = settled(each(Seed.flower, Seed.ribbon, Seed.sun, Seed.lone))
  for tile in world.growth.tiles().map(tile => tile) + offered(world) {
    check_click(edit world, center_of(tile))
  }

  check_clicks(edit world, 0, 300)
}

test "a flawed floor takes clicks as the model does, on either side of 20 pixels" {
  set_time_limit(5m)
  var world = World(:flaw)
  run_for(edit world, each(2, 3, 8, 14))
  world.toggle_hold()
  world.step(0.05)
  world.camera.scale = each(3, 19.99, 20, 300)
  check_clicks(edit world, 0, 100)
}

// Spots like these are too rare for the other tests to be sure of meeting.
test "gold is traced even where it's nearly on a choice, or too far from an edge for a near miss" {
  set_time_limit(5m)
  var world = World(:flaw), by_a_choice = 0, offshore = 0
  run_for(edit world, 3)
  world.toggle_hold()
  run_for(edit world, 2)
  world.camera.scale = 300
  for k in 0..200 * 200 {
    place = vec2(F32(k % 200 - 100), F32(k / 200 - 100)) * 0.07
    if gilding(world, place) < 1.01 { continue }
    if (world.growth.tiles() + offered(world)).any(tile => reach(tile, place) < 1.01) { continue }
    if choice_near(place, 300, offered(world)) is not none {
      by_a_choice += 1
    } else if hole_near(place, 300, world.growth.holes.edges) is none {
      offshore += 1
    } else {
      continue
    }

    check_click(edit world, place)
  }

  expect by_a_choice > 0 and offshore > 0
}

test "where two holes' gold runs together on a full floor, a click traces the nearer" {
  set_time_limit(5m)
  var world = World(:flaw)
  run_for(edit world, 40)
  expect world.arrivals.size == 28_657
  world.camera.scale = 300
  check_click(edit world, vec2(3.063, -105.454))
  check_clicks(edit world, 0, 20)
}

type Zoom = Int where 1 <= it <= 300

test "a floor that's laid at random takes clicks as the model does" (
  luck: u16,
  zoom: Zoom,
  is_held: Bool,
) {
  set_time_limit(5m)
  var world = World(:lone), rng = random.new(luck)
  world.toggle_hold()
  for _ in 0..rng.below(30) {
    world.step(0.05)
    if rng.choice(offered(world)) is some(tile) { world.choose(tile) }
  }

  world.toggle_hold()
  run_for(edit world, 3)
  if is_held { world.toggle_hold() }
  world.step(F32(rng.float()))
  world.camera.scale = F32(zoom)
  check_clicks(edit world, luck, 20)
}

test "a click on the joint between laid tiles traces one of them" {
  set_time_limit(5m)
  world = settled(each(Seed.flower, Seed.sun))
  for id, tile in world.growth.tiles() {
    for side in 0..4 {
      neighbor = world.growth.floor.patch.owner_of(tile.side(side).reversed()) else continue
      outcome = outcome_of_tap(world, world.camera.pixel_of(middle_of(tile.side(side))))
      expect outcome is :traced(:tile(traced)) and (traced == id or traced == neighbor)
    }
  }
}
