// The floor as a person meets it: growing at a pace that can be watched, and seen through a camera.
// This file has its state, the rules that always hold of it, and a frame. Each of its jobs has a
// file in world/.
import shading { Vec2 }
import ../rules/ancestry { Subject }
import ../rules/growth { Growth, is_choice }
import ../rules/patch { TileId }
import ../rules/recipe { Choice, Recipe, are_in_order }
import ../rules/search { Search, has_gone_on_from }
import ../rules/seeds { Seed }
import ../rules/tile { Tile }
import ./camera { Camera }
import ./covering { covers }
import ./drops { Drop, least_depth }
import ./instant { Instant, beginning }
import ./past { Past, no_past }
import ./picking { choice_near, choice_under, hole_near, hole_under, is_in_reach, tile_under }
import ./places { Extent, center_of }
import ./trace { Trace }

part world/aiming, world/choosing, world/errands, world/first_hole, world/pacing, world/tracing

// The seed's tiles arrive one by one, and are left alone for a moment before growth starts.
const sowing_seconds = 0.9
const rest_seconds = 0.7

// When a tile was laid, how many choices had been made, and how far the floor reached with it.
// A choice `ends_a_pause` unless it was made while growth was held, with edges still waiting.
pub data Arrival { time: Instant, era: Int, extent: Extent, ends_a_pause: Bool }

// The fields that all its jobs share come first, and then those of each job.
pub type World {
  pub readonly seed: Seed,
  pub readonly growth: Growth,
  pub readonly time: Instant = beginning,
  pub readonly arrivals: List<Arrival> = [],
  pub readonly gilded_at: List<Instant> = [],
  pub readonly is_held: Bool = false,
  pub camera: Camera = Camera {},
  // Aiming.
  aim: Aim? = none,
  // Choosing. `offer` has the glowing tiles, and is none while growth goes on. `line` has the
  // choices that are on the floor, and then those that can be redone.
  pub readonly offer: Offer? = none,
  pub readonly line: List<Choice> = [],
  // Errands. A world `is_refused` if the recipe that it was opened from couldn't be followed.
  pub readonly errand: Errand? = none,
  pub readonly is_refused: Bool = false,
  // The stop at a first hole.
  pub readonly stops_at_first_hole: Bool = false,
  past: Past = no_past,
  // Pacing. `steps_due` is what's left over of a step of growth.
  rests_until: Instant,
  steps_due: F32 = 0,
  // Tracing. `search` outlasts a trace, since only taking back can change the fatal choice.
  pub readonly trace: Trace? = none,
  pub readonly search: Search? = none,
}
  // Each tile has an arrival, which counts the choices up to it, and each dead edge has a time.
  claim @arrivals.size == @growth.tiles().size and @gilded_at.size == @growth.holes.edges.size
  claim eras_are_true(@arrivals, @growth.decisions)
  // Tiles glow only when growth has paused or is held, and then they're just the choices.
  claim if @offer is some(offer) {
    @errand is none
      and (@is_held or @growth.backlog() == 0)
      and @growth.is_settled()
      and every tile: Tile { offer.tiles.has(tile) == is_choice(@growth.floor, tile) }
  }
  claim are_in_order(@line) and begins_with_the_decisions(@line, @growth)
  // An errand never lifts a tile from under a trace, and its tiles include just its choices.
  claim if @errand is some(errand) { @trace is none and is_in_line(errand, @line) }
  // Only a floor with a hole is searched, and no answer outlasts the floor that it's about.
  claim if @trace?.ancestry.subject is some(:hole(_)) { not @growth.holes.edges.is_empty() }
  claim if @search is some(search) {
    @errand is none and has_gone_on_from(@growth, search.original)
  }
  claim every pub method except [tap, choose, toggle_hold, step] { identical(@growth, old @growth) }
  claim every pub method except [tap, choose, step] {
    @line == old @line and @is_refused == old @is_refused
  }
  claim every pub method { @seed == old @seed }
  // Nothing else that a person does can start or end an errand, or hold growth or let it go.
  claim every pub method except [take_back, take_back_from, redo, step] { @errand == old @errand }
  claim every pub method except [toggle_hold, step] { @is_held == old @is_held }
  // Whatever runs into a first hole leaves growth held at that tile, and the hole traced.
  claim every pub method {
    if old @stops_at_first_hole
        and old @errand is none
        and old @growth.holes.edges.is_empty()
        and has_a_new_hole(@growth, old @past) {
      @is_held and traces_a_fresh_hole(@trace, @growth)
    }
  }
  claim every pub method except [set_stops_at_first_hole] {
    @stops_at_first_hole == old @stops_at_first_hole
  }
  // Nothing leaves a held floor to wait a frame for its glow, so no press is too quick to count.
  claim every pub method {
    if @is_held and @errand is none and @offer is none {
      old @is_held and old @errand is none and old @offer is none
    }
  }

spec fn eras_are_true(arrivals: [Arrival], decisions: [TileId]) -> Bool {
  every id, arrival in arrivals {
    0 <= arrival.era <= decisions.size
      and every k, chosen in decisions { (k < arrival.era) == (chosen <= id) }
  }
}

spec fn begins_with_the_decisions(line: [Choice], growth: Growth) -> Bool {
  growth.decisions.size <= line.size and every k, id in growth.decisions {
    line[k].count == id and line[k].tile == growth.tiles()[id]
  }
}

pub fn World.new(seed: Seed) -> World {
  growth = Growth(seed.tiles())
  count = growth.tiles().size
  var arrivals = List<Arrival>()
  for k in 0..count {
    record_arrival(edit arrivals, growth, beginning.plus(sowing_seconds * F32(k) / F32(count)))
  }

  World { seed, growth, arrivals, rests_until: beginning.plus(sowing_seconds + rest_seconds) }
}

pub fn World.drops(self) -> List<Drop> {
  List.filled_by(@gilded_at.size, k => Drop(@growth.holes.edges[k].edge, @gilded_at[k]))
}

pub fn World.step(edit self, seconds: F32) {
  // Time never makes a choice. It runs an errand, or else lays what's forced.
  claim if old @errand is some(errand) {
    @has_furthered(errand, old self)
  } else if old @is_held {
    @has_the_tiles_of(old @growth)
      and @errand is none
      and (old @offer is none or identical(@growth, old @growth))
  } else {
    has_grown(old @growth, @growth) and @errand is none
  }

  // Only a stop at the first hole changes the hold or what's traced.
  claim @holds_only_to_stop(old self)
  claim @traces_only_to_stop(old self)
  claim @keeps_its_past(old self)

  // Short of that, what's saved stays as it is, and an errand that ends has the floor that was
  // saved.
  claim @is_refused
    or (@line == old @line and (@is_held != old @is_held or @recipe() == old @recipe()))

  // Once growth has paused or is held, the choices glow.
  claim if @is_time_to_choose() { @offer is not none }

  @time = @time.plus(seconds)
  if @errand is some(errand) {
    @run_errand(errand, seconds)
  } else if @time.seconds_since(@rests_until) >= 0 and not @is_held {
    @grow(seconds)
  }

  @get_ready_for_a_choice()
  @go_on_tracing(seconds)
  @camera.follow(extent_of(@arrivals), seconds)
}

fn record_arrival(
  edit arrivals: List<Arrival>,
  growth: Growth,
  time: Instant,
  ends_a_pause: Bool = false,
) {
  extent = extent_of(arrivals).including(center_of(growth.tiles()[arrivals.size]))
  arrivals.push(Arrival { time, era: growth.decisions.size, extent, ends_a_pause })
}

fn extent_of(arrivals: [Arrival]) -> Extent { arrivals.last()?.extent else Extent {} }
