// The floor as a person meets it: growing at a pace that can be watched, and seen through a camera.
import shading { Vec2 }
import ../rules/ancestry { Subject }
import ../rules/growth { Growth, is_choice }
import ../rules/search { Search, has_gone_on_from }
import ../rules/patch { TileId }
import ../rules/recipe { Choice, Recipe, are_in_order }
import ../rules/seeds { Seed }
import ../rules/tile { Tile }
import ./camera { Camera }
import ./covering { covers }
import ./drops { Drop, least_depth }
import ./trace { Trace }
import ./instant { Instant, beginning }
import ./past { Past, no_past }
import ./picking { choice_near, choice_under, hole_near, hole_under, is_in_reach, tile_under }
import ./places { Extent, center_of }

// The seed's tiles arrive one by one, and are left alone for a moment before growth starts.
const sowing_seconds = 0.9
const rest_seconds = 0.7

// These keep a frame short on a large floor.
const most_steps_a_second = 7000
const most_lifts_a_second = 15_000
const search_steps_a_second = 20_000

// Tiles that have been laid before come back at a pace that would fill their floor in this time.
const replay_seconds = 1.5
const least_replayed_a_second = 400
const most_replayed_a_frame = 1000

// The search doesn't make up for a slow frame, which would only make the next one slower.
const most_search_steps_a_frame = 500

// When a tile was laid, how many choices had been made, and how far the floor reached with it.
// A choice `ends_a_pause` unless it was made while growth was held, with edges still waiting.
pub data Arrival { time: Instant, era: Int, extent: Extent, ends_a_pause: Bool }

// The tiles that a person may pick from, and when they began to glow.
pub data Offer { tiles: List<Tile>, since: Instant }

// The pixel of the window that the pointer is at, or the choice that the keys have aimed at since.
type Aim = pointer(Vec2) | keys(Tile)

// What a click would act on.
type Target = lay(Tile) | trace(Subject)

pub type Purpose = taking_back | redoing | opening

// The floor is on its way to having just this many of its choices, and this many tiles.
pub data Errand { purpose: Purpose, choices: Size, tiles: Int }

// `line` has the choices that are on the floor, and then those that can be brought back.
// A world `is_refused` if the recipe that it was opened from couldn't be followed.
// `offer` is none while growth goes on, and `steps_due` is what's left over of a step of growth.
// `search` outlasts a trace, since only taking back can change where the floor went wrong.
// `past` ends when a choice is made or taken back, and one that's unknown ends when tiles glow.
pub type World {
  pub readonly seed: Seed,
  pub readonly growth: Growth,
  pub readonly line: List<Choice> = [],
  pub readonly arrivals: List<Arrival> = [],
  pub readonly gilded_at: List<Instant> = [],
  pub camera: Camera = Camera {},
  pub readonly time: Instant = beginning,
  pub readonly offer: Offer? = none,
  pub readonly trace: Trace? = none,
  pub readonly search: Search? = none,
  pub readonly errand: Errand? = none,
  pub readonly is_held: Bool = false,
  pub readonly is_refused: Bool = false,
  pub readonly stops_at_first_hole: Bool = false,
  past: Past = no_past,
  aim: Aim? = none,
  rests_until: Instant,
  steps_due: F32 = 0,
}
  // Each tile has an arrival, which counts the choices up to it, and each dead edge has a time.
  claim @arrivals.size == @growth.tiles().size and @gilded_at.size == @growth.holes.edges.size
  claim eras_are_true(@arrivals, @growth.decisions)
  // Tiles glow only when growth has stopped, and then they're just the choices.
  claim if @offer is some(offer) {
    @errand is none
      and (@is_held or @growth.backlog() == 0)
      and @growth.is_settled()
      and every tile: Tile { offer.tiles.has(tile) == is_choice(@growth.floor, tile) }
  }
  claim are_in_order(@line) and begins_with_the_decisions(@line, @growth)
  // An errand never lifts a tile from under a trace, and its tiles include just its choices.
  claim if @errand is some(errand) { @trace is none and is_in_line(errand, @line) }
  // Only a floor with a hole is searched, and no answer outlasts the floor that it's about.
  claim if @trace?.ancestry.subject is some(:hole(_)) { not @growth.holes.edges.is_empty() }
  claim if @search is some(search) {
    @errand is none and has_gone_on_from(@growth, search.original)
  }
  claim every pub method except [tap, choose, toggle_hold, step] { identical(@growth, old @growth) }
  claim every pub method except [tap, choose, step] {
    @line == old @line and @is_refused == old @is_refused
  }
  claim every pub method { @seed == old @seed }
  // Nothing else that a person does can start or stop an errand, or hold growth or let it go.
  claim every pub method except [take_back, take_back_from, redo, step] { @errand == old @errand }
  claim every pub method except [toggle_hold, step] { @is_held == old @is_held }
  // Whatever runs into a hole that's awaited leaves growth held at that tile, and the hole traced.
  claim every pub method {
    if old @stops_at_first_hole
        and old @errand is none
        and old @growth.holes.edges.is_empty()
        and has_a_new_hole(@growth, old @past) {
      @is_held and traces_a_fresh_hole(@trace, @growth)
    }
  }
  claim every pub method except [set_stopping] { @stops_at_first_hole == old @stops_at_first_hole }
  // Nothing leaves a held floor to wait a frame for its glow, so no press is too quick to count.
  claim every pub method {
    if @is_held and @errand is none and @offer is none {
      old @is_held and old @errand is none and old @offer is none
    }
  }

spec fn eras_are_true(arrivals: [Arrival], decisions: [TileId]) -> Bool {
  every id, arrival in arrivals {
    0 <= arrival.era <= decisions.size
      and every k, chosen in decisions { (k < arrival.era) == (chosen <= id) }
  }
}

spec fn begins_with_the_decisions(line: [Choice], growth: Growth) -> Bool {
  growth.decisions.size <= line.size and every k, id in growth.decisions {
    line[k].count == id and line[k].tile == growth.tiles()[id]
  }
}

spec fn is_in_line(errand: Errand, line: [Choice]) -> Bool {
  errand.choices <= line.size
    and (errand.purpose != :opening or errand.choices == line.size)
    and every k, choice in line { (k < errand.choices) == (choice.count < errand.tiles) }
}

pub fn World.new(seed: Seed) -> World {
  growth = Growth(seed.tiles())
  count = growth.tiles().size
  var arrivals = List<Arrival>()
  for k in 0..count {
    record_arrival(edit arrivals, growth, beginning.plus(sowing_seconds * F32(k) / F32(count)))
  }

  World { seed, growth, arrivals, rests_until: beginning.plus(sowing_seconds + rest_seconds) }
}

// Sets out for the count that the floor was held at, or else for its last choice.
pub fn World.open(recipe: Recipe, past: Past = :unknown) -> World {
  claim result.is_opening() and not result.is_refused and result.recipe() == recipe
  claim every origin in result.growth.origins { origin == :seed }
  claim result.past == past and result.past_for_a_reload() == past

  var world = World(recipe.seed)
  choices = recipe.choices
  tiles = recipe.held_at else choices.last().map(last => last.count + 1) else world.arrivals.size
  world.line = choices
  world.errand = Errand { purpose: :opening, choices: choices.size, tiles }
  world.is_held = recipe.held_at is not none
  world.past = past
  world
}

pub fn World.is_opening(self) -> Bool { @errand?.purpose == some(:opening) }

// Any errand counts as done.
pub fn World.recipe(self) -> Recipe {
  count = @errand?.tiles else @arrivals.size
  Recipe(@seed, @line[..@planned_choice_count()], if @is_held { count } else { none })
}

// As in the recipe, any errand counts as done, so a hole that it will lift hasn't been met, and one
// that it will pass has.
pub fn World.past_for_a_reload(self) -> Past {
  first = @growth.holes.edges.first()?.tile_count
  errand = @errand else return if first is some(count) { :reached(count) } else { @past }
  if first is some(count) and count <= @next_stop(errand) { return :reached(count) }
  if errand.purpose == :opening { @past } else { :reached(errand.tiles - 1) }
}

// The pixel is none when the pointer has left the picture.
pub fn World.point(edit self, pixel: Vec2?) { @aim = pixel.map(at => :pointer(at)) }

pub fn World.pointer(self) -> Vec2? {
  if @aim is some(:pointer(pixel)) { pixel } else { none }
}

// The choice that a click would make, or that the keys would. Once theirs has been laid or ruled
// out, they go on from one that's near it.
pub fn World.aimed_choice(self) -> Tile? {
  offer = try @offer
  match try @aim {
    :pointer(pixel) => {
      // This runs on every frame, so the floor isn't searched unless it has to be.
      if not is_in_reach(@camera.place_under(pixel), @camera.scale, offer.tiles) { return none }
      if @target_at(pixel, offer.tiles) is some(:lay(tile)) { tile } else { none }
    }
    :keys(tile) => choice_near(center_of(tile), @camera.scale, offer.tiles)
  }
}

// Close up, a click acts on what it's on. Bare ground and tiny tiles give way to what's near.
fn World.target_at(self, pixel: Vec2, choices: [Tile]) -> Target? {
  place = @camera.place_under(pixel)
  (tiles, edges) = (@growth.tiles(), @growth.holes.edges[..])
  if @camera.is_close() {
    if tile_under(place, tiles) is some(id) { return :trace(:tile(id)) }
    if choice_under(place, choices) is some(tile) { return :lay(tile) }
    if @is_gold_at(place) { return :trace(:hole(try hole_under(place, edges))) }
  }

  if choice_near(place, @camera.scale, choices) is some(tile) { return :lay(tile) }
  if hole_near(place, @camera.scale, edges) is some(dead) { return :trace(:hole(dead)) }
  :trace(:tile(try tile_under(place, tiles)))
}

fn World.is_gold_at(self, place: Vec2) -> Bool {
  @drops().sum(drop => drop.depth_at(place, @time)) >= least_depth
}

pub fn World.drops(self) -> List<Drop> {
  List.filled_by(@gilded_at.size, k => Drop(@growth.holes.edges[k].edge, @gilded_at[k]))
}

pub spec fn World.subject(self) -> Subject? { @trace?.ancestry.subject }

// A tap makes a choice, or asks how a hole or a tile came about. On bare ground it just ends the
// last trace. None can begin during an errand, which may lift the tiles from under it.
pub fn World.tap(edit self, pixel: Vec2) {
  spec place = old @camera.place_under(pixel)
  spec is_large = old @camera.scale >= 20
  spec is_on_floor = any tile in old @growth.tiles() { covers(tile, place) }
  spec is_in_offer = old @offer is some(offer) and any tile in offer.tiles { covers(tile, place) }

  // A tap on a laid tile never changes the floor.
  claim if is_large and is_on_floor { identical(@growth, old @growth) }

  // It traces a tile that covers that spot.
  claim if is_large and is_on_floor and old @errand is none {
    @subject() is some(:tile(id))
      and id < @growth.tiles().size
      and covers(@growth.tiles()[id], place)
  }

  // Failing that, a tap inside a glowing tile lays one that covers that spot.
  claim if is_large and is_in_offer and not is_on_floor {
    @growth.tiles().last() is some(tile) and @has_chosen(tile, old @growth) and covers(tile, place)
  }

  // Failing both, a tap on gold lays nothing, and traces a hole.
  claim if is_large and not is_on_floor and not is_in_offer and old @is_gold_at(place) {
    identical(@growth, old @growth) and (old @errand is not none or @subject() is some(:hole(_)))
  }

  // At any zoom, a tap lays one glowing tile or none, and a hole that it traces is a real one.
  claim identical(@growth, old @growth)
    or (@growth.tiles().last() is some(tile)
      and (old self).offers(tile)
      and @has_chosen(tile, old @growth))
  claim if @subject() is some(:hole(dead)) { @growth.holes.edges.has(dead) }

  // A tap where the pointer is lays just the tile that's previewed.
  claim if old @aim is some(:pointer(at)) and identical(at, pixel) {
    if old @aimed_choice() is some(tile) {
      @has_chosen(tile, old @growth)
    } else {
      identical(@growth, old @growth)
    }
  }

  @end_trace()
  target = @target_at(pixel, if @offer is some(offer) { offer.tiles } else { [] }) else return
  match target {
    :lay(tile) => @choose(tile)
    :trace(subject) => if @errand is none { @trace = Trace(@growth, subject, @time) }
  }
}

// Traces what a tap would if no tile were glowing.
pub fn World.trace_at(edit self, pixel: Vec2) {
  @end_trace()
  if @errand is none and @target_at(pixel, []) is some(:trace(subject)) {
    @trace = Trace(@growth, subject, @time)
  }
}

// Moves the aim this many choices clockwise around the floor, and brings it into view.
pub fn World.aim_along(edit self, places: Int) {
  offer = @offer else return
  if offer.tiles.is_empty() { return }
  aimed = @aimed_choice()
  position = offer.tiles.find_where(tile => tile == aimed).map(k => k + places) else 0
  next = offer.tiles[position.floor_mod(offer.tiles.size)]
  @aim = :keys(next)
  @camera.bring_into_view(center_of(next))
}

// The first hole is the one to ask about, since it may have caused the rest.
pub fn World.trace_first_hole(edit self) {
  if @errand is none and @growth.holes.edges.first() is some(dead) {
    @trace = Trace(@growth, :hole(dead), @time)
  }
}

pub fn World.set_stopping(edit self, is_on: Bool) {
  claim identical(self, World { ..old self, stops_at_first_hole: is_on })

  @stops_at_first_hole = is_on
}

// Running into a hole now would hold growth, and trace it.
fn World.awaits_a_hole(self) -> Bool {
  @stops_at_first_hole and @growth.holes.edges.is_empty() and not @past.includes(@arrivals.size)
}

// Its first hole isn't one that it had before it was opened.
spec fn has_a_new_hole(growth: Growth, past: Past) -> Bool {
  growth.holes.edges.first() is some(dead) and not past.includes(dead.tile_count)
}

spec fn World.is_stopped_at_the_first_hole(self) -> Bool {
  @is_held and traces_a_fresh_hole(@trace, @growth)
}

// It's the floor's first, and not one tile has been laid since it appeared.
spec fn traces_a_fresh_hole(trace: Trace?, growth: Growth) -> Bool {
  growth.holes.edges.first() is some(dead)
    and dead.tile_count == growth.tiles().size
    and trace?.ancestry.subject == some(:hole(dead))
}

// The pixel that a traced hole is at.
pub fn World.traced_hole(self) -> Vec2? {
  trace = try @trace
  if trace.ancestry.subject is :hole(_) { @camera.pixel_of(trace.place) } else { none }
}

pub fn World.end_trace(edit self) { @trace = none }

pub fn World.offers(self, tile: Tile) -> Bool { @offer is some(offer) and offer.tiles.has(tile) }

// The floor is as it was `before`, but for this tile, which is the latest choice.
pub spec fn World.has_chosen(self, tile: Tile, before: Growth) -> Bool {
  @growth.tiles() == before.tiles() + [tile]
    and @growth.origins == before.origins + [:chosen(@growth.decisions.size)]
}

pub fn World.choose(edit self, tile: Tile) {
  claim if (old self).offers(tile) {
    @has_chosen(tile, old @growth) and not @can_redo() and @past == no_past
  } else {
    identical(self, old self)
  }

  if not @offers(tile) { return }
  @offer = none
  @past = no_past
  @end_trace()
  @line.truncate(@growth.decisions.size)
  @line.push(Choice { count: @arrivals.size, tile })
  _ = @lay_next_choice()  // A glowing tile is never refused.
  @offer_if_stopped()
}

// Returns false if the floor refuses it.
fn World.lay_next_choice(edit self) -> Bool {
  spec next = (old @line)[old @growth.decisions.size]

  proved require @offer is none and @growth.is_settled()
  proved require @line.get(@growth.decisions.size)?.count == @arrivals.size

  claim result == is_choice(old @growth.floor, next.tile)
  claim if result {
    @has_chosen(next.tile, old @growth) and @growth.decisions.size == old @growth.decisions.size + 1
  } else {
    identical(self, old self)
  }

  claim identical(self, World {
    ..old self,
    growth: @growth,
    arrivals: @arrivals,
    rests_until: @rests_until,
  })

  was_paused = @growth.backlog() == 0
  if not @growth.choose(@line[@growth.decisions.size].tile) { return false }
  record_arrival(edit @arrivals, @growth, @time, ends_a_pause: was_paused)
  @rests_until = @time.plus(rest_seconds / 2)
  true
}

spec fn World.has_the_tiles_of(self, before: Growth) -> Bool {
  @growth.tiles() == before.tiles()
    and @growth.origins == before.origins
    and @growth.decisions == before.decisions
}

// While growth is held, every tile that fits is on offer, so a person can lay several in a row.
pub fn World.toggle_hold(edit self) {
  claim @is_held != old @is_held and @has_the_tiles_of(old @growth)

  @is_held = not @is_held
  if not @is_held and @growth.backlog() > 0 { @offer = none }
  @offer_if_stopped()
}

// How many choices there will be, once any errand is done.
pub fn World.planned_choice_count(self) -> Size { @errand?.choices else @growth.decisions.size }

pub fn World.can_take_back(self) -> Bool { @planned_choice_count() > 0 and not @is_opening() }

pub fn World.can_redo(self) -> Bool { @planned_choice_count() < @line.size }

// Takes back the latest choice that isn't being taken back already.
pub fn World.take_back(edit self) {
  spec kept = old @planned_choice_count() - 1

  claim if kept >= 0 and not old @is_opening() {
    @is_bound_for(kept, @line[kept].count)
  } else {
    identical(self, old self)
  }

  if @can_take_back() { @take_back_from(@planned_choice_count()) }
}

// Takes back the choice with this number, and all that came after it.
pub fn World.take_back_from(edit self, number: Int) {
  claim if old @is_opening() {
    identical(self, old self)
  } else {
    @is_bound_for(number - 1, @line[number - 1].count)
  }

  if @is_opening() { return }
  @set_out(Errand { purpose: :taking_back, choices: number - 1, tiles: @line[number - 1].count })
}

// Brings back the earliest choice that's been taken back, or is being.
pub fn World.redo(edit self) {
  spec next = old @planned_choice_count()

  claim if next < @line.size and not old @is_opening() {
    @is_bound_for(next + 1, @line[next].count + 1)
  } else {
    identical(self, old self)
  }

  if not @can_redo() { return }
  next = @planned_choice_count()
  @set_out(Errand { purpose: :redoing, choices: next + 1, tiles: @line[next].count + 1 })
}

spec fn World.is_bound_for(self, choices: Int, tiles: Int) -> Bool {
  @errand is some(errand)
    and errand.choices == choices
    and errand.tiles == tiles
    and errand.purpose != :opening
    and @past == no_past
}

fn World.set_out(edit self, errand: Errand) {
  proved require is_in_line(errand, @line)

  @end_trace()
  @search = none
  @offer = none
  @errand = errand
  @past = no_past
}

// Any tiles that have been added were forced.
pub spec fn has_grown(before: Growth, after: Growth) -> Bool {
  before.tiles().is_prefix_of(after.tiles())
    and before.origins.is_prefix_of(after.origins)
    and every id in before.origins.size..after.origins.size { after.origins[id] is :forced(_) }
}

// Some of the newest tiles have been lifted, and at least `count` are left.
pub spec fn World.has_rewound(self, before: Growth, count: Int) -> Bool {
  tiles = @growth.tiles()
  tiles.is_prefix_of(before.tiles())
    and @growth.origins.is_prefix_of(before.origins)
    and (every dead in before.holes.edges {
      @growth.holes.edges.has(dead) == (dead.tile_count <= tiles.size)
    })
    and count <= tiles.size < before.tiles().size
}

// Any tiles that have been added were forced, or are among the errand's choices.
spec fn World.has_replayed(self, before: Growth, errand: Errand) -> Bool {
  before.tiles().is_prefix_of(@growth.tiles())
    and before.origins.is_prefix_of(@growth.origins)
    and every id in before.origins.size..@growth.origins.size {
      id < errand.tiles and match @growth.origins[id] {
        :seed => false
        :chosen(number) => number <= errand.choices
        :forced(_) => true
      }
    }
}

// A frame lifts tiles or lays them. The errand goes on unless it's done, or has been refused.
spec fn World.has_furthered(self, errand: Errand, before: World) -> Bool {
  stop = before.next_stop(errand)
  is_done = @arrivals.size == errand.tiles and @growth.decisions.size == errand.choices
  if before.arrivals.size > stop and errand.purpose != :opening {
    @has_rewound(before.growth, stop) and @errand == if is_done { none } else { some(errand) }
  } else {
    @has_replayed(before.growth, errand)
      and if @errand is some(left) {
        left == errand and not is_done
      } else {
        is_done or @is_refused
      }
  }
}

pub spec fn World.has_stopped(self) -> Bool {
  @errand is none and (@is_held or @growth.backlog() == 0)
}

pub fn World.step(edit self, seconds: F32) {
  // Time never makes a choice. It runs an errand, or else lays what's forced.
  claim if old @errand is some(errand) {
    @has_furthered(errand, old self)
  } else if old @is_held {
    @has_the_tiles_of(old @growth)
      and @errand is none
      and (old @offer is none or identical(@growth, old @growth))
  } else {
    has_grown(old @growth, @growth) and @errand is none
  }

  // It never lets go. It holds growth only if asked to, at a hole that no tile has been laid since.
  claim if @is_held != old @is_held {
    @is_held
      and old @stops_at_first_hole
      and has_a_new_hole(@growth, old @past)
      and old @errand is none
      and old @growth.holes.edges.is_empty()
      and @growth.holes.edges.first()?.tile_count == @growth.tiles().size
  }

  // It starts or ends no other trace. An errand may lift every hole in the frame that it ends in.
  claim if @subject() != old @subject() {
    @stops_at_first_hole
      and @is_stopped_at_the_first_hole()
      and has_a_new_hole(@growth, old @past)
      and (old @errand is not none or old @growth.holes.edges.is_empty())
  }

  // Short of that, what's saved stays as it is, and an errand that ends has the floor that was
  // saved.
  claim @is_refused
    or (@line == old @line and (@is_held != old @is_held or @recipe() == old @recipe()))

  // It never forgets how far a reloaded floor had come.
  claim @past == old @past or (old @past == :unknown and @offer is not none)

  // Once growth has stopped, the choices glow.
  claim if @has_stopped() { @offer is not none }

  @time = @time.plus(seconds)
  if @errand is some(errand) {
    @run_errand(errand, seconds)
  } else if @time.seconds_since(@rests_until) >= 0 and not @is_held {
    @grow(seconds)
  }

  @offer_if_stopped()
  if edit @trace is some(trace) { trace.step(@growth, seconds) }
  if @trace?.ancestry.subject is some(:hole(_)) { @search_for_the_fatal_choice(seconds) }
  @camera.follow(extent_of(@arrivals), seconds)
}

fn World.search_for_the_fatal_choice(edit self, seconds: F32) {
  proved require @subject() is some(:hole(_))
  claim identical(self, World { ..old self, search: @search })

  if @search is none { @search = Search(@growth) }
  if edit @search is some(search) {
    search.advance((search_steps_a_second * seconds).to_int_clamped(0, most_search_steps_a_frame))
  }
}

fn World.offer_if_stopped(edit self) {
  claim identical(self, World {
    ..old self,
    offer: @offer,
    growth: @growth,
    gilded_at: @gilded_at,
    trace: @trace,
    past: @past,
  })

  claim @has_the_tiles_of(old @growth)
    and (old @growth.holes.edges).is_prefix_of(@growth.holes.edges)
  claim if old @offer is not none or not old @has_stopped() { identical(self, old self) }
  claim if @has_stopped() { @offer is not none }
  claim @past == old @past or (old @past == :unknown and @past == no_past and @offer is not none)
  claim every dead in @growth.holes.edges[old @gilded_at.size..] {
    dead.tile_count == @arrivals.size
  }

  claim if old @awaits_a_hole() and not @growth.holes.edges.is_empty() {
    @is_stopped_at_the_first_hole()
  } else {
    identical(@trace, old @trace)
  }

  has_stopped = (@is_held or @growth.backlog() == 0) and @errand is none
  if not has_stopped or @offer is not none { return }

  // Settling may gild the first edge, but only while growth is held.
  was_awaiting = @awaits_a_hole()
  @settle()
  if was_awaiting { @trace_first_hole() }
  if @past == :unknown { @past = no_past }

  middle = extent_of(@arrivals).middle()
  clockwise = @growth.choices().sorted_by(tile => {
    offset = center_of(tile) - middle
    offset.y.atan2(offset.x)
  })

  @offer = Offer { tiles: clockwise, since: @time }
}

fn World.settle(edit self) {
  proved require @offer is none
  claim identical(self, World { ..old self, growth: @growth, gilded_at: @gilded_at })
  claim @has_the_tiles_of(old @growth)
    and (old @growth.holes.edges).is_prefix_of(@growth.holes.edges)
  claim @growth.is_settled() and (old @growth.backlog() > 0 or identical(@growth, old @growth))
  claim every dead in @growth.holes.edges[old @gilded_at.size..] {
    dead.tile_count == @arrivals.size
  }

  @growth.settle()
  @gilded_at.grow_by(@growth.holes.edges.size - @gilded_at.size, @time)
}

// A larger floor grows faster, so that it takes a few seconds to double at any size.
fn World.grow(edit self, seconds: F32) {
  proved require not @is_held and @errand is none
  claim has_grown(old @growth, @growth) and @growth.decisions == old @growth.decisions
  claim identical(self, World {
    ..old self,
    growth: @growth,
    arrivals: @arrivals,
    gilded_at: @gilded_at,
    steps_due: @steps_due,
    is_held: @is_held,
    trace: @trace,
  })

  claim if @stops_at_first_hole
      and old @growth.holes.edges.is_empty()
      and has_a_new_hole(@growth, @past) {
    @is_stopped_at_the_first_hole()
  } else {
    not @is_held and identical(@trace, old @trace)
  }

  steps_a_second = min(90 + @arrivals.size / 2, most_steps_a_second)

  // A single row of tiles is held to a speed that the eye can follow along the edge.
  @steps_due += F32(min(steps_a_second, @growth.backlog() * 70)) * seconds
  while @steps_due >= 1 {
    @steps_due -= 1
    was_awaiting = @awaits_a_hole()
    @take_a_step()
    if was_awaiting and not @growth.holes.edges.is_empty() {
      // The rest of this frame's steps are dropped, or they'd come in a rush on letting go.
      (@is_held, @steps_due) = (true, 0)
      @trace_first_hole()
      return
    }
  }
}

fn World.take_a_step(edit self) {
  proved require not @is_held or @errand is not none
  claim has_grown(old @growth, @growth) and @growth.decisions == old @growth.decisions
  claim @arrivals.size <= old @arrivals.size + 1
  claim (old @growth.holes.edges).is_prefix_of(@growth.holes.edges)
  claim every dead in @growth.holes.edges[old @gilded_at.size..] {
    dead.tile_count == @arrivals.size == old @arrivals.size
  }

  claim identical(self, World {
    ..old self,
    growth: @growth,
    arrivals: @arrivals,
    gilded_at: @gilded_at,
  })

  @growth.step()
  if @growth.tiles().size > @arrivals.size { record_arrival(edit @arrivals, @growth, @time) }
  if @growth.holes.edges.size > @gilded_at.size { @gilded_at.push(@time) }
}

// How many tiles the floor has to have for the errand's next choice, or else for its end.
fn World.next_stop(self, errand: Errand) -> Int {
  made = @growth.decisions.size
  if made < errand.choices { @line[made].count } else { errand.tiles }
}

// One frame never both lifts and lays, since the painter goes by the count of tiles.
fn World.run_errand(edit self, errand: Errand, seconds: F32) {
  proved require @errand == errand
  claim @has_furthered(errand, old self) and @is_held == old @is_held and @seed == old @seed
  claim @is_refused or (@line == old @line and @recipe() == old @recipe())

  stop = @next_stop(errand)
  if @arrivals.size > stop and errand.purpose != :opening {
    @rewind_toward(stop, seconds)
  } else if @arrivals.size > stop or not @replay(errand, seconds) {
    @line.truncate(@growth.decisions.size)
    (@errand, @is_refused) = (none, true)
  }

  if @arrivals.size == errand.tiles and @growth.decisions.size == errand.choices { @errand = none }
}

// Lays forced tiles, and each of the errand's choices at the count that it was made at. Returns
// false if growth pauses short of that count, or the choice isn't open there.
fn World.replay(edit self, errand: Errand, seconds: F32) -> Bool {
  proved require @errand == errand and @arrivals.size <= @next_stop(errand)
  claim @has_replayed(old @growth, errand)
  claim identical(self, World {
    ..old self,
    growth: @growth,
    arrivals: @arrivals,
    gilded_at: @gilded_at,
    rests_until: @rests_until,
  })

  pace = least_replayed_a_second + F32(errand.tiles) / replay_seconds
  end = min(
    @arrivals.size + (pace * seconds).to_int_clamped(1, most_replayed_a_frame),
    errand.tiles,
  )
  while @arrivals.size < end {
    invariant @arrivals.size <= @next_stop(errand)

    if @arrivals.size < @next_stop(errand) {
      if @growth.backlog() == 0 { return false }
      @take_a_step()
    } else {
      @settle()
      if not @lay_next_choice() { return false }
    }
  }

  true
}

fn World.rewind_toward(edit self, count: Int, seconds: F32) {
  proved require @errand is not none and count < @arrivals.size
  claim @has_rewound(old @growth, count)
  claim identical(self, World {
    ..old self,
    growth: @growth,
    arrivals: @arrivals,
    gilded_at: @gilded_at,
  })

  excess = @arrivals.size - count
  lifts = F32(min(80 + 3 * excess, most_lifts_a_second)) * seconds
  kept = @arrivals.size - lifts.to_int_clamped(1, excess)
  @growth.rewind_to(kept)
  @arrivals.truncate(kept)
  prove every arrival in @arrivals {
    arrival.era == 0 or (old @growth.decisions)[arrival.era - 1] < kept
  }

  @gilded_at.truncate(@growth.holes.edges.size)
}

fn record_arrival(
  edit arrivals: List<Arrival>,
  growth: Growth,
  time: Instant,
  ends_a_pause: Bool = false,
) {
  extent = extent_of(arrivals).including(center_of(growth.tiles()[arrivals.size]))
  arrivals.push(Arrival { time, era: growth.decisions.size, extent, ends_a_pause })
}

fn extent_of(arrivals: [Arrival]) -> Extent { arrivals.last()?.extent else Extent {} }
