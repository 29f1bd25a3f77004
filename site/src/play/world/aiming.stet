// What the pointer and the keys aim at, and what a click does there.
part of world

// The pixel of the window that the pointer is at, or the choice that the keys have aimed at since.
type Aim = pointer(Vec2) | keys(Tile)

// What a click would act on.
type Target = lay(Tile) | trace(Subject)

// The pixel is none when the pointer has left the picture.
pub fn World.point(edit self, pixel: Vec2?) { @aim = pixel.map(at => :pointer(at)) }

pub fn World.pointer(self) -> Vec2? {
  if @aim is some(:pointer(pixel)) { pixel } else { none }
}

// Moves the aim this many choices clockwise around the floor, and brings it into view.
pub fn World.aim_along(edit self, places: Int) {
  offer = @offer else return
  if offer.tiles.is_empty() { return }
  aimed = @aimed_choice()
  position = offer.tiles.find_where(tile => tile == aimed).map(k => k + places) else 0
  next = offer.tiles[position.floor_mod(offer.tiles.size)]
  @aim = :keys(next)
  @camera.bring_into_view(center_of(next))
}

// The choice that a click would make, or that the keys would. Once theirs has been laid or ruled
// out, they go on from one that's near it.
pub fn World.aimed_choice(self) -> Tile? {
  offer = try @offer
  match try @aim {
    :pointer(pixel) => {
      // This runs on every frame, so the floor isn't searched unless it has to be.
      if not is_in_reach(@camera.place_under(pixel), @camera.scale, offer.tiles) { return none }
      if @target_at(pixel, offer.tiles) is some(:lay(tile)) { tile } else { none }
    }
    :keys(tile) => choice_near(center_of(tile), @camera.scale, offer.tiles)
  }
}

// A tap makes a choice, or asks how a hole or a tile came about. On bare ground it just ends the
// last trace. None can begin during an errand, which may lift the tiles from under it.
pub fn World.tap(edit self, pixel: Vec2) {
  spec place = old @camera.place_under(pixel)
  spec is_large = old @camera.scale >= 20
  spec is_on_floor = any tile in old @growth.tiles() { covers(tile, place) }
  spec is_in_offer = old @offer is some(offer) and any tile in offer.tiles { covers(tile, place) }

  // A tap on a laid tile never changes the floor.
  claim if is_large and is_on_floor { identical(@growth, old @growth) }

  // It traces a tile that covers that spot.
  claim if is_large and is_on_floor and old @errand is none {
    @subject() is some(:tile(id))
      and id < @growth.tiles().size
      and covers(@growth.tiles()[id], place)
  }

  // Failing that, a tap inside a glowing tile lays one that covers that spot.
  claim if is_large and is_in_offer and not is_on_floor {
    @growth.tiles().last() is some(tile) and @has_chosen(tile, old @growth) and covers(tile, place)
  }

  // Failing both, a tap on gold lays nothing, and traces a hole.
  claim if is_large and not is_on_floor and not is_in_offer and old @is_gold_at(place) {
    identical(@growth, old @growth) and (old @errand is not none or @subject() is some(:hole(_)))
  }

  // At any zoom, a tap lays one glowing tile or none, and a hole that it traces is a real one.
  claim identical(@growth, old @growth)
    or (@growth.tiles().last() is some(tile)
      and (old self).offers(tile)
      and @has_chosen(tile, old @growth))
  claim if @subject() is some(:hole(dead)) { @growth.holes.edges.has(dead) }

  // A tap where the pointer is lays just the tile that's previewed.
  claim if old @aim is some(:pointer(at)) and identical(at, pixel) {
    if old @aimed_choice() is some(tile) {
      @has_chosen(tile, old @growth)
    } else {
      identical(@growth, old @growth)
    }
  }

  @end_trace()
  target = @target_at(pixel, if @offer is some(offer) { offer.tiles } else { [] }) else return
  match target {
    :lay(tile) => @choose(tile)
    :trace(subject) => if @errand is none { @trace = Trace(@growth, subject, @time) }
  }
}

// Traces what a tap would if no tile were glowing.
pub fn World.trace_at(edit self, pixel: Vec2) {
  @end_trace()
  if @errand is none and @target_at(pixel, []) is some(:trace(subject)) {
    @trace = Trace(@growth, subject, @time)
  }
}

// Close up, a click acts on what it's on. Bare ground and tiny tiles give way to what's near.
fn World.target_at(self, pixel: Vec2, choices: [Tile]) -> Target? {
  place = @camera.place_under(pixel)
  (tiles, edges) = (@growth.tiles(), @growth.holes.edges[..])
  if @camera.is_close() {
    if tile_under(place, tiles) is some(id) { return :trace(:tile(id)) }
    if choice_under(place, choices) is some(tile) { return :lay(tile) }
    if @is_gold_at(place) { return :trace(:hole(try hole_under(place, edges))) }
  }

  if choice_near(place, @camera.scale, choices) is some(tile) { return :lay(tile) }
  if hole_near(place, @camera.scale, edges) is some(dead) { return :trace(:hole(dead)) }
  :trace(:tile(try tile_under(place, tiles)))
}

fn World.is_gold_at(self, place: Vec2) -> Bool {
  @drops().sum(drop => drop.depth_at(place, @time)) >= least_depth
}
