// The floor that this tab shows, and how another takes its place. Input, frames, saving and links
// each have a file in session/.
import browser
import gpu
import graphics
import router
import shading { Vec2, vec2 }
import extra/gestures { Motion }
import ./copying { Copier }
import ./keep/keepsake { Keepsake }
import ./keeping
import ./paint/glazes { Glaze }
import ./paint/painter { Painter }
import ./play/report { report_of }
import ./play/world { World }
import ./rules/seeds { Seed }

part session/input, session/saving, session/links, session/frames

pub table Notice | words: Str {
  unreadable     | "What this browser had saved couldn't be read."
  bad_link       | "This link doesn't hold a floor."
  copied         | "The link is copied."
}

pub var glaze: Glaze = keeping.shelf.latest?.glaze else :by_choice
pub var world = first_world()
pub live report = report_of(@world)
live keepsake = Keepsake { recipe: @world.recipe(), glaze: @glaze }

// A notice stays until the floor is next changed.
pub var notice: Notice? = if keeping.is_damaged { :unreadable } else { none }
var worlds_sown = 0

fn first_world() -> World {
  floor = keeping.shelf.latest else return World(:flower)
  World.open(floor.recipe, past: keeping.past_of_the_latest())
}

pub fn sow(seed: Seed) {
  accept_any_link()
  left = @keepsake
  _ = show(World(seed), @glaze)
  keeping.move_on(left, @keepsake)
  @notice = none
}

pub fn open_earlier(floor: Keepsake) {
  accept_any_link()
  keeping.go_back(@keepsake, floor)
  _ = show(World.open(floor.recipe), floor.glaze)
  @notice = none
}

// Returns what was showing. It's for the caller to save the new floor.
fn show(take other: World, new_glaze: Glaze) -> (World, Glaze) {
  other.point(@world.pointer())
  shown = (replace(edit @world, other), replace(edit @glaze, new_glaze))
  @worlds_sown += 1
  @saved = @keepsake
  shown
}

task follow_the_switch {
  restart on keeping.stops_at_first_hole, @worlds_sown

  @world.set_stops_at_first_hole(keeping.stops_at_first_hole)
}
