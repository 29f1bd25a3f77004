// The floor that this tab shows, and how another takes its place. Input, frames, saving and links
// each have a file in session/.
import browser
import gpu
import graphics
import router
import shading { Vec2, vec2 }
import extra/gestures { Motion }
import ./copying { Copier }
import ./keep/keepsake { Keepsake }
import ./keeping
import ./paint/glazes { Glaze }
import ./paint/painter { Painter }
import ./play/report { report_of }
import ./play/world { World }
import ./rules/seeds { Seed }

part session/input, session/saving, session/links, session/frames

pub table Notice | words: Str {
  unreadable     | "What this browser had saved couldn't be read."
  bad_link       | "This link doesn't hold a floor."
  copied         | "The link is copied."
}

// A floor as a tab shows it, with its view, its trace and all that can be redone.
data Scene { world: World, glaze: Glaze }

pub var glaze: Glaze = keeping.shelf.latest?.glaze else :by_choice
pub var world = first_world()
pub live report = report_of(@world)
live keepsake = Keepsake { recipe: @world.recipe(), glaze: @glaze }

// A notice stays until the floor is next changed.
pub var notice: Notice? = if keeping.is_damaged { :unreadable } else { none }

fn first_world() -> World {
  floor = keeping.shelf.latest else return World(:flower)
  World.open(floor.recipe, past: keeping.past_of_the_latest())
}

pub fn start_over(seed: Seed) {
  leave_any_link()
  left = @keepsake
  show(World(seed), @glaze)
  save_after_leaving(left)
  @notice = none
}

pub fn open_earlier(floor: Keepsake) {
  leave_any_link()
  left = @keepsake
  show(World.open(floor.recipe), floor.glaze)
  save_after_going_back(left)
  @notice = none
}

// It's for the caller to save the new floor.
fn show(take other: World, new_glaze: Glaze) { _ = swap_for(other, new_glaze) }

// Shows another floor, and returns the one that it replaces.
fn swap_for(take other: World, new_glaze: Glaze) -> Scene {
  other.point(@world.pointer())
  other.set_stops_at_first_hole(keeping.stops_at_first_hole)
  draw_frames.restart()  // Its painter still has the old floor's tiles.
  Scene { world: replace(edit @world, other), glaze: replace(edit @glaze, new_glaze) }
}

task follow_the_switch {
  restart on keeping.stops_at_first_hole

  @world.set_stops_at_first_hole(keeping.stops_at_first_hole)
}
