// Runs the world: on each frame it steps it and draws it, for as long as there's a GPU. It saves
// each change, and opens other floors.
import browser
import gpu
import graphics
import router
import shading { Vec2, vec2 }
import extra/gestures { Motion }
import ./copying { Copier }
import ./keep/keepsake { Keepsake }
import ./keeping
import ./paint/glazes { Glaze }
import ./paint/painter { Painter }
import ./play/report { report_of }
import ./play/world { World }
import ./rules/seeds { Seed }

// A hidden tab gets no frames, so the gap between two is limited.
const longest_frame_ms = 100.0

// An arrow key moves the floor by a tenth of this many pixels.
const steering_frame = 400.0

pub table Notice | words: Str {
  unreadable     | "What this browser had saved couldn't be read."
  bad_link       | "This link doesn't hold a floor."
  copied         | "The link is copied."
}

pub var has_gpu: Bool? = none
pub var glaze: Glaze = keeping.shelf.latest?.glaze else :by_choice
pub var world = first_world()
pub live report = report_of(@world)
live keepsake = Keepsake { recipe: @world.recipe(), glaze: @glaze }

// This tab's floor as it was last saved. Another tab may have saved its own since.
var saved = @keepsake

// Only growing a link's floor tells whether it's a real one, so the tab's own waits here meanwhile.
// Nothing is saved until then, and the link stays in the address for a reload to find.
var own: (World, Glaze)? = none

// A notice stays until the floor is next changed.
pub var notice: Notice? = if keeping.is_damaged { :unreadable } else { none }
pub var uncopied_link: Text? = none
var worlds_sown = 0
var screen: HTMLCanvasElement? = none

fn first_world() -> World {
  floor = keeping.shelf.latest else return World(:flower)
  World.open(floor.recipe, past: keeping.past_of_the_latest())
}

pub fn show_on(canvas: HTMLCanvasElement) { @screen = canvas }

pub fn point(event: PointerEvent) { @world.point(pixel_of(event)) }

pub fn leave() { @world.point(none) }

pub fn tap(event: PointerEvent) { @world.tap(pixel_of(event)) }

pub fn drag(motion: Motion) {
  to = vec2(F32(motion.x), F32(motion.y))
  @world.camera.drag(to - vec2(F32(motion.dx), F32(motion.dy)), to, F32(motion.scale))
  if motion.pointer_count > 0 { leave() }
}

pub fn steer(event: KeyEvent) {
  motion = gestures.key(event, steering_frame, steering_frame) else return
  event.prevent_default()
  crosshair = @world.camera.crosshair()
  drag(Motion { ..motion, x: F64(crosshair.x), y: F64(crosshair.y) })
}

pub fn trace_at_crosshair() { @world.trace_at(@world.camera.crosshair()) }

pub fn take_back() { @world.take_back() }

pub fn redo() { @world.redo() }

pub fn toggle_hold() { @world.toggle_hold() }

pub fn take_back_from(number: Int) { @world.take_back_from(number) }

pub fn end_trace() { @world.end_trace() }

pub fn set_glaze(new_glaze: Glaze) { @glaze = new_glaze }

pub fn trace_first_hole() { @world.trace_first_hole() }

pub fn aim_along(places: Int) { @world.aim_along(places) }

pub fn pick_aimed() {
  if @world.aimed_choice() is some(tile) { @world.choose(tile) }
}

pub fn pick_at_random() {
  tiles = @world.offer?.tiles else []
  if not tiles.is_empty() { @world.choose(tiles[Random.below(tiles.size)]) }
}

pub fn see_all() { @world.camera.is_following = true }

pub fn sow(seed: Seed) {
  accept_any_link()
  left = @keepsake
  _ = show(World(seed), @glaze)
  keeping.move_on(left, @keepsake)
  @notice = none
}

pub fn open_earlier(floor: Keepsake) {
  accept_any_link()
  keeping.go_back(@keepsake, floor)
  _ = show(World.open(floor.recipe), floor.glaze)
  @notice = none
}

pub action copy_link() {
  skip if running

  link = "{window.origin}/#{@keepsake.code()}"
  if await Copier.put(link) is :copied { @notice = :copied } else { @uncopied_link = link }
}

pub fn hide_link() { @uncopied_link = none }

// Returns what was showing. It's for the caller to save the new floor.
fn show(take other: World, new_glaze: Glaze) -> (World, Glaze) {
  other.point(@world.pointer())
  shown = (replace(edit @world, other), replace(edit @glaze, new_glaze))
  @worlds_sown += 1
  @saved = @keepsake
  shown
}

task save_each_change {
  restart on @keepsake

  if @keepsake == @saved or @world.is_refused or @own is not none { return }
  keeping.keep(@keepsake)
  (@saved, @notice) = (@keepsake, none)
}

task follow_the_switch {
  restart on keeping.stops_at_first_hole, @worlds_sown

  @world.set_stops_at_first_hole(keeping.stops_at_first_hole)
}

task save_the_past {
  run while @own is none
  restart on @saved, @world.past_for_a_reload(), @worlds_sown

  keeping.set_past(@saved, @world.past_for_a_reload())
}

task follow_links {
  restart on router.fragment()

  if router.fragment().is_empty() { return }
  floor = Keepsake.from_code(router.fragment()) else {
    refuse_link()
    return
  }

  set_own_floor_aside()
  @own = show(World.open(floor.recipe), floor.glaze)
  if @notice != some(:unreadable) { @notice = none }
}

task accept_a_link_that_has_opened {
  run while @own is not none and not @world.is_opening() and not @world.is_refused

  accept_any_link()
}

task drop_a_refused_floor {
  run while @world.is_refused

  if @own.take() is some((former, former_glaze)) {
    _ = show(former, former_glaze)
    refuse_link()
  } else {
    _ = show(World(:flower), @glaze)
    keeping.keep(@keepsake)
    @notice = :unreadable
  }
}

// A link that's left while it's still opening counts as opened, so that its floor isn't lost.
fn accept_any_link() {
  if @own is none { return }
  set_own_floor_aside()
  router.replace("/")
}

fn set_own_floor_aside() {
  (former, former_glaze) = @own.take() else return
  keeping.move_on(Keepsake { recipe: former.recipe(), glaze: former_glaze }, @keepsake)
  @saved = @keepsake
}

fn refuse_link() {
  @notice = :bad_link
  router.replace("/")
}

fn pixel_of(event: PointerEvent) -> Vec2 { vec2(F32(event.x), F32(event.y)) }

// A browser may take its GPU away, as after a long sleep, and then have none for a while.
task find_gpu {
  loop {
    @has_gpu = await gpu.start()
    if @has_gpu == true {
      await gpu.lost()
      @has_gpu = none
    }

    await sleep(2s)
  }
}

task play {
  run while @has_gpu == true and @screen is some(canvas)
  restart on @worlds_sown, @glaze

  var painter = Painter(@glaze)
  var last_frame = await Window.next_frame()
  loop {
    now = await Window.next_frame()
    graphics.resize_to_display(canvas)
    @world.camera.window = vec2(F32(max(canvas.client_width, 1)), F32(max(canvas.client_height, 1)))
    @world.step(F32(min(now - last_frame, longest_frame_ms) / 1000.0))
    painter.draw(@world, canvas)
    last_frame = now
  }
}
