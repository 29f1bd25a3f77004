// Passes what the pointer, the keys and the panel do on to the world.
part of session

// An arrow key moves the floor by a tenth of this many pixels.
const steering_frame = 400.0

pub fn point(event: PointerEvent) { @world.point(pixel_of(event)) }

pub fn leave() { @world.point(none) }

pub fn tap(event: PointerEvent) { @world.tap(pixel_of(event)) }

pub fn drag(motion: Motion) {
  to = vec2(F32(motion.x), F32(motion.y))
  @world.camera.drag(to - vec2(F32(motion.dx), F32(motion.dy)), to, F32(motion.scale))
  if motion.pointer_count > 0 { leave() }
}

pub fn steer(event: KeyEvent) {
  motion = gestures.key(event, steering_frame, steering_frame) else return
  event.prevent_default()
  crosshair = @world.camera.crosshair()
  drag(Motion { ..motion, x: F64(crosshair.x), y: F64(crosshair.y) })
}

pub fn trace_at_crosshair() { @world.trace_at(@world.camera.crosshair()) }

pub fn take_back() { @world.take_back() }

pub fn redo() { @world.redo() }

pub fn toggle_hold() { @world.toggle_hold() }

pub fn take_back_from(number: Int) { @world.take_back_from(number) }

pub fn end_trace() { @world.end_trace() }

pub fn set_glaze(new_glaze: Glaze) { @glaze = new_glaze }

pub fn trace_first_hole() { @world.trace_first_hole() }

pub fn aim_along(places: Int) { @world.aim_along(places) }

pub fn pick_aimed() {
  if @world.aimed_choice() is some(tile) { @world.choose(tile) }
}

pub fn pick_at_random() {
  tiles = @world.offer?.tiles else []
  if not tiles.is_empty() { @world.choose(tiles[Random.below(tiles.size)]) }
}

pub fn see_all() { @world.camera.is_following = true }

fn pixel_of(event: PointerEvent) -> Vec2 { vec2(F32(event.x), F32(event.y)) }
