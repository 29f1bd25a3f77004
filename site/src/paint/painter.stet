// Draws a world. All that's on the GPU is kept here, so a world outlives the loss of its GPU.
import browser
import gpu
import graphics { Frame, RenderPass, Texture }
import shading { Camera2d, black, transparent }
import ../play/camera { Camera }
import ../play/drops { Drop }
import ../play/instant { Instant }
import ../play/world { World }
import ./batches { Batches }
import ./ghosts
import ./glazes { Glaze }
import ./gold
import ./ground { ground_at }
import ./loupe { Loupe, loupe_for }
import ./stage { Stage }
import ./threads

const loupe_pixels = 336

// One picture of the world. `pools` has the depth of the gold at each place in it.
data Shot { view: Camera2d, stage: Stage, pools: Texture }

// `ancestors` are the tiles that have been reached by the trace that began at `trace_began`.
pub type Painter {
  glaze: Glaze,
  tiles: Batches,
  ancestors: Batches,
  trace_began: Instant? = none,
  drops: gpu.Buffer<Drop>,
}

pub fn Painter.new(glaze: Glaze) -> Painter {
  Painter {
    glaze,
    tiles: Batches(glaze),
    ancestors: Batches(glaze),
    drops: gpu.Buffer.of(List<Drop>()),
  }
}

pub fn Painter.draw(edit self, world: World, canvas: HTMLCanvasElement) {
  @catch_up(world)
  var frame = Frame.new(canvas)
  shot = @set_up(edit frame, world.camera, (frame.width, frame.height), world.time)
  var close_up: (Loupe, Texture)? = none
  if loupe_for(world) is some(loupe) { close_up = (loupe, @magnify(edit frame, world, loupe)) }

  frame.render_to_screen(black, (edit pass) => {
    @draw_scene(edit pass, world, shot)
    if close_up is some((loupe, picture)) { loupe.draw(edit pass, picture, shot.stage) }
  })
}

fn Painter.magnify(self, edit frame: Frame, world: World, loupe: Loupe) -> Texture {
  shot = @set_up(edit frame, loupe.camera, (loupe_pixels, loupe_pixels), world.time)
  frame.render_to_texture(
    loupe_pixels,
    loupe_pixels,
    transparent,
    (edit pass) => @draw_scene(edit pass, world, shot),
  )
}

// Sends the GPU whatever has changed since the last frame.
fn Painter.catch_up(edit self, world: World) {
  @tiles.catch_up(world, world.arrivals.size, id => id)
  if @drops.size != world.gilded_at.size { @drops = gpu.Buffer.of(world.drops()) }

  trace = world.trace else return
  if @trace_began != trace.began { (@ancestors, @trace_began) = (Batches(@glaze), trace.began) }

  reached = trace.ancestry.ancestors
  @ancestors.catch_up(world, reached.size, k => reached[k].id)
}

fn Painter.set_up(
  self,
  edit frame: Frame,
  camera: Camera,
  size: (Int, Int),
  time: Instant,
) -> Shot {
  view = camera.view()
  stage = Stage { time, pixel: view.size.y / F32(size.1), dot: 1 / camera.scale }

  // The gold's depth changes smoothly, so half the picture's size is enough.
  (width, height) = if @drops.size == 0 { (1, 1) } else { (size.0.ceil_div(2), size.1.ceil_div(2)) }
  pools = frame.render_to_texture(width, height, transparent, (edit pass) => {
    pass.camera = view
    gold.pour(edit pass, @drops, stage)
  })

  Shot { view, stage, pools }
}

fn Painter.draw_scene(self, edit pass: RenderPass, world: World, shot: Shot) {
  (stage, pools) = (shot.stage, shot.pools)
  pass.camera = shot.view
  pass.fill(pixel => {
    place = pixel.position_2d()
    gold.gilded(ground_at(place, pixel.uv, stage), pools.sample(pixel.uv), place, stage)
  })

  ghosts.draw_offer(edit pass, world, stage)
  @tiles.draw(edit pass, stage)
  gold.draw_embers(edit pass, @drops, stage)
  if world.trace is some(trace) {
    threads.draw_veil(edit pass, trace, stage)
    @ancestors.draw(edit pass, stage)
    threads.draw(edit pass, trace, stage)
  }

  ghosts.draw_aimed(edit pass, world, @glaze, stage)
}
