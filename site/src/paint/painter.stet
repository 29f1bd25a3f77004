// Draws a world. All that's on the GPU is kept here, so a world outlives the loss of its GPU.
import browser
import gpu
import graphics { Frame, RenderPass, Texture }
import shading { Camera2d, black, transparent }
import ../play/world { World }
import ./batches { Batches }
import ./ghosts
import ./glazes { Look }
import ./gold { Drop }
import ./ground { ground_at }
import ./stage { Stage }
import ./threads

// `ancestors` are the tiles that have been reached by the inquiry that began at `inquiry_began`.
pub type Painter {
  look: Look,
  tiles: Batches,
  ancestors: Batches,
  inquiry_began: F32? = none,
  drops: gpu.Buffer<Drop>,
}

pub fn Painter.new(look: Look) -> Painter {
  Painter {
    look,
    tiles: Batches(look),
    ancestors: Batches(look),
    drops: gpu.Buffer.of(List<Drop>()),
  }
}

pub fn Painter.draw(edit self, world: World, canvas: HTMLCanvasElement) {
  @catch_up(world)
  var frame = Frame.new(canvas)
  view = world.camera.view()
  stage = Stage {
    time: world.time,
    pixel: view.size.y / F32(frame.height),
    dot: 1 / world.camera.scale,
  }

  pools = @pour_gold(edit frame, view, stage)
  frame.render_to_screen(black, (edit pass) => {
    pass.camera = view
    @draw_scene(edit pass, world, pools, stage)
  })
}

// Sends the GPU whatever has changed since the last frame.
fn Painter.catch_up(edit self, world: World) {
  @tiles.catch_up(world, world.arrivals.size, id => id)
  if @drops.size != world.gilded_at.size { @drops = gpu.Buffer.of(gold.drops_of(world)) }

  inquiry = world.inquiry else return
  if @inquiry_began != inquiry.began {
    (@ancestors, @inquiry_began) = (Batches(@look), inquiry.began)
  }

  reached = inquiry.ancestry.ancestors
  @ancestors.catch_up(world, reached.size, k => reached[k].id)
}

// The gold's depth changes smoothly, so half the frame's size is enough.
fn Painter.pour_gold(self, edit frame: Frame, view: Camera2d, stage: Stage) -> Texture {
  (width, height) = if @drops.size == 0 { (1, 1) } else { (frame.width, frame.height) }
  frame.render_to_texture(width.ceil_div(2), height.ceil_div(2), transparent, (edit pass) => {
    pass.camera = view
    gold.pour(edit pass, @drops, stage)
  })
}

fn Painter.draw_scene(self, edit pass: RenderPass, world: World, pools: Texture, stage: Stage) {
  pass.fill(pixel => {
    place = pixel.position_2d()
    gold.gilded(ground_at(place, pixel.uv, stage), pools.sample(pixel.uv), place, stage)
  })

  ghosts.draw_offer(edit pass, world, stage)
  @tiles.draw(edit pass, stage)
  gold.draw_embers(edit pass, @drops, stage)
  if world.inquiry is some(inquiry) {
    threads.draw_veil(edit pass, inquiry, stage)
    @ancestors.draw(edit pass, stage)
    threads.draw(edit pass, inquiry, stage)
  }

  ghosts.draw_aimed(edit pass, world, @look, stage)
}
