// Draws a world. All that's on the GPU is kept here, so a world outlives the loss of its GPU.
import browser
import gpu
import graphics { Frame }
import shading { black, transparent }
import ../play/world { World }
import ./batches { Batches }
import ./ceramic
import ./ghosts
import ./gold
import ./ground { ground_at }
import ./stage { Stage }

pub type Painter { tiles: Batches, drops: gpu.Buffer<gold.Drop> }

pub fn Painter.new() -> Painter {
  Painter { tiles: Batches(), drops: gpu.Buffer.of(List<gold.Drop>()) }
}

pub fn Painter.draw(edit self, world: World, canvas: HTMLCanvasElement) {
  @tiles.catch_up(world)
  if @drops.size != world.gilded_at.size { @drops = gpu.Buffer.of(gold.drops_of(world)) }
  var frame = Frame.new(canvas)
  view = world.camera.view()
  stage = Stage {
    time: world.time,
    pixel: view.size.y / F32(frame.height),
    dot: 1 / world.camera.scale,
  }

  (width, height) = if @drops.size == 0 {
    (1, 1)
  } else {
    (frame.width.ceil_div(2), frame.height.ceil_div(2))
  }

  pools = frame.render_to_texture(width, height, transparent, (edit pass) => {
    pass.camera = view
    gold.pour(edit pass, @drops, stage)
  })

  frame.render_to_screen(black, (edit pass) => {
    pass.camera = view
    pass.fill(pixel => {
      place = pixel.position_2d()
      gold.gilded(ground_at(place, pixel.uv, stage), pools.sample(pixel.uv), place, stage)
    })

    ghosts.draw_offer(edit pass, world, stage)
    for batch in @tiles.buffers { ceramic.draw(edit pass, batch, stage) }
    gold.draw_embers(edit pass, @drops, stage)
    ghosts.draw_aimed(edit pass, world, stage)
  })
}
