// Draws a world. All that's on the GPU is kept here, so a world outlives the loss of its GPU.
import browser
import graphics { Frame }
import shading { black }
import ../play/world { World }
import ./batches { Batches }
import ./ceramic
import ./ghosts
import ./ground { ground_at }
import ./stage { Stage }

pub type Painter { tiles: Batches }

pub fn Painter.new() -> Painter { Painter { tiles: Batches() } }

pub fn Painter.draw(edit self, world: World, canvas: HTMLCanvasElement) {
  @tiles.catch_up(world)
  frame = Frame.new(canvas)
  view = world.camera.view()
  stage = Stage {
    time: world.time,
    pixel: view.size.y / F32(frame.height),
    dot: 1 / world.camera.scale,
  }

  frame.render_to_screen(black, (edit pass) => {
    pass.camera = view
    pass.fill(pixel => ground_at(pixel.position_2d(), pixel.uv, stage))
    ghosts.draw_offer(edit pass, world, stage)
    for batch in @tiles.buffers { ceramic.draw(edit pass, batch, stage) }
    ghosts.draw_aimed(edit pass, world, stage)
  })
}
