// On each frame it steps the world and draws it, for as long as there's a GPU.
part of session

// A hidden tab gets no frames, so the gap between two is limited.
const longest_frame_ms = 100.0

pub var has_gpu: Bool? = none
var screen: HTMLCanvasElement? = none

pub fn show_on(canvas: HTMLCanvasElement) { @screen = canvas }

// A browser may take its GPU away, as after a long sleep, and then have none for a while.
task find_gpu {
  loop {
    @has_gpu = await gpu.start()
    if @has_gpu == true {
      await gpu.lost()
      @has_gpu = none
    }

    await sleep(2s)
  }
}

task draw_frames {
  run while @has_gpu == true and @screen is some(canvas)
  restart on @glaze

  var painter = Painter(@glaze)
  var last_frame = await Window.next_frame()
  loop {
    now = await Window.next_frame()
    graphics.resize_to_display(canvas)
    @world.camera.window = vec2(F32(max(canvas.client_width, 1)), F32(max(canvas.client_height, 1)))
    @world.step(F32(min(now - last_frame, longest_frame_ms) / 1000.0))
    painter.draw(@world, canvas)
    last_frame = now
  }
}
