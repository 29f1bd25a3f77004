// The page: a canvas that fills the window, with a panel over one side of it.
import browser
import extra/gestures
import ./commands { Help }
import ./copying { BrowserCopier, Copier, UncopiedLink }
import ./panel { Panel }
import ./play/pins { pins_of, spread }
import ./play/world { World }
import ./rules/growth { Growth }
import ./second_click
import ./session

with Copier = BrowserCopier {}

// A new choice is made only by the picture's or the panel's handlers, or by a key. Otherwise the
// floor only replays those that were made before.
claim never uses Growth.choose except [World.choose, World.replay]
claim never uses World.choose except [Picture, Panel, commands.press]
claim never uses World.choose except [session.tap, session.pick_aimed, session.pick_at_random]
claim never uses World.redo except [Panel, commands.press]

view Page() {
  <main class="dark" on.mount={second_click.listen()} on.keydown={commands.press(event)}>
    <Picture/>
    <Pins/>
    <Help/>
    <UncopiedLink/>
    if session.has_gpu == false {
      <p class="no-gpu">"This page needs WebGPU."</p>
    } else {
      <Panel/>
    }
  </main>
}

view Picture() {
  var pointers = gestures.Pointers.new()
  live crosshair = session.world.camera.crosshair()

  <canvas
    role="application"
    tabindex="0"
    aria-label="A Penrose tiling. Click a glowing tile to lay it, or press the question mark for keys."
    class.aiming={session.world.aimed_choice() is not none}
    on.mount={session.show_on(element)}
    on.pointerdown={if event.button == 0 { @pointers.press(event) }}
    on.pointermove={
      if @pointers.move(event) is some(motion) {
        session.drag(motion)
      } else {
        session.point(event)
      }
    }
    on.pointerup={
      session.point(event)  // A drag hides the preview until it ends.
      if @pointers.lift(event) { session.tap(event) }
    }
    on.pointercancel={@pointers.cancel(event)}
    on.pointerenter={session.point(event)}
    on.pointerleave={session.leave()}
    on.wheel.prevent={session.drag(gestures.wheel(event, always_zooms: true))}
    on.keydown={
      if event.key == "Enter" { session.trace_at_crosshair() } else { session.steer(event) }
    }
  ></canvas>
  <span class="crosshair" style.left="{@crosshair.x}px" style.top="{@crosshair.y}px"></span>
}

// A line joins each label to a dot on its tile.
view Pins() {
  // The world changes on every frame, so these spare working the places out again.
  live at_their_tiles = pins_of(session.world, session.report.fatal_choice)
  live camera = session.world.camera
  live hole = session.world.traced_hole()
  live pins = spread(@at_their_tiles, @camera, hole: @hole)

  if @pins.is_empty() { return }
  <svg class="leaders" aria-hidden="true">
    for k, pin in @pins key k {
      end = pin.box.middle()
      <g class={pin.kind.name}>
        <line x1="{pin.dot.x}" y1="{pin.dot.y}" x2="{end.x}" y2="{end.y}"/>
        <circle cx="{pin.dot.x}" cy="{pin.dot.y}" r="3"/>
      </g>
    }
  </svg>
  for k, pin in @pins key k {
    <span
      class="pin {pin.kind.name}"
      class.moved={pin.is_moved}
      style.left="{pin.box.low.x}px"
      style.top="{pin.box.low.y}px"
      style.width="{pin.box.size().x}px"
      style.height="{pin.box.size().y}px"
    >
      {pin.label}
    </span>
  }
}
