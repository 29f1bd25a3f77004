// A list or a dialog lies over other controls, so opening or closing one changes what's under the
// pointer. A second click that would land on another control is dropped before anything hears it.
// Stet does that by itself, but only for half a second.
import browser
import shading { Vec2, vec2 }

const controls = "button, label, canvas, dialog"

// A mouse counts as unmoved within this many pixels.
const mouse_slack = 3

// A finger comes down less exactly, and has no place between taps, so it only counts for a while.
const finger_slack = 16
const finger_time = 1s

// A control is known by its words, so one that has gone and come back is the same.
data Press { control: Text, pixel: Vec2, time: MonotonicTime }

var first: Press? = none
var is_dropping = false

pub fn listen() {
  window.on_pointerdown(event => press(event), capture: true)
  window.on_mousedown(event => drop_if_stray(event), capture: true)
  window.on_pointerup(event => drop_if_stray(event), capture: true)

  // A click by a key or a screen reader has no count.
  window.on_click(event => if event.detail > 0 { drop_if_stray(event) }, capture: true)

  // After any of these, the next click is meant for whatever it's on.
  window.on_pointermove(event => if not is_unmoved(event) { @first = none }, capture: true)
  window.on_wheel(_ => @first = none, capture: true, passive: true)
  window.on_keydown(_ => @first = none, capture: true)
}

fn press(event: browser.PointerEvent) {
  control = event.target_element?.closest(controls)?.text_content
  @is_dropping = is_unmoved(event) and control != @first?.control
  if @is_dropping {
    drop_if_stray(event)
  } else {
    @first = control.map(words => Press {
      control: words,
      pixel: pixel_of(event),
      time: Clock.monotonic(),
    })
  }
}

fn drop_if_stray(event: Event) {
  if not @is_dropping { return }
  event.prevent_default()
  event.stop_immediate_propagation()
}

fn is_unmoved(event: browser.PointerEvent) -> Bool {
  before = @first else return false
  distance = (pixel_of(event) - before.pixel).length()
  if event.pointer_type == "mouse" { return distance <= mouse_slack }
  distance <= finger_slack and Clock.monotonic() - before.time <= finger_time
}

fn pixel_of(event: browser.PointerEvent) -> Vec2 { vec2(F32(event.client_x), F32(event.client_y)) }
