// What the keys do, and the help that lists them.
import widgets/dialog
import widgets/shortcuts { Command }
import ./play/world { World }
import ./session

type Action =
  | aim_next
  | aim_previous
  | pick_aimed
  | pick_at_random
  | trace_hole
  | end_trace
  | hold
  | take_back
  | redo
  | see_all
  | help

const commands: List<Command<Action>> = [
  Command { id: :aim_next, label: "Aim at the next choice", keys: "n" },
  Command { id: :aim_previous, label: "Aim at the previous choice", keys: "p" },
  Command { id: :pick_aimed, label: "Lay it", keys: "l" },
  Command { id: :pick_at_random, label: "Lay one at random", keys: "r" },
  Command { id: :hold, label: "Hold growth, or let go", keys: "h" },
  Command { id: :take_back, label: "Take back a choice", keys: "z" },
  Command { id: :redo, label: "Redo a choice", keys: "y" },
  Command { id: :trace_hole, label: "Trace the first hole", keys: "t" },
  Command { id: :end_trace, label: "End a trace", keys: "escape" },
  Command { id: :see_all, label: "See the whole floor", keys: "f" },
  Command { id: :help, label: "Show this", keys: "?" },
]

var listener = shortcuts.Listener()
var shows_help = false

pub fn show_help() { @shows_help = true }

pub fn press(event: KeyEvent) {
  // The browser would click the button that has the focus again at each repeat.
  if event.repeat and event.key == "Enter" and not event.in_text_field { event.prevent_default() }

  // The page has no field to type in. A list counts as one, and would pick the seed or the glaze
  // that begins with the letter.
  pressed = @listener.press(KeyEvent { ..event, in_text_field: false }, commands) else return
  obey(pressed, event)
}

fn obey(pressed: Action, event: KeyEvent) {
  // One press makes, redoes or takes back a choice, or flips the hold, once at most, however long
  // it lasts.
  claim World.choose.calls.size
      + World.take_back_from.calls.size
      + World.redo.calls.size
      + World.toggle_hold.calls.size
    <= if event.repeat { 0 } else { 1 }

  if event.repeat and pressed is :pick_aimed | :pick_at_random | :hold | :take_back | :redo {
    return
  }

  match pressed {
    :aim_next => session.aim_along(1)
    :aim_previous => session.aim_along(-1)
    :pick_aimed => session.pick_aimed()
    :pick_at_random => session.pick_at_random()
    :hold => session.toggle_hold()
    :take_back => session.take_back()
    :redo => session.redo()
    :trace_hole => session.trace_first_hole()
    :end_trace => session.end_trace()
    :see_all => session.see_all()
    :help => show_help()
  }
}

pub view Help() {
  if not @shows_help { return }
  <dialog.Dialog aria-label="How it works" on.close={@shows_help = false}>
    <h2 tabindex="-1" autofocus>"How it works"</h2>
    <p>
      "These two diamonds can cover a floor forever without repeating, as long as their arcs join up. "
      "They then meet around a corner in only eight ways. Wherever that leaves just one tile for an "
      "edge, it flies in by itself. The rest is up to you: blue glows are thick tiles, and pink ones "
      "thin."
    </p>
    <p>
      "A tile can fit and still be wrong, and it may take thousands more to show it. The hole that's "
      "left is filled with gold. Click a hole, or any tile, to trace it to the choices behind it. "
      "Drag to move the floor, and scroll or pinch to zoom."
    </p>
    <p>
      "Or press Tab until a crosshair appears. The arrows then move the floor, + and − zoom, and "
      "Enter traces what's under the crosshair."
    </p>
    <p>
      "The first hole is easy to miss. Turn on Stop at first hole, and growth is held as soon as it "
      "appears, and the hole is traced. Press Hold growth to let go. Later holes don't stop the floor, "
      "unless you've taken back enough to leave none. This browser remembers the switch."
    </p>
    <p>
      "Redo brings back a choice that you took back, until you make a new one. This browser keeps "
      "your floor, hold and glaze for your next visit. Start over, another seed or a link sets the "
      "floor aside, and Earlier floors lists the last ten. Copy link copies an address that opens "
      "this floor in any browser."
    </p>
    <shortcuts.Sheet commands={commands}/>
    <footer><button on.click={@shows_help = false}>"Close"</button></footer>
  </dialog.Dialog>
}
