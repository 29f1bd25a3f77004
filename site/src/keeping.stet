// The shelf and the switch in this browser's storage, which all of its tabs share.
import storage
import ./keep/keepsake { Keepsake }
import ./keep/shelf { Shelf, Stored }

live slot = storage.slot("floors", Stored {}, shows_notice: false)
pub live shelf = Shelf(@slot.value)
pub live is_damaged = @slot.is_unreadable or @slot.value.is_damaged()
pub live has_failed = @slot.has_failed
pub live stops_at_first_hole = @slot.value.stops_at_first_hole

// A code doesn't say whether its floor has met a hole yet, so that's kept beside it for a reload.
pub live latest_awaits_a_hole = @slot.value.awaiting_a_hole == @slot.value.latest

pub fn set_stopping(is_on: Bool) { @slot.change(stored => stored.stops_at_first_hole = is_on) }

pub fn set_awaiting_a_hole(floor: Keepsake?) {
  code = floor.map(awaiting => awaiting.code())
  if code != @slot.value.awaiting_a_hole {
    @slot.change(stored => stored.awaiting_a_hole = copy code)
  }
}

pub fn keep(floor: Keepsake) { change((edit shelf) => shelf.keep(floor)) }

pub fn move_on(from: Keepsake, to: Keepsake) { change((edit shelf) => shelf.move_on(from, to)) }

pub fn go_back(from: Keepsake, to: Keepsake) { change((edit shelf) => shelf.go_back(from, to)) }

fn change(make_change: pure fn(edit Shelf)) {
  @slot.change(stored => {
    var newest = Shelf(stored)
    make_change(edit newest)
    floors = newest.stored()
    stored = Stored { ..stored, latest: floors.latest, earlier: floors.earlier }
  })
}
