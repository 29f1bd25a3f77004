// The shelf and the switch in this browser's storage, which all of its tabs share.
import json { Json }
import storage
import ./keep/keepsake { Keepsake }
import ./keep/shelf { Shelf, Stored }
import ./play/past { Past, no_past }

// A code doesn't say whether its floor has met a hole yet, so that's kept beside it for a reload.
data Bookmark { code: Text = "", past: Past = :unknown }

Bookmark is Json

live slot = storage.slot("floors", Stored {}, shows_notice: false)
pub live shelf = Shelf(@slot.value)
pub live is_damaged = @slot.is_unreadable or @slot.value.is_damaged()
pub live has_failed = @slot.has_failed
pub live stops_at_first_hole = @slot.value.stops_at_first_hole

// Two tabs may have grown one floor to different counts, so each has a bookmark of its own. The
// shared one is for a tab that didn't have the latest floor.
live own_bookmark = storage.slot("own bookmark", Bookmark {}, area: :session, shows_notice: false)
live shared_bookmark = storage.slot("bookmark", Bookmark {}, shows_notice: false)

pub fn past_of_the_latest() -> Past {
  for bookmark in [@own_bookmark.value, @shared_bookmark.value] {
    if bookmark.code == @slot.value.latest { return bookmark.past }
  }

  if @slot.value.awaiting_a_hole == @slot.value.latest { no_past } else { :unknown }
}

pub fn set_stops_at_first_hole(is_on: Bool) {
  @slot.change(stored => stored.stops_at_first_hole = is_on)
}

pub fn set_past(floor: Keepsake, past: Past) {
  bookmark = Bookmark { code: floor.code(), past }
  @own_bookmark.set(bookmark)
  if bookmark.code == @slot.value.latest { @shared_bookmark.set(bookmark) }
}

pub fn keep(floor: Keepsake) { change((edit shelf) => shelf.keep(floor)) }

pub fn move_on(from: Keepsake, to: Keepsake) { change((edit shelf) => shelf.move_on(from, to)) }

pub fn go_back(from: Keepsake, to: Keepsake) { change((edit shelf) => shelf.go_back(from, to)) }

fn change(make_change: pure fn(edit Shelf)) {
  @slot.change(stored => {
    var newest = Shelf(stored)
    make_change(edit newest)
    floors = newest.stored()
    stored = Stored { ..stored, latest: floors.latest, earlier: floors.earlier }
  })
}
