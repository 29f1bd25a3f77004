// Reads and writes this browser's storage. keep/stored.stet says what's in it.
import storage
import ./keep/keepsake { Keepsake }
import ./keep/shelf { Shelf }
import ./keep/stored { Bookmark, Stored }
import ./play/past { Past }

live slot = storage.slot("floors", Stored {}, shows_notice: false)
live own_bookmark = storage.slot("own bookmark", Bookmark {}, area: :session, shows_notice: false)
live shared_bookmark = storage.slot("bookmark", Bookmark {}, shows_notice: false)

pub live shelf = @slot.value.shelf()
pub live is_damaged = @slot.is_unreadable or @slot.value.is_damaged()
pub live has_failed = @slot.has_failed
pub live stops_at_first_hole = @slot.value.stops_at_first_hole

pub fn past_of_the_latest() -> Past {
  @slot.value.past_of_the_latest(@own_bookmark.value, @shared_bookmark.value)
}

pub fn set_stops_at_first_hole(is_on: Bool) {
  @slot.change(stored => stored.stops_at_first_hole = is_on)
}

pub fn set_past(floor: Keepsake, past: Past) {
  bookmark = Bookmark { code: floor.code(), past }
  @own_bookmark.set(bookmark)
  if bookmark.code == @slot.value.latest { @shared_bookmark.set(bookmark) }
}

pub fn keep(floor: Keepsake) { change((edit shelf) => shelf.keep(floor)) }

pub fn move_on(from: Keepsake, to: Keepsake) { change((edit shelf) => shelf.move_on(from, to)) }

pub fn go_back(from: Keepsake, to: Keepsake) { change((edit shelf) => shelf.go_back(from, to)) }

fn change(make_change: pure fn(edit Shelf)) {
  @slot.change(stored => {
    var newest = stored.shelf()
    make_change(edit newest)
    stored.set_shelf(newest)
  })
}
