// All that a browser stores, and how it's read. What older pages stored has to go on opening.
import json { Json }
import ../play/past { Past, no_past }
import ./keepsake { Keepsake }
import ./shelf { Shelf }

// The shelf and the switch, which all of a browser's tabs share. Each floor is a code, so damage to
// one doesn't spoil the others.
pub data Stored {
  latest: Text? = none,
  earlier: List<Text> = [],
  stops_at_first_hole: Bool = false,
  // Only older pages wrote this. It's the code of a floor that the switch had yet to stop.
  awaiting_a_hole: Text? = none,
}

Stored is Json

// A code doesn't say whether its floor has met a hole yet, so that's kept beside it for a reload.
pub data Bookmark { code: Text = "", past: Past = :unknown }

Bookmark is Json

pub fn Stored.is_damaged(self) -> Bool {
  (@latest is some(code) and Keepsake.from_code(code) is none)
    or @earlier.any(code => Keepsake.from_code(code) is none)
}

// A floor that can't be read is left out.
pub fn Stored.shelf(self) -> Shelf {
  latest = if @latest is some(code) { Keepsake.from_code(code) } else { none }
  Shelf(latest, @earlier.filter_map(code => Keepsake.from_code(code)))
}

pub fn Stored.set_shelf(edit self, shelf: Shelf) {
  @latest = shelf.latest.map(floor => floor.code())
  @earlier = shelf.earlier.map(floor => floor.code())
}

// Two tabs may have grown one floor to different counts, so a tab's `own` bookmark comes first. The
// `shared` one is for a tab that didn't have the latest floor.
pub fn Stored.past_of_the_latest(self, own: Bookmark, shared: Bookmark) -> Past {
  if own.code == @latest { return own.past }
  if shared.code == @latest { return shared.past }
  @past_from_an_older_page()
}

// Older pages had no bookmarks. They said only that a floor had yet to meet a hole, and only if the
// switch was on.
fn Stored.past_from_an_older_page(self) -> Past {
  if @awaiting_a_hole == @latest { no_past } else { :unknown }
}
