import ../play/helpers { code_of }
import ../rules/recipe { Recipe }

test "storing a shelf leaves the switch, and what an older page left, as they were" {
  code = code_of(Recipe(:sun, [], none))
  var stored = Stored { stops_at_first_hole: true, awaiting_a_hole: "older" }
  stored.set_shelf(Stored { latest: code }.shelf())
  expect stored == Stored { latest: code, stops_at_first_hole: true, awaiting_a_hole: "older" }
}

test "a floor's past comes from this tab, or else another, or else an older page" {
  stored = Stored { latest: "floor", awaiting_a_hole: "floor" }
  own = Bookmark { code: "floor", past: :reached(55) }
  shared = Bookmark { code: "floor", past: :reached(70) }
  stale = Bookmark { code: "another floor", past: :reached(90) }
  expect stored.past_of_the_latest(own, shared) == :reached(55)
  expect stored.past_of_the_latest(stale, shared) == :reached(70)
  expect stored.past_of_the_latest(stale, Bookmark {}) == no_past
  expect Stored { latest: "floor" }.past_of_the_latest(stale, Bookmark {}) == :unknown
}
