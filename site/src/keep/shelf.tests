import ../rules/lattice { origin }
import ../rules/recipe { Choice, Recipe }
import ../rules/tile { Tile }
import ./stored { Stored }

// Each number is a different floor, and only floor 0 has no choice.
fn floor(number: Int) -> Keepsake {
  choice = Choice { count: number, tile: Tile(:thin, origin, 0) }
  Keepsake { recipe: Recipe(:sun, if number == 0 { [] } else { [choice] }, none), glaze: :bars }
}

fn listed(shelf: Shelf) -> List<Int> { shelf.earlier.map(kept => kept.recipe.choices[0].count) }

fn stored_as(shelf: Shelf) -> Stored {
  var stored = Stored {}
  stored.set_shelf(shelf)
  stored
}

// Plays each of these floors, and starts over from it.
fn after_leaving(numbers: [Int]) -> Shelf {
  var shelf = Stored {}.shelf()
  for number in numbers {
    shelf.keep(floor(number))
    shelf.move_on(floor(number), floor(0))
    shelf = stored_as(shelf).shelf()
  }

  shelf
}

test "the last ten floors that have a choice are listed, newest first and none twice" {
  expect listed(after_leaving([1, 0, 2, 3, 2, 0])) == [2, 3, 1]
  expect listed(after_leaving([1, 2, 3, 4, 5, 6, 7, 8, 9, 10, 5]))
    == [5, 10, 9, 8, 7, 6, 4, 3, 2, 1]
  expect listed(after_leaving([1, 2, 3, 4, 5, 6, 7, 8, 9, 10, 11]))
    == [11, 10, 9, 8, 7, 6, 5, 4, 3, 2]
}

test "a floor that's set aside again with another hold and glaze is listed once, with those" {
  var shelf = after_leaving([1, 2])
  again = Keepsake { recipe: Recipe(:sun, floor(1).recipe.choices, 9), glaze: :porcelain }
  shelf.move_on(again, floor(0))
  expect shelf.earlier == [again, floor(2)]
}

test "going back to a floor on a full list pushes none out" {
  var shelf = after_leaving([1, 2, 3, 4, 5, 6, 7, 8, 9, 10])
  shelf.keep(floor(11))
  shelf.go_back(floor(11), floor(5))
  expect shelf.latest == floor(5) and listed(shelf) == [11, 10, 9, 8, 7, 6, 4, 3, 2, 1]
}

test "starting over in one tab doesn't lose the floor that another saved" {
  var shelf = Stored {}.shelf()
  shelf.keep(floor(2))
  shelf.move_on(floor(1), floor(0))
  expect shelf.latest == floor(0) and listed(shelf) == [2, 1]
}

test "opening the floor that's already open sets nothing aside" {
  var shelf = Stored { latest: floor(1).code() }.shelf()
  shelf.move_on(floor(1), floor(1))
  expect shelf.latest == floor(1) and shelf.earlier.is_empty()
}

test "damage to one stored floor is noticed, and spoils no other" {
  var stored = stored_as(after_leaving([1, 2, 3]))
  expect not stored.is_damaged()
  stored.earlier[1] = "torn"
  expect stored.is_damaged() and listed(stored.shelf()) == [3, 1]
  expect Stored { latest: "torn" }.is_damaged() and Stored { latest: "torn" }.shelf().latest is none
}
