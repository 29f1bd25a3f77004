import random
import ./growing { after_choosing, flawed_pauses, grow, paused_with_holes, wrong_turn }
import ./seeds { Seed }

fn fatal_choice_of(growth: Growth, steps_at_a_time: Int) -> FatalChoice? {
  var search = Search(growth)
  while search.fatal_choice() is none { search.advance(steps_at_a_time) }
  search.fatal_choice()
}

test "the wrong turn is found at any pace, and whatever was chosen after it" {
  var growth = after_choosing(wrong_turn)
  for _ in 0..each(0, 3) { expect growth.choose(growth.choices()[0]) }
  expect fatal_choice_of(growth, each(1, 100, 1_000_000)) == some(:choice(4))
}

test "a flawed seed is blamed, with choices or without" {
  var growth = Growth(Seed.flaw.tiles())
  for _ in 0..each(0, 1, 3) { expect growth.choose(growth.choices()[0]) }
  grow(edit growth)
  expect fatal_choice_of(growth, 100) == some(:seed)
}

test "on a floor that pauses with holes, the fatal choice is the first choice that grows into one" {
  game = each(flawed_pauses)
  growth = paused_with_holes(game)
  var by_hand = Growth(Seed.lone.tiles())
  for id in growth.decisions {
    expect by_hand.choose(growth.tiles()[id])
    var left_alone = copy by_hand
    grow(edit left_alone)
    if left_alone.holes.count() > 0 { break }
  }

  expect fatal_choice_of(growth, 100) == some(:choice(by_hand.decisions.size))
}

// Near the end of the stock, four tiles are laid by hand. With each luck is what comes of leaving
// the floor after each one. A later choice can use up the stock before an earlier one's hole comes.
test "growth that runs out without a hole counts as having none, and hides no earlier fatal choice" {
  set_time_limit(5m)
  (luck, has_hole) = each((7, [false, false, false, true]), (11, [false, true, false, true]))
  var growth = Growth(Seed.ribbon.tiles()), rng = random.new(luck)
  for _ in 0..5 {
    grow(edit growth, most: 30_000)
    expect growth.choose(growth.choices()[0])
  }

  grow(edit growth, most: 30_000)
  for k in 0..4 {
    expect growth.choose(rng.choice(growth.choices()) else panic("nothing is offered"))
    var left_alone = copy growth
    grow(edit left_alone, most: 30_000)
    expect left_alone.floor.stock.is_spent() and (left_alone.holes.count() > 0) == has_hole[k]
  }

  grow(edit growth, most: 30_000)
  expect fatal_choice_of(growth, 333) == has_hole.find(true).map(k => FatalChoice.choice(6 + k))
}
