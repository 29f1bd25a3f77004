// All that it takes to grow a floor again.
import ./seeds { Seed }
import ./tile { Tile }

// A tile that was picked when the floor had `count` tiles.
pub data Choice { count: Int, tile: Tile }

pub spec fn are_in_order(choices: [Choice]) -> Bool {
  every later, choice in choices {
    every earlier in 0..later { choices[earlier].count < choice.count }
  }
}

// A floor that's held has `held_at` tiles. Only growing it tells whether its choices can be made.
pub type Recipe {
  pub readonly seed: Seed,
  pub readonly choices: List<Choice>,
  pub readonly held_at: Int?,
}
  claim can_follow_one_another(@choices, @held_at)

pub spec fn can_follow_one_another(choices: [Choice], held_at: Int?) -> Bool {
  are_in_order(choices)
    and if held_at is some(count) {
      every choice in choices { choice.count < count }
    }
}

pub fn Recipe.new(seed: Seed, take choices: List<Choice>, held_at: Int?) -> Recipe {
  proved require can_follow_one_another(choices, held_at)

  Recipe { seed, choices, held_at }
}

pub fn Recipe.checked(seed: Seed, take choices: List<Choice>, held_at: Int?) -> Recipe? {
  claim (result is not none) == can_follow_one_another(choices, held_at)

  for k in 1..choices.size {
    if choices[k - 1].count >= choices[k].count { return none }
  }

  if held_at is some(count) and choices.any(choice => choice.count >= count) { return none }
  Recipe(seed, choices, held_at)
}
