// All that it takes to grow a floor again.
import ./tile { Tile }

// A tile that was picked when the floor had `count` tiles.
pub data Choice { count: Int, tile: Tile }

pub spec fn are_in_order(choices: [Choice]) -> Bool {
  every later, choice in choices {
    every earlier in 0..later { choices[earlier].count < choice.count }
  }
}
