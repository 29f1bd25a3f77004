// What the page says about the world, in words.
import ../rules/tile { Shape }
import ./world { World }

pub data Report { headline: Text, advice: Text }

pub fn report_of(world: World) -> Report {
  if world.rewinds_to is not none {
    return Report { headline: "Taking back…", advice: "These tiles return to the stock." }
  }

  offer = world.offer else return Report {
    headline: "Growing…",
    advice: "Each of these tiles is the only one that fits on its edge.",
  }

  stock = world.growth.floor.stock
  if offer.tiles.is_empty() {
    is_spent = Shape.all.any(shape => stock.left(shape) == 0)
    return Report {
      headline: if is_spent { "The stock has run out." } else { "Nothing more fits." },
      advice: "Look around, take back a choice, or start from another seed.",
    }
  }

  Report { headline: outcome_of(world), advice: "Now it's up to you. Pick any glowing tile." }
}

fn outcome_of(world: World) -> Text {
  origins = world.growth.origins
  last_picked = origins.find_last_where(origin => origin is not :forced(_)) else -1
  forced = origins.size - 1 - last_picked
  cause = if world.growth.decisions.is_empty() { "The seed" } else { "Your choice" }
  if forced == 0 { return "{cause} forced nothing." }
  "{cause} forced {forced.with_commas()} {if forced == 1 { "tile" } else { "tiles" }}."
}
