// What the page says about the world, in words.
import ../rules/tile { Shape }
import ./world { World }

pub data Report { headline: Text, advice: Text }

pub fn report_of(world: World) -> Report {
  if world.rewinds_to is not none {
    return Report { headline: "Taking back…", advice: "These tiles return to the stock." }
  }

  offer = world.offer else return Report {
    headline: "Growing…",
    advice: "Each of these tiles is the only one that fits on its edge.",
  }

  stock = world.growth.floor.stock
  if offer.tiles.is_empty() {
    is_spent = Shape.all.any(shape => stock.left(shape) == 0)
    return Report {
      headline: if is_spent { "The stock has run out." } else { "Nothing more fits." },
      advice: "Look around, take back a choice, or start from another seed.",
    }
  }

  if world.is_held {
    return Report {
      headline: "Growth is held.",
      advice: "Lay as many glowing tiles as you like, then let go to see whether they agree.",
    }
  }

  Report { headline: outcome_of(world), advice: advice_at_pause(world) }
}

fn advice_at_pause(world: World) -> Text {
  if world.growth.decisions.size < 2 { return "Now it's up to you. Pick any glowing tile." }
  "Pick another. Or tempt fate: hold growth, and lay a few tiles far apart."
}

fn outcome_of(world: World) -> Text {
  origins = world.growth.origins
  last_picked = origins.find_last_where(origin => origin is not :forced(_)) else -1
  forced = origins.size - 1 - last_picked
  cause = match origins[..last_picked + 1] {
    [.., :chosen(_), :chosen(_)] => "Your choices"
    [.., :chosen(_)] => "Your choice"
    else => "The seed"
  }

  if forced == 0 { return "{cause} forced nothing." }
  "{cause} forced {forced.with_commas()} {if forced == 1 { "tile" } else { "tiles" }}."
}
