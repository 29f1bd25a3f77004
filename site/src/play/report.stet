// What the page says about the world, in words.
import ../rules/growth { Growth }
import ../rules/search { FatalChoice, is_fatal_choice }
import ./trace { Trace }
import ./world { Purpose, World }

// The trace of a hole also has a `verdict` on where the floor went wrong, which may name a choice.
pub data Report { headline: Text, advice: Text, verdict: Text? = none, fatal_choice: Int? = none }

pub fn report_of(world: World) -> Report {
  claim if result.fatal_choice is some(number) {
    number >= 1 and is_fatal_choice(world.growth, number)
  }

  if world.trace is some(trace) {
    findings = findings_of(trace, world.growth)
    if trace.ancestry.subject is :tile(_) { return findings }

    // The verdict waits for the trace, so that the findings come all at once.
    fatal = if trace.ancestry.is_complete() { world.search?.fatal_choice() } else { none }
    return Report {
      ..findings,
      verdict: verdict_on(fatal),
      fatal_choice: if fatal is some(:choice(number)) { number } else { none },
    }
  }

  if world.errand is some(errand) { return report_on(errand.purpose) }

  progress = progress_of(world)
  if world.growth.holes.edges.is_empty() or world.is_held { return progress }
  Report {
    ..progress,
    advice: "Gold fills the holes where no tile fits. Click one to trace its causes.",
  }
}

fn report_on(purpose: Purpose) -> Report {
  match purpose {
    :taking_back => Report { headline: "Taking back…", advice: "These tiles return to the stock." }
    :redoing => Report { headline: "Redoing…", advice: "The floor goes back to that choice." }
    :opening => Report {
      headline: "Opening the floor…",
      advice: "Its choices are being laid again.",
    }
  }
}

fn progress_of(world: World) -> Report {
  offer = world.offer else return Report {
    headline: "Growing…",
    advice: "A tile flies in wherever it's the only one that fits.",
  }

  if offer.tiles.is_empty() {
    stock = world.growth.floor.stock
    return Report {
      headline: ending(stock.thick, stock.thin),
      advice: "Look around, take back a choice, or start from another seed.",
    }
  }

  if world.is_held {
    return Report {
      headline: "Growth is held.",
      advice: "Lay as many glowing tiles as you like, then let go to see whether they agree.",
    }
  }

  Report { headline: outcome_of(world), advice: advice_at_pause(world) }
}

table ending(thick_left: Size, thin_left: Size) -> Str {
  0 | 0 => "The stock has run out."
  0 | _ => "No thick tiles are left."
  _ | 0 => "No thin tiles are left."
  _ | _ => "Nothing more fits."
}

fn advice_at_pause(world: World) -> Text {
  if world.growth.decisions.size < 2 { return "Now it's up to you. Pick any glowing tile." }
  "Pick another. Or tempt fate: hold growth, and lay a few tiles far apart."
}

// What came of the latest choices that were laid in a row, or else of the seed.
fn outcome_of(world: World) -> Text {
  origins = world.growth.origins
  end = (origins.find_last_where(origin => origin is not :forced(_)) else -1) + 1
  start = (origins[..end].find_last_where(origin => origin is not :chosen(_)) else -1) + 1
  forced = origins.size - end
  tiles = "{forced.with_commas()} {if forced == 1 { "tile" } else { "tiles" }}"
  outcome = if forced == 0 { "forced nothing." } else { "forced {tiles}." }
  if start == end { return "The seed {outcome}" }

  // Unless growth had paused, some of those tiles may have been coming anyway.
  choices = if end - start == 1 { "choice" } else { "choices" }
  if forced == 0 or world.arrivals[start].ends_a_pause { return "Your {choices} {outcome}" }
  "{tiles} came after your {choices}."
}

fn findings_of(trace: Trace, growth: Growth) -> Report {
  ancestry = trace.ancestry
  choices = ancestry.choices(growth)
  if ancestry.subject is :tile(id) and growth.origins[id] is not :forced(_) {
    name = if choices is [number] { "choice {number}" } else { "part of the seed" }
    return Report { headline: "This is {name}.", advice: "It was laid by hand." }
  }

  is_hole = ancestry.subject is :hole(_)
  headline = if is_hole { "No tile fits here." } else { "Only this tile fitted." }
  if not ancestry.is_complete() { return Report { headline, advice: "Tracing its causes…" } }

  sources = named(trace.threads.any(thread => thread.origin == :seed), choices)
  Report { headline, advice: "The lit tiles lead back to {sources}." }
}

fn verdict_on(fatal: FatalChoice?) -> Text {
  match fatal {
    none => "Still looking for where the floor went wrong…"
    some(:seed) => "The seed alone leads to a hole."
    some(:choice(number)) => "Choice {number} was the first to make a hole certain."
  }
}

fn named(has_seed: Bool, choices: [Int]) -> Text {
  numbers = match choices {
    [] => return "the seed"
    [only] => "choice {only}"
    [.., last] => "choices {choices[..choices.size - 1].map(n => "{n}").join(", ")} and {last}"
  }

  if has_seed { "the seed and {numbers}" } else { numbers }
}
