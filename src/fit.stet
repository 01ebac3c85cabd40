// Fits a sett to a scarf.
import ./scale { Scale, full_size, is_in_proportion, is_reduction, reduce }
import ./sett { Sett, Threads }
import ./winding { Winding, span, wind }

pub data Scarf {
  threads: Threads,
  repeats: Threads = 1,   // the fewest whole repeats to have across it
  thinnest: Threads = 2,  // no stripe is reduced below this
}

// One way to weave a sett. Both setts are listed from the center outward.
pub type Plan {
  pub readonly scarf: Scarf,
  pub readonly original: Sett,
  pub readonly scale: Scale,
  pub readonly reduced: Sett,
  pub readonly warp: Winding,
}
  claim is_reduction(@original, @reduced)
  claim is_in_proportion(@original, @reduced, @scale, @scarf.thinnest)
  claim @warp.threads() == @scarf.threads
  claim @warp.follows(@reduced) and @warp.is_centered() and @warp.shows_all_of(@reduced)
  claim @scarf.repeats * @reduced.repeat() <= @scarf.threads

pub data TooNarrow { threads_needed: Int }

TooNarrow is Shown {
  fn text(self) -> LogLine {
    "keeping every stripe takes at least {@threads_needed} threads"
  }
}

pub fn fit(sett: Sett, scarf: Scarf) -> Plan {
  claim if succeeds { result.scarf == scarf and result.original == sett }

  scale = largest_scale(sett, scarf)
    else fail TooNarrow { threads_needed: threads_needed(reduce(sett, 0, scarf.thinnest), scarf) }
  plan_at(sett, scale, scarf) else panic("the largest scale that fits does fit")
}

fn threads_needed(reduced: Sett, scarf: Scarf) -> Int {
  max(span(reduced), scarf.repeats * reduced.repeat())
}

// Returns none if the sett is too large at this scale.
fn plan_at(original: Sett, scale: Scale, scarf: Scarf) -> Plan? {
  reduced = reduce(original, scale, scarf.thinnest)
  if threads_needed(reduced, scarf) > scarf.threads { return none }
  Plan { scarf, original, scale, reduced, warp: wind(reduced, scarf.threads) }
}

// A smaller scale never needs more threads, so this can search by halves.
fn largest_scale(sett: Sett, scarf: Scarf) -> Scale? {
  if not fits(sett, 0, scarf) { return none }

  var fitting: Scale = 0, too_large = full_size + 1
  while too_large - fitting > 1 {
    middle = (fitting + too_large) / 2
    if fits(sett, middle, scarf) { fitting = middle } else { too_large = middle }
  }

  fitting
}

fn fits(sett: Sett, scale: Scale, scarf: Scarf) -> Bool {
  threads_needed(reduce(sett, scale, scarf.thinnest), scarf) <= scarf.threads
}
