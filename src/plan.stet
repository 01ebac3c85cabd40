// A plan is one way to weave a sett at a given width. Only this module can make one, and every
// plan keeps the rules, so the search in fit.stet is free to prefer any of them.
import ./scale { Scale, is_in_proportion, is_reduction, reduce, share }
import ./sett { Sett, Threads }
import ./unit { Unit }
import ./winding { Winding, span, wind }

pub data Scarf {
  threads: Threads,
  picks: Threads? = none,  // weft threads, if the length is known
  repeats: Threads = 1,    // the fewest whole repeats to have across it
  thinnest: Threads = 2,   // no stripe is reduced below this
  unit: Unit = :single,    // what the stripes are counted in
} where unit == :single or (threads % 2 == 0 and (picks else threads) % 2 == 0)

// Both setts are listed from the center outward. If the length isn't known, the weft makes a
// square.
pub type Plan {
  pub readonly scarf: Scarf,
  pub readonly original: Sett,
  pub readonly scale: Scale,
  pub readonly reduced: Sett,
  pub readonly warp: Winding,
  pub readonly weft: Winding,
}
  claim is_reduction(@original, @reduced, @scarf.unit)
  claim is_in_proportion(@original, @reduced, @scale, @scarf.thinnest, @scarf.unit)
  claim @warp.threads() == @scarf.threads
  claim @warp.follows(@reduced) and @warp.is_centered() and @warp.shows_all_of(@reduced)
  claim @weft.threads() == (@scarf.picks else @scarf.threads)
  claim @weft.follows(@reduced) and @weft.is_centered() and @weft.has_ends_of(@reduced)
  claim if @weft.threads() >= span(@reduced) { @weft.shows_all_of(@reduced) }
  claim if @weft.threads() >= @warp.threads() { @weft.shows_all_of(@reduced) }
  claim @warp.turns_at_pivots(@reduced) and @weft.turns_at_pivots(@reduced)
  claim @scarf.repeats * @reduced.repeat() <= @scarf.threads
  claim if @scarf.unit == :pair {
    @reduced.is_in_pairs() and @warp.is_in_pairs() and @weft.is_in_pairs()
  }

pub fn Plan.picks(self) -> Threads { @scarf.picks else @scarf.threads }

// Returns the same sett and warp, with a weft of another length that holds every stripe.
pub fn Plan.with_picks(self, picks: Threads) -> Plan {
  require picks >= span(@reduced), not @scarf.unit.splits(picks)

  Plan { ..self, scarf: Scarf { ..@scarf, picks }, weft: wind(@reduced, picks) }
}

// The threads that a sett takes at this scale, with its first pivot in the center: enough for
// every other stripe to be on both sides of that, and enough for the repeats.
pub spec fn room_for(sett: Sett, scale: Int, scarf: Scarf) -> Int {
  center = share(sett.stripes[0], scale, scarf.thinnest, scarf.unit)
  outer = share(sett.stripes[sett.stripes.size - 1], scale, scarf.thinnest, scarf.unit)
  side = sett.stripes.sum(stripe => share(stripe, scale, scarf.thinnest, scarf.unit)) - center
  max(center + 2 * side, scarf.repeats * (center + 2 * side - outer))
}

pub spec fn fits(sett: Sett, scale: Int, scarf: Scarf) -> Bool {
  room_for(sett, scale, scarf) <= scarf.threads
}

pub proof fn smaller_takes_less_room(sett: Sett, smaller: Scale, larger: Scale, scarf: Scarf) {
  require smaller <= larger
  claim room_for(sett, smaller, scarf) <= room_for(sett, larger, scarf)

  // No stripe's share is smaller at a larger scale.
  prove every stripe in sett.stripes {
    share(stripe, smaller, scarf.thinnest, scarf.unit)
      <= share(stripe, larger, scarf.thinnest, scarf.unit)
  }
}

pub fn threads_needed(reduced: Sett, scarf: Scarf) -> Int {
  max(span(reduced), scarf.repeats * reduced.repeat())
}

// Returns none if the sett is too large at this scale.
pub fn plan_at(original: Sett, scale: Scale, scarf: Scarf) -> Plan? {
  claim (result is not none) == fits(original, scale, scarf)
  claim if result is some(plan) {
    plan.original == original and plan.scale == scale and plan.scarf == scarf
  }

  claim if result is some(plan) {
    plan.reduced == reduce(original, scale, scarf.thinnest, scarf.unit)
  }

  reduced = reduce(original, scale, scarf.thinnest, scarf.unit)
  if threads_needed(reduced, scarf) > scarf.threads { return none }
  warp = wind(reduced, scarf.threads)
  weft = wind(reduced, scarf.picks else scarf.threads)
  Plan { scarf, original, scale, reduced, warp, weft }
}
