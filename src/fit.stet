// Fits a sett to a scarf, by trying each pivot in the center at a range of scales.
import ./looks
import ./plan { Plan, Scarf, fits, plan_at, room_for, smaller_takes_less_room, threads_needed }
import ./proportions { Shift, shift }
import ./scale { Scale, full_size, reduce }
import ./sett { Sett }
import ./yardage { Supply }

// The search goes down from the largest scale that fits to two thirds of it, in this many steps.
// Even with one repeat across the scarf, that moves each edge halfway from pivot to pivot.
const steps = 200

type Step = Int where 0 <= it <= steps

pub type Center = first | last | either

pub data TooNarrow { threads_needed: Int }

TooNarrow is Shown {
  fn text(self) -> LogLine {
    "keeping every stripe takes at least {@threads_needed} threads"
  }
}

// The plan is for this scarf and this sett, centered on a pivot that the weaver allows.
pub spec fn answers(plan: Plan, sett: Sett, scarf: Scarf, center: Center) -> Bool {
  on_first = center != :last and plan.original.stripes == sett.stripes
  on_last = center != :first and plan.original.stripes == sett.stripes.reversed()
  plan.scarf == scarf and (on_first or on_last)
}

// The plan's scale is at least two thirds of any that would fit with the same pivot in the center.
pub spec fn is_near_largest(plan: Plan) -> Bool {
  every scale: Scale {
    if fits(plan.original, scale, plan.scarf) { 3 * plan.scale >= 2 * scale }
  }
}

// Returns the plan that looks best, of those that are nearly as true as the truest.
pub fn fit(sett: Sett, scarf: Scarf, center: Center = :either) -> Plan {
  claim if succeeds {
    answers(result, sett, scarf, center) and is_near_largest(result)
  }

  // A scarf is refused just if the thinnest stripes don't fit, and then with the width they take.
  claim succeeds
    == ((center != :last and fits(sett, 0, scarf))
      or (center != :first and fits(sett.flipped(), 0, scarf)))
  claim if fails TooNarrow(reason) { reason.threads_needed == narrowest(sett, scarf, center) }

  search(sett, scarf, center, none)
    else fail TooNarrow { threads_needed: narrowest(sett, scarf, center) }
}

// Makes the same choice among just the plans that the stock covers, if it finds any.
pub fn fit_to_stock(sett: Sett, scarf: Scarf, center: Center, supply: Supply) -> Plan? {
  claim if result is some(plan) { answers(plan, sett, scarf, center) and is_near_largest(plan) }
  claim if result is some(plan) { supply.is_enough_for(plan) }

  search(sett, scarf, center, supply)
}

// The layouts are gone through twice, since keeping 400 plans of a large scarf would take a
// gigabyte.
fn search(sett: Sett, scarf: Scarf, center: Center, supply: Supply?) -> Plan? {
  var truest: Plan? = none
  if center != :last { find_truer(edit truest, sett, scarf, supply) }
  if center != :first { find_truer(edit truest, sett.flipped(), scarf, supply) }

  var best = try truest
  least = shift(best.original, best.reduced)
  if center != :last { improve(edit best, sett, scarf, supply, least) }
  if center != :first { improve(edit best, sett.flipped(), scarf, supply, least) }
  best
}

// Replaces `truest` with any truer plan that's centered on the sett's first stripe.
fn find_truer(edit truest: Plan?, sett: Sett, scarf: Scarf, supply: Supply?) {
  claim truest == old truest
    or (truest is some(plan) and plan.original == sett and plan.scarf == scarf)
  claim truest == old truest or (truest is some(plan) and is_near_largest(plan))
  claim if supply is none {
    (truest is none) == (old truest is none and not fits(sett, 0, scarf))
  }

  claim if supply is some(known) {
    truest == old truest or (truest is some(plan) and known.is_enough_for(plan))
  }

  largest = largest_scale(sett, scarf) else return
  var least = truest.map(plan => shift(plan.original, plan.reduced))
  for step in 0..=steps {
    scale = scale_at(largest, step)
    moved = shift(sett, reduce(sett, scale, scarf.thinnest))
    if least is some(rival) and not moved.is_truer_than(rival) { continue }
    plan = fitting_plan(sett, scale, scarf)
    if supply is some(known) and not known.covers(plan) { continue }
    truest = plan
    least = moved
  }
}

// Replaces `best` with any better plan that's centered on the sett's first stripe, and whose
// proportions are close to the truest.
fn improve(edit best: Plan, sett: Sett, scarf: Scarf, supply: Supply?, truest: Shift) {
  claim best == old best or (best.original == sett and best.scarf == scarf)
  claim best == old best or is_near_largest(best)
  claim if supply is some(known) { best == old best or known.is_enough_for(best) }

  largest = largest_scale(sett, scarf) else return
  for step in 0..=steps {
    plan = fitting_plan(sett, scale_at(largest, step), scarf)
    if not looks.is_better(plan, best) { continue }
    if not shift(sett, plan.reduced).is_close_to(truest) { continue }
    if supply is some(known) and not known.covers(plan) { continue }
    best = plan
  }
}

fn scale_at(largest: Scale, step: Step) -> Scale { largest - largest * step / (3 * steps) }

fn fitting_plan(sett: Sett, scale: Scale, scarf: Scarf) -> Plan {
  proved require fits(sett, scale, scarf)  // So the panic below can't happen.

  plan_at(sett, scale, scarf) else panic("a smaller scale never needs more threads")
}

fn narrowest(sett: Sett, scarf: Scarf, center: Center) -> Int {
  claim center == :last or result <= room_for(sett, 0, scarf)
  claim center == :first or result <= room_for(sett.flipped(), 0, scarf)
  claim (center != :last and result == room_for(sett, 0, scarf))
    or (center != :first and result == room_for(sett.flipped(), 0, scarf))

  on_first = threads_at(sett, 0, scarf)
  on_last = threads_at(sett.flipped(), 0, scarf)
  match center {
    :first => on_first
    :last => on_last
    :either => min(on_first, on_last)
  }
}

// Returns none if the sett doesn't fit even with every stripe at its thinnest.
fn largest_scale(sett: Sett, scarf: Scarf) -> Scale? {
  claim (result is not none) == fits(sett, 0, scarf)
  claim if result is some(largest) {
    every scale: Scale { fits(sett, scale, scarf) == (scale <= largest) }
  }

  if threads_at(sett, 0, scarf) > scarf.threads { return none }

  var fitting: Scale = 0, too_large = full_size + 1
  while too_large - fitting > 1 {
    invariant fits(sett, fitting, scarf) and fitting < too_large <= full_size + 1
    invariant too_large > full_size or not fits(sett, too_large, scarf)

    middle = (fitting + too_large) / 2
    if threads_at(sett, middle, scarf) <= scarf.threads {
      fitting = middle
    } else {
      too_large = middle
    }
  }

  prove every scale: Scale { fits(sett, scale, scarf) == (scale <= fitting) } by {
    if scale <= fitting {
      smaller_takes_less_room(sett, scale, fitting, scarf)
    } else {
      smaller_takes_less_room(sett, too_large, scale, scarf)
    }
  }

  fitting
}

fn threads_at(sett: Sett, scale: Scale, scarf: Scarf) -> Int {
  claim result == room_for(sett, scale, scarf)

  threads_needed(reduce(sett, scale, scarf.thinnest), scarf)
}
