// Fits a sett to a scarf, by trying each pivot in the center at a range of scales.
import ./distortion { Distortion, carries_over, is_within }
import ./looks
import ./plan { Plan, Scarf, fits, plan_at, room_for, smaller_takes_less_room, threads_needed }
import ./scale { Scale, full_size, reduce }
import ./sett { Sett }
import ./yardage { Supply }

// The search goes down from the largest scale that fits to two thirds of it, in this many steps.
// Even with one repeat across the scarf, that moves each edge halfway from pivot to pivot.
const steps = 200

type Step = Int where 0 <= it <= steps

pub type Center = first | last | either

pub data TooNarrow { threads_needed: Int }

TooNarrow is Shown {
  fn text(self) -> LogLine {
    "keeping every stripe takes at least {@threads_needed} threads"
  }
}

// The plan is for this scarf and this sett, centered on a pivot that the weaver allows.
pub spec fn answers(plan: Plan, sett: Sett, scarf: Scarf, center: Center) -> Bool {
  on_first = center != :last and plan.original.stripes == sett.stripes
  on_last = center != :first and plan.original.stripes == sett.stripes.reversed()
  plan.scarf == scarf and (on_first or on_last)
}

// The plan's scale is at least two thirds of any that would fit with the same pivot in the center.
pub spec fn is_near_largest(plan: Plan) -> Bool {
  every scale: Scale {
    if fits(plan.original, scale, plan.scarf) { 3 * plan.scale >= 2 * scale }
  }
}

// If the stock covers a layout that's tried, it covers the plan too, and the plan is at most five
// points less true. With no stock, every layout counts.
pub spec fn is_true_enough(plan: Plan, sett: Sett, center: Center, supply: Supply?) -> Bool {
  every layout: Plan {
    if answers(layout, sett, plan.scarf, center)
        and is_tried(layout)
        and is_covered(layout, supply) {
      is_covered(plan, supply) and is_within(5, distortion.of(plan), distortion.of(layout))
    }
  }
}

pub spec fn is_covered(plan: Plan, supply: Supply?) -> Bool {
  if supply is some(known) { known.plan_is_covered(plan) }
}

// The layout is one of the 201 for its pivot, from the largest scale down to two thirds of that.
pub spec fn is_tried(layout: Plan) -> Bool {
  any largest: Scale {
    is_largest(largest, layout.original, layout.scarf)
      and any step: Step { is_at_step(layout, largest, step) }
  }
}

spec fn is_largest(largest: Scale, sett: Sett, scarf: Scarf) -> Bool {
  every scale: Scale { fits(sett, scale, scarf) == (scale <= largest) }
}

spec fn is_at_step(layout: Plan, largest: Scale, step: Step) -> Bool {
  layout.scale == largest - largest * step / 600
    and plan_at(layout.original, layout.scale, layout.scarf) == layout
}

// The layout is tried for this sett's first pivot, and the stock covers it, if there is one.
spec fn is_choice(layout: Plan, sett: Sett, scarf: Scarf, supply: Supply?) -> Bool {
  layout.original == sett
    and layout.scarf == scarf
    and is_tried(layout)
    and is_covered(layout, supply)
}

// Returns the plan that looks best, of those that are nearly as true as the truest.
pub fn fit(sett: Sett, scarf: Scarf, center: Center = :either) -> Plan {
  claim if succeeds {
    answers(result, sett, scarf, center) and is_near_largest(result)
  }

  claim if succeeds {
    is_tried(result) and is_true_enough(result, sett, center, none)
  }

  // A scarf is refused just if the thinnest stripes don't fit, and then with the width they take.
  claim succeeds
    == ((center != :last and fits(sett, 0, scarf))
      or (center != :first and fits(sett.flipped(), 0, scarf)))
  claim if fails TooNarrow(reason) { reason.threads_needed == narrowest(sett, scarf, center) }

  // In pairs, that width is one that can be asked for.
  claim if fails TooNarrow(reason) { scarf.unit == :single or reason.threads_needed % 2 == 0 }

  search(sett, scarf, center, none)
    else fail TooNarrow { threads_needed: narrowest(sett, scarf, center) }
}

// Makes the same choice among just the plans that the stock covers, if it finds any.
pub fn fit_to_stock(sett: Sett, scarf: Scarf, center: Center, supply: Supply) -> Plan? {
  claim if result is some(plan) { answers(plan, sett, scarf, center) and is_near_largest(plan) }
  claim if result is some(plan) { is_tried(plan) and supply.plan_is_covered(plan) }

  // It finds one whenever the stock covers a layout that's tried, so the limit causes no shortage.
  claim every layout: Plan {
    if answers(layout, sett, scarf, center)
        and is_tried(layout)
        and supply.plan_is_covered(layout) {
      result is some(plan) and is_within(5, distortion.of(plan), distortion.of(layout))
    }
  }

  search(sett, scarf, center, supply)
}

// The layouts are gone through twice, since keeping 400 plans of a large scarf would take a
// gigabyte.
fn search(sett: Sett, scarf: Scarf, center: Center, supply: Supply?) -> Plan? {
  claim every layout: Plan {
    if (center != :last and is_choice(layout, sett, scarf, supply))
        or (center != :first and is_choice(layout, sett.flipped(), scarf, supply)) {
      result is some(plan) and is_within(5, distortion.of(plan), distortion.of(layout))
    }
  }

  var truest: Plan? = none
  if center != :last { find_truer(edit truest, sett, scarf, supply) }
  if center != :first { find_truer(edit truest, sett.flipped(), scarf, supply) }

  var best = try truest
  least = distortion.exact(best.original, best.reduced)
  if center != :last { improve(edit best, sett, scarf, supply, least) }
  if center != :first { improve(edit best, sett.flipped(), scarf, supply, least) }
  prove every layout: Plan {
    if is_within(0, least.fraction(), distortion.of(layout)) {
      is_within(5, distortion.of(best), distortion.of(layout))
    }
  } by {
    carries_over(5, distortion.of(best), least.fraction(), distortion.of(layout))
  }

  best
}

// Replaces `truest` with any truer plan that's centered on the sett's first stripe.
fn find_truer(edit truest: Plan?, sett: Sett, scarf: Scarf, supply: Supply?) {
  claim truest == old truest
    or (truest is some(plan) and plan.original == sett and plan.scarf == scarf)
  claim truest == old truest or (truest is some(plan) and is_near_largest(plan) and is_tried(plan))
  claim if supply is none {
    (truest is none) == (old truest is none and not fits(sett, 0, scarf))
  }

  claim if supply is some(known) {
    truest == old truest or (truest is some(plan) and known.plan_is_covered(plan))
  }

  claim if old truest is some(rival) {
    truest is some(plan) and is_within(0, distortion.of(plan), distortion.of(rival))
  }

  claim every layout: Plan {
    if is_choice(layout, sett, scarf, supply) {
      truest is some(plan) and is_within(0, distortion.of(plan), distortion.of(layout))
    }
  }

  largest = largest_scale(sett, scarf) else return

  // There's only one largest scale, so the loop comes to every layout that counts as tried.
  prove every other: Scale {
    if is_largest(other, sett, scarf) { other == largest }
  }

  prove every layout: Plan {
    if is_choice(layout, sett, scarf, supply) {
      any step: Step { is_at_step(layout, largest, step) }
    }
  }

  var least = truest.map(plan => distortion.exact(plan.original, plan.reduced))
  spec before = truest
  for step in 0..steps + 1 {
    invariant (least is none) == (truest is none)
    invariant if truest is some(plan) and least is some(known) {
      known.fraction() == distortion.of(plan)
    }

    invariant if before is some(rival) {
      truest is some(plan) and is_within(0, distortion.of(plan), distortion.of(rival))
    }

    invariant every layout: Plan {
      every earlier in 0..step {
        if is_choice(layout, sett, scarf, supply) and is_at_step(layout, largest, earlier) {
          truest is some(plan) and is_within(0, distortion.of(plan), distortion.of(layout))
        }
      }
    }

    scale = scale_at(largest, step)
    found = distortion.exact(sett, reduce(sett, scale, scarf.thinnest, scarf.unit))
    if least is some(rival) and not found.is_truer_than(rival) { continue }
    plan = fitting_plan(sett, scale, scarf)
    if supply is some(known) and not known.covers_plan(plan) { continue }

    // The new plan is truer than the last, and so than all that the last was as true as.
    prove every other: Plan {
      if truest is some(rival) and is_within(0, distortion.of(rival), distortion.of(other)) {
        is_within(0, distortion.of(plan), distortion.of(other))
      }
    } by {
      // Being as true is transitive.
      if truest is some(rival) {
        carries_over(0, distortion.of(plan), distortion.of(rival), distortion.of(other))
      }
    }

    // This names the step for the prover, which saves it a long search.
    prove is_at_step(plan, largest, step) and is_tried(plan)
    truest = plan
    least = found
  }
}

// Replaces `best` with any better plan that's centered on the sett's first stripe, and whose
// proportions are close to the truest.
fn improve(edit best: Plan, sett: Sett, scarf: Scarf, supply: Supply?, truest: Distortion) {
  claim best == old best or (best.original == sett and best.scarf == scarf)
  claim best == old best or (is_near_largest(best) and is_tried(best))
  claim if supply is some(known) { best == old best or known.plan_is_covered(best) }
  claim best == old best or is_within(5, distortion.of(best), truest.fraction())

  largest = largest_scale(sett, scarf) else return
  for step in 0..=steps {
    plan = fitting_plan(sett, scale_at(largest, step), scarf)
    if not looks.is_better(plan, best) { continue }
    if not distortion.exact(sett, plan.reduced).is_close_to(truest) { continue }
    if supply is some(known) and not known.covers_plan(plan) { continue }

    // As above, naming the step saves the prover a long search.
    prove is_at_step(plan, largest, step) and is_tried(plan)
    best = plan
  }
}

fn scale_at(largest: Scale, step: Step) -> Scale { largest - largest * step / (3 * steps) }

fn fitting_plan(sett: Sett, scale: Scale, scarf: Scarf) -> Plan {
  proved require fits(sett, scale, scarf)  // So the panic below can't happen.

  plan_at(sett, scale, scarf) else panic("a smaller scale never needs more threads")
}

fn narrowest(sett: Sett, scarf: Scarf, center: Center) -> Int {
  claim center == :last or result <= room_for(sett, 0, scarf)
  claim center == :first or result <= room_for(sett.flipped(), 0, scarf)
  claim (center != :last and result == room_for(sett, 0, scarf))
    or (center != :first and result == room_for(sett.flipped(), 0, scarf))

  on_first = threads_at(sett, 0, scarf)
  on_last = threads_at(sett.flipped(), 0, scarf)
  match center {
    :first => on_first
    :last => on_last
    :either => min(on_first, on_last)
  }
}

// Returns none if the sett doesn't fit even with every stripe at its thinnest.
fn largest_scale(sett: Sett, scarf: Scarf) -> Scale? {
  claim (result is not none) == fits(sett, 0, scarf)
  claim if result is some(largest) {
    every scale: Scale { fits(sett, scale, scarf) == (scale <= largest) }
  }

  if threads_at(sett, 0, scarf) > scarf.threads { return none }

  var fitting: Scale = 0, too_large = full_size + 1
  while too_large - fitting > 1 {
    invariant fits(sett, fitting, scarf) and fitting < too_large <= full_size + 1
    invariant too_large > full_size or not fits(sett, too_large, scarf)

    middle = (fitting + too_large) / 2
    if threads_at(sett, middle, scarf) <= scarf.threads {
      fitting = middle
    } else {
      too_large = middle
    }
  }

  prove every scale: Scale { fits(sett, scale, scarf) == (scale <= fitting) } by {
    if scale <= fitting {
      smaller_takes_less_room(sett, scale, fitting, scarf)
    } else {
      smaller_takes_less_room(sett, too_large, scale, scarf)
    }
  }

  fitting
}

fn threads_at(sett: Sett, scale: Scale, scarf: Scarf) -> Int {
  claim result == room_for(sett, scale, scarf)

  threads_needed(reduce(sett, scale, scarf.thinnest, scarf.unit), scarf)
}
