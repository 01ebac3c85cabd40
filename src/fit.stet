// Fits a sett to a scarf, by trying each pivot in the center at a range of scales.
import ./looks
import ./plan { Plan, Scarf, plan_at, threads_needed }
import ./scale { Scale, full_size, reduce }
import ./sett { Sett }
import ./yardage { Supply }

// The search goes down from the largest scale that fits to two thirds of it, in this many steps.
// Even with one repeat across the scarf, that moves each edge halfway from pivot to pivot.
const steps = 200

pub type Center = first | last | either

pub data TooNarrow { threads_needed: Int }

TooNarrow is Shown {
  fn text(self) -> LogLine {
    "keeping every stripe takes at least {@threads_needed} threads"
  }
}

// The plan is for this scarf and this sett, centered on a pivot that the weaver allows.
spec fn answers(plan: Plan, sett: Sett, scarf: Scarf, center: Center) -> Bool {
  on_first = center != :last and plan.original.stripes == sett.stripes
  on_last = center != :first and plan.original.stripes == sett.stripes.reversed()
  plan.scarf == scarf and (on_first or on_last)
}

// Returns the plan that looks best.
pub fn fit(sett: Sett, scarf: Scarf, center: Center = :either) -> Plan {
  claim if succeeds { answers(result, sett, scarf, center) }

  search(sett, scarf, center, none)
    else fail TooNarrow { threads_needed: narrowest(sett, scarf, center) }
}

// Returns the plan that looks best of those that the stock covers, if it finds any.
pub fn fit_to_stock(sett: Sett, scarf: Scarf, center: Center, supply: Supply) -> Plan? {
  claim if result is some(plan) { answers(plan, sett, scarf, center) }
  claim if result is some(plan) { supply.is_enough_for(plan) }

  search(sett, scarf, center, supply)
}

fn search(sett: Sett, scarf: Scarf, center: Center, supply: Supply?) -> Plan? {
  var best: Plan? = none
  if center != :last { improve(edit best, sett, scarf, supply) }
  if center != :first { improve(edit best, sett.flipped(), scarf, supply) }
  best
}

// Replaces `best` with any better plan that's centered on the sett's first stripe.
fn improve(edit best: Plan?, sett: Sett, scarf: Scarf, supply: Supply?) {
  claim best == old best or (best is some(plan) and plan.original == sett and plan.scarf == scarf)
  claim if supply is some(known) {
    best == old best or (best is some(plan) and known.is_enough_for(plan))
  }

  largest = largest_scale(sett, scarf) else return
  for step in 0..=steps {
    scale = largest - largest * step / (3 * steps)
    plan = plan_at(sett, scale, scarf) else panic("a smaller scale never needs more threads")
    if best is some(rival) and not looks.is_better(plan, rival) { continue }
    if supply is some(known) and not known.covers(plan) { continue }
    best = plan
  }
}

fn narrowest(sett: Sett, scarf: Scarf, center: Center) -> Int {
  on_first = threads_at(sett, 0, scarf)
  on_last = threads_at(sett.flipped(), 0, scarf)
  match center {
    :first => on_first
    :last => on_last
    :either => min(on_first, on_last)
  }
}

// Returns none if the sett doesn't fit even with every stripe at its thinnest.
fn largest_scale(sett: Sett, scarf: Scarf) -> Scale? {
  if threads_at(sett, 0, scarf) > scarf.threads { return none }

  var fitting: Scale = 0, too_large = full_size + 1
  while too_large - fitting > 1 {
    middle = (fitting + too_large) / 2
    if threads_at(sett, middle, scarf) <= scarf.threads {
      fitting = middle
    } else {
      too_large = middle
    }
  }

  fitting
}

fn threads_at(sett: Sett, scale: Scale, scarf: Scarf) -> Int {
  threads_needed(reduce(sett, scale, scarf.thinnest), scarf)
}
