// Fits a sett to a scarf, by trying each pivot in the center at a range of scales.
import ./looks
import ./plan { Plan, Scarf, plan_at, threads_needed }
import ./scale { Scale, full_size, reduce }
import ./sett { Sett }

// The search goes down from the largest scale that fits to two thirds of it, in this many steps.
// Even with one repeat across the scarf, that moves each edge halfway from pivot to pivot.
const steps = 200

pub type Center = first | last | either

pub data TooNarrow { threads_needed: Int }

TooNarrow is Shown {
  fn text(self) -> LogLine {
    "keeping every stripe takes at least {@threads_needed} threads"
  }
}

pub fn fit(sett: Sett, scarf: Scarf, center: Center = :either) -> Plan {
  claim if succeeds {
    result.scarf == scarf
      and ((center != :last and result.original == sett)
        or (center != :first and result.original == sett.flipped()))
  }

  var best: Plan? = none
  if center != :last { improve(edit best, sett, scarf) }
  if center != :first { improve(edit best, sett.flipped(), scarf) }
  best else fail TooNarrow { threads_needed: narrowest(sett, scarf, center) }
}

// Replaces `best` with any better plan that's centered on the sett's first stripe.
fn improve(edit best: Plan?, sett: Sett, scarf: Scarf) {
  claim best == old best or (best is some(plan) and plan.original == sett and plan.scarf == scarf)

  largest = largest_scale(sett, scarf) else return
  for step in 0..=steps {
    scale = largest - largest * step / (3 * steps)
    plan = plan_at(sett, scale, scarf) else panic("a smaller scale never needs more threads")
    if best is some(rival) and not looks.is_better(plan, rival) { continue }
    best = plan
  }
}

fn narrowest(sett: Sett, scarf: Scarf, center: Center) -> Int {
  on_first = threads_at(sett, 0, scarf)
  on_last = threads_at(sett.flipped(), 0, scarf)
  match center {
    :first => on_first
    :last => on_last
    :either => min(on_first, on_last)
  }
}

// Returns none if the sett doesn't fit even with every stripe at its thinnest.
fn largest_scale(sett: Sett, scarf: Scarf) -> Scale? {
  if threads_at(sett, 0, scarf) > scarf.threads { return none }

  var fitting: Scale = 0, too_large = full_size + 1
  while too_large - fitting > 1 {
    middle = (fitting + too_large) / 2
    if threads_at(sett, middle, scarf) <= scarf.threads {
      fitting = middle
    } else {
      too_large = middle
    }
  }

  fitting
}

fn threads_at(sett: Sett, scale: Scale, scarf: Scarf) -> Int {
  threads_needed(reduce(sett, scale, scarf.thinnest), scarf)
}
