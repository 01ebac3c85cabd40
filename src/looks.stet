// Judges which of two plans makes the better scarf. This is taste, and the search limits how much
// of the proportions it may cost.
import ./plan { Plan }
import ./sett { Sett }
import ./winding { Run }

// The twill repeats every four threads, and a stripe that's cut to fewer looks like a mistake.
const narrowest_selvedge = 4

// Giving up 4% of the repeat's size is as bad as giving 1% of the cloth to the wrong stripes.
const shrink_cost = 0.25
const odd_thread_cost = 0.01

// Where an edge falls, from best to worst.
pub type Edge = broad_stripe | thin_line | sliver

// Good edges come first, then leaving the sett as it is, and then staying close to it.
pub fn is_better(plan: Plan, rival: Plan) -> Bool {
  if worse_edge(plan) != worse_edge(rival) { return Int(worse_edge(plan)) < Int(worse_edge(rival)) }
  if is_unchanged(plan) != is_unchanged(rival) { return is_unchanged(plan) }
  cost(plan) < cost(rival)
}

fn is_unchanged(plan: Plan) -> Bool { plan.reduced == plan.original }

pub fn worse_edge(plan: Plan) -> Edge {
  runs = plan.warp.runs
  (left, right) = (edge_at(runs[0], plan), edge_at(runs[runs.size - 1], plan))
  if Int(left) >= Int(right) { left } else { right }
}

// A stripe that's cut too far would read as a thin line that the tartan doesn't have.
fn edge_at(run: Run, plan: Plan) -> Edge {
  whole = plan.reduced.stripes[run.stripe].threads
  if 3 * run.threads < whole { return :sliver }
  if 2 * run.threads < whole and run.threads < narrowest_selvedge { return :sliver }
  if is_broad(plan, run.stripe) { :broad_stripe } else { :thin_line }
}

// A stripe has to be broad in the cloth too, or the search would flatten the tartan to reach one
// that only used to be. Average width isn't enough there, since in a flattened sett all have it.
fn is_broad(plan: Plan, stripe: Size) -> Bool {
  (was, now) = (plan.original.stripes[stripe].threads, plan.reduced.stripes[stripe].threads)
  (now == was or now > plan.scarf.thinnest)
    and is_average_or_wider(plan.original, stripe)
    and is_average_or_wider(plan.reduced, stripe)
}

fn is_average_or_wider(sett: Sett, stripe: Size) -> Bool {
  sett.stripes[stripe].threads * sett.stripes.size >= sett.stripes.sum(each => each.threads)
}

// Shrinking is counted by its logarithm, so that only the ratio of two plans' sizes matters.
fn cost(plan: Plan) -> F64 {
  unevenness = if has_odd_thread(plan) { odd_thread_cost } else { 0.0 }
  distortion(plan) - shrink_cost * F64(plan.reduced.repeat()).ln() + unevenness
}

// Whether one side has a thread more than the other.
pub fn has_odd_thread(plan: Plan) -> Bool {
  (plan.scarf.threads - plan.reduced.stripes[0].threads) % 2 != 0
}

// Returns the share of the repeat, from 0 to 1, that reducing has moved from one stripe to another.
pub fn distortion(plan: Plan) -> F64 {
  (old_repeat, new_repeat) = (F64(plan.original.repeat()), F64(plan.reduced.repeat()))
  var change = 0.0
  for at, before in plan.original.stripes {
    after = plan.reduced.stripes[at]
    copies = if plan.original.is_pivot(at) { 1.0 } else { 2.0 }
    change += copies * (F64(after.threads) / new_repeat - F64(before.threads) / old_repeat).abs()
  }

  change / 2.0  // Whatever moved was counted once as a loss and once as a gain.
}
