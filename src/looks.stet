// Judges which of two plans makes the better scarf. This is taste, and the search limits how much
// of the proportions it may cost.
import ./distortion
import ./edges { worse_edge }
import ./plan { Plan }

// Giving up 4% of the repeat's size is as bad as giving 1% of the cloth to the wrong stripes.
const shrink_cost = 0.25
const odd_thread_cost = 0.01

// Good edges come first, then leaving the sett as it is, and then staying close to it.
pub fn is_better(plan: Plan, rival: Plan) -> Bool {
  if worse_edge(plan) != worse_edge(rival) { return Int(worse_edge(plan)) < Int(worse_edge(rival)) }
  if is_unchanged(plan) != is_unchanged(rival) { return is_unchanged(plan) }
  cost(plan) < cost(rival)
}

fn is_unchanged(plan: Plan) -> Bool { plan.reduced == plan.original }

// Shrinking is counted by its logarithm, so that only the ratio of two plans' sizes matters.
fn cost(plan: Plan) -> F64 {
  unevenness = if has_odd_thread(plan) or has_odd_edges(plan) { odd_thread_cost } else { 0.0 }
  distortion.in_floats(plan) - shrink_cost * F64(plan.reduced.repeat()).ln() + unevenness
}

// Whether one side has a thread more than the other.
pub fn has_odd_thread(plan: Plan) -> Bool {
  (plan.scarf.threads - plan.reduced.stripes[0].threads) % 2 != 0
}

// Whether each edge has a single thread left over from the pairs.
pub fn has_odd_edges(plan: Plan) -> Bool { plan.scarf.unit.splits(plan.warp.runs[0].threads) }
