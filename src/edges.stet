// Judges where the cloth stops. One rule serves for the warp's edges and for the weft's ends.
import ./plan { Plan }
import ./sett { Sett }
import ./winding { Run, Winding }

// The twill repeats every four threads, and a stripe that's cut to fewer looks like a mistake.
const narrowest_selvedge = 4

// Where an edge falls, from best to worst.
pub type Edge = broad_stripe | thin_line | sliver

// A stripe's average width, rounded up, before and after reducing. It's worked out once and passed
// on, since judging every length of a weft would otherwise add up the sett 50,000 times.
pub data Averages { was: Int, now: Int }

pub fn worse_edge(plan: Plan) -> Edge { worse_end(plan.warp, plan) }

pub fn worse_end(winding: Winding, plan: Plan) -> Edge {
  (runs, averages) = (winding.runs, averages_of(plan))
  (left, right) = (edge_at(runs[0], plan, averages), edge_at(runs[runs.size - 1], plan, averages))
  if Int(left) >= Int(right) { left } else { right }
}

// A stripe that's cut too far would read as a thin line that the tartan doesn't have.
pub fn edge_at(run: Run, plan: Plan, averages: Averages) -> Edge {
  whole = plan.reduced.stripes[run.stripe].threads
  if 3 * run.threads < whole { return :sliver }
  if 2 * run.threads < whole and run.threads < narrowest_selvedge { return :sliver }
  if is_broad(plan, run.stripe, averages) { :broad_stripe } else { :thin_line }
}

// A stripe has to be broad in the cloth too, or the search would flatten the tartan to reach one
// that only used to be. Average width isn't enough there, since in a flattened sett all have it.
fn is_broad(plan: Plan, stripe: Size, averages: Averages) -> Bool {
  (was, now) = (plan.original.stripes[stripe].threads, plan.reduced.stripes[stripe].threads)
  thinnest = plan.scarf.unit.at_least(plan.scarf.thinnest)
  (now >= was or now > thinnest) and was >= averages.was and now >= averages.now
}

pub fn averages_of(plan: Plan) -> Averages {
  Averages { was: average_width(plan.original), now: average_width(plan.reduced) }
}

fn average_width(sett: Sett) -> Int {
  sett.stripes.sum(stripe => stripe.threads).ceil_div(sett.stripes.size)
}
