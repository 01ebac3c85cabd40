// Judges which of two plans makes the better scarf. This is taste, and the search limits how much
// of the proportions it may cost.
import ./plan { Plan }
import ./sett { Sett, Threads, max_threads }
import ./winding { Run, Winding, last_runs, span }

// The twill repeats every four threads, and a stripe that's cut to fewer looks like a mistake.
const narrowest_selvedge = 4

// Giving up 4% of the repeat's size is as bad as giving 1% of the cloth to the wrong stripes.
const shrink_cost = 0.25
const odd_thread_cost = 0.01

// Where an edge falls, from best to worst.
pub type Edge = broad_stripe | thin_line | sliver

// A stripe's average width, rounded up, before and after reducing. It's worked out once and passed
// on, since judging every length of a weft would otherwise add up the sett 50,000 times.
data Averages { was: Int, now: Int }

// Good edges come first, then leaving the sett as it is, and then staying close to it.
pub fn is_better(plan: Plan, rival: Plan) -> Bool {
  if worse_edge(plan) != worse_edge(rival) { return Int(worse_edge(plan)) < Int(worse_edge(rival)) }
  if is_unchanged(plan) != is_unchanged(rival) { return is_unchanged(plan) }
  cost(plan) < cost(rival)
}

fn is_unchanged(plan: Plan) -> Bool { plan.reduced == plan.original }

pub fn worse_edge(plan: Plan) -> Edge { worse_end(plan.warp, plan) }

pub fn weft_ends_well(plan: Plan) -> Bool { worse_end(plan.weft, plan) == :broad_stripe }

pub spec fn is_same_sett(plan: Plan, other: Plan) -> Bool {
  plan.original == other.original
    and plan.reduced == other.reduced
    and plan.scarf.thinnest == other.scarf.thinnest
    and plan.scarf.unit == other.scarf.unit
}

// Returns, in order, each number of picks at which the plan's sett would have every stripe whole on
// both sides, and two good ends that are equal. In pairs, they have to be even too.
pub fn good_weft_lengths(plan: Plan) -> List<Threads> {
  // Asking again for one of these gives such a weft, as long as it gives the same sett.
  claim every picks in result {
    every again: Plan {
      if is_same_sett(again, plan) and again.scarf.picks == picks {
        weft_ends_well(again)
          and again.weft.shows_all_of(again.reduced)
          and again.weft.runs[0] == again.weft.runs[again.weft.runs.size - 1]
      }
    }
  }

  // In pairs, each can be asked for as it is, and has an even stripe at each end.
  claim if plan.scarf.unit == :pair {
    every picks in result {
      picks % 2 == 0 and every again: Plan {
        if is_same_sett(again, plan) and again.scarf.picks == picks {
          every run in again.weft.runs { run.threads % 2 == 0 }
        }
      }
    }
  }

  (center, fewest) = (plan.reduced.stripes[0].threads, span(plan.reduced))
  averages = averages_of(plan)
  var lengths = List<Threads>()
  for at, run in last_runs(plan.reduced, (max_threads - center) / 2) {
    if plan.scarf.unit.splits(run.threads) { continue }
    picks = center + 2 * (at + 1)
    if picks >= fewest and edge_at(run, plan, averages) == :broad_stripe { lengths.push(picks) }
  }

  lengths
}

// Returns the last of those lengths that's shorter than `picks`, and the first that's longer.
pub fn nearest_good_lengths(plan: Plan, picks: Int) -> (Threads?, Threads?) {
  lengths = good_weft_lengths(plan)
  (lengths.last_where(good => good < picks), lengths.first_where(good => good > picks))
}

fn worse_end(winding: Winding, plan: Plan) -> Edge {
  (runs, averages) = (winding.runs, averages_of(plan))
  (left, right) = (edge_at(runs[0], plan, averages), edge_at(runs[runs.size - 1], plan, averages))
  if Int(left) >= Int(right) { left } else { right }
}

// A stripe that's cut too far would read as a thin line that the tartan doesn't have.
fn edge_at(run: Run, plan: Plan, averages: Averages) -> Edge {
  whole = plan.reduced.stripes[run.stripe].threads
  if 3 * run.threads < whole { return :sliver }
  if 2 * run.threads < whole and run.threads < narrowest_selvedge { return :sliver }
  if is_broad(plan, run.stripe, averages) { :broad_stripe } else { :thin_line }
}

// A stripe has to be broad in the cloth too, or the search would flatten the tartan to reach one
// that only used to be. Average width isn't enough there, since in a flattened sett all have it.
fn is_broad(plan: Plan, stripe: Size, averages: Averages) -> Bool {
  (was, now) = (plan.original.stripes[stripe].threads, plan.reduced.stripes[stripe].threads)
  thinnest = plan.scarf.unit.at_least(plan.scarf.thinnest)
  (now >= was or now > thinnest) and was >= averages.was and now >= averages.now
}

fn averages_of(plan: Plan) -> Averages {
  Averages { was: average_width(plan.original), now: average_width(plan.reduced) }
}

fn average_width(sett: Sett) -> Int {
  sett.stripes.sum(stripe => stripe.threads).ceil_div(sett.stripes.size)
}

// Shrinking is counted by its logarithm, so that only the ratio of two plans' sizes matters.
fn cost(plan: Plan) -> F64 {
  unevenness = if has_odd_thread(plan) or has_odd_edges(plan) { odd_thread_cost } else { 0.0 }
  distortion(plan) - shrink_cost * F64(plan.reduced.repeat()).ln() + unevenness
}

// Whether one side has a thread more than the other.
pub fn has_odd_thread(plan: Plan) -> Bool {
  (plan.scarf.threads - plan.reduced.stripes[0].threads) % 2 != 0
}

// Whether each edge has a single thread left over from the pairs.
pub fn has_odd_edges(plan: Plan) -> Bool { plan.scarf.unit.splits(plan.warp.runs[0].threads) }

// Returns the share of the repeat, from 0 to 1, that reducing has moved from one stripe to another.
pub fn distortion(plan: Plan) -> F64 {
  (old_repeat, new_repeat) = (F64(plan.original.repeat()), F64(plan.reduced.repeat()))
  var change = 0.0
  for at, before in plan.original.stripes {
    after = plan.reduced.stripes[at]
    copies = if plan.original.is_pivot(at) { 1.0 } else { 2.0 }
    change += copies * (F64(after.threads) / new_repeat - F64(before.threads) / old_repeat).abs()
  }

  change / 2.0  // Whatever moved was counted once as a loss and once as a gain.
}
