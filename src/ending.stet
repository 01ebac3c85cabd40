// All about the weft's ending, once the sett and the warp are settled: whether it ends well, the
// lengths at which it would, and moving it to one of those.
import ./edges
import ./plan { Plan }
import ./sett { Threads, max_threads }
import ./winding { last_runs, span }
import ./yardage { PlanShortage, Supply }

pub type Verdict =
  | too_short(picks_needed: Int)  // it can't hold every stripe whole on both sides
  | good
  | poor(shorter: Threads?, longer: Threads?)  // with the nearest lengths that end well
  | moved(from: Threads)                       // it ended poorly at those picks

// If the stock rules out the length that the weft would have moved to, `ruled_out` is the reason.
pub data Ending { verdict: Verdict, ruled_out: PlanShortage? = none }

// The sett is fitted to the width alone, so that a short sample can be woven on the scarf's warp.
// That leaves the weft to end wherever its length falls.
pub fn judge(plan: Plan) -> Verdict {
  (picks, needed) = (plan.picks(), span(plan.reduced))
  if picks < needed { return :too_short(needed) }
  if weft_ends_well(plan) { return :good }

  // The ends come round again after a repeat on each side, so the nearest is no further than that.
  lengths = good_weft_lengths(plan, min(picks + 2 * plan.reduced.repeat(), max_threads))
  :poor(lengths.last_where(good => good < picks), lengths.first_where(good => good > picks))
}

fn weft_ends_well(plan: Plan) -> Bool { edges.worse_end(plan.weft, plan) == :broad_stripe }

spec fn is_same_sett(plan: Plan, other: Plan) -> Bool {
  plan.original == other.original
    and plan.reduced == other.reduced
    and plan.scarf.thinnest == other.scarf.thinnest
    and plan.scarf.unit == other.scarf.unit
}

// Returns, in order, each number of picks up to `most` at which the plan's sett would have every
// stripe whole on both sides, and two good ends that are equal. In pairs, they have to be even too.
fn good_weft_lengths(plan: Plan, most: Threads) -> List<Threads> {
  // Asking again for one of these gives such a weft, as long as it gives the same sett.
  claim every picks in result {
    every again: Plan {
      if is_same_sett(again, plan) and again.scarf.picks == picks {
        weft_ends_well(again)
          and again.weft.shows_all_of(again.reduced)
          and again.weft.runs[0] == again.weft.runs[again.weft.runs.size - 1]
      }
    }
  }

  // In pairs, each can be asked for as it is, and has an even stripe at each end.
  claim if plan.scarf.unit == :pair {
    every picks in result {
      picks % 2 == 0 and every again: Plan {
        if is_same_sett(again, plan) and again.scarf.picks == picks {
          every run in again.weft.runs { run.threads % 2 == 0 }
        }
      }
    }
  }

  (center, fewest) = (plan.reduced.stripes[0].threads, span(plan.reduced))
  averages = edges.averages_of(plan)
  var lengths = List<Threads>()
  for at, run in last_runs(plan.reduced, (most - center) / 2) {
    if plan.scarf.unit.splits(run.threads) { continue }
    picks = center + 2 * (at + 1)
    if picks >= fewest and edges.edge_at(run, plan, averages) == :broad_stripe {
      lengths.push(picks)
    }
  }

  lengths
}

// Only the weft differs, and it ends well, with equal ends and every stripe whole on both sides.
pub spec fn is_moved(moved: Plan, plan: Plan) -> Bool {
  is_same_sett(moved, plan)
    and moved.scale == plan.scale
    and moved.warp == plan.warp
    and moved.scarf.repeats == plan.scarf.repeats
    and moved.weft.threads() != plan.weft.threads()
    and weft_ends_well(moved)
    and moved.weft.runs[0] == moved.weft.runs[moved.weft.runs.size - 1]
    and moved.weft.shows_all_of(moved.reduced)
    and (if moved.scarf.unit == :pair {
      every run in moved.weft.runs { run.threads % 2 == 0 }
    })
}

// Each yarn that was enough before the move still is, whether or not the others were.
pub spec fn makes_no_yarn_short(moved: Plan, plan: Plan, supply: Supply) -> Bool {
  every stripe in plan.reduced.stripes {
    if supply.yarn_is_covered(stripe.yarn, plan) { supply.yarn_is_covered(stripe.yarn, moved) }
  }
}

// A yarn is listed just if the move would make it short, with the yards that it would then lack.
spec fn is_newly_short_by(listed: Map<Text, Int>, moved: Plan, plan: Plan, supply: Supply) -> Bool {
  every stripe in plan.reduced.stripes {
    was_enough = supply.yarn_is_covered(stripe.yarn, plan)
    if listed.get(stripe.yarn) is some(more) {
      was_enough and supply.yarn_is_short_by(stripe.yarn, more, moved)
    } else {
      not was_enough or supply.yarn_is_covered(stripe.yarn, moved)
    }
  }
}

// Moves a weft that ends poorly to the nearer length that ends well, or else to the farther. The
// layout may have been chosen to suit the stock, so a move mustn't make a yarn run short.
pub fn move_weft(edit plan: Plan, supply: Supply) -> Ending {
  claim if result.verdict is :moved(from) {
    is_moved(plan, old plan) and from == (old plan).weft.threads()
  } else {
    plan == old plan
  }

  claim makes_no_yarn_short(plan, old plan, supply)
  claim if weft_ends_well(old plan) or (old plan).weft.threads() < span((old plan).reduced) {
    plan == old plan
  }

  // Only a yarn that was enough is named, and with just the yards that it would lack.
  claim if result.ruled_out is some(shortage) {
    any wanted: Plan {
      is_moved(wanted, old plan)
        and wanted.scarf.picks == shortage.picks
        and is_newly_short_by(shortage.yards_by_yarn, wanted, old plan, supply)
    }
  }

  (asked, verdict) = (plan.picks(), judge(plan))
  :poor(shorter, longer) = verdict else return Ending { verdict }
  (some(nearer), farther) = nearer_first(asked, shorter, longer) else return Ending { verdict }

  ruled_out = try_move(edit plan, nearer, supply)
  has_moved =
    ruled_out is none or (farther is some(picks) and try_move(edit plan, picks, supply) is none)
  Ending { verdict: if has_moved { :moved(asked) } else { verdict }, ruled_out }
}

// A tie goes to the longer, and if there's only one length it comes first.
fn nearer_first(picks: Threads, shorter: Threads?, longer: Threads?) -> (Threads?, Threads?) {
  above = longer else return (shorter, none)
  is_shorter_nearer = shorter is some(below) and picks - below < above - picks
  if is_shorter_nearer { (shorter, longer) } else { (longer, shorter) }
}

// Gives the weft these picks, or else returns the shortage that rules them out.
fn try_move(edit plan: Plan, picks: Threads, supply: Supply) -> PlanShortage? {
  moved = plan.with_picks(picks)
  yards_by_yarn = newly_short_yarns(moved, plan, supply)
  if not yards_by_yarn.is_empty() { return PlanShortage { picks, yards_by_yarn } }
  plan = moved
  none
}

// Leaves out the yarns that were short before the move, since those never limit it.
fn newly_short_yarns(moved: Plan, plan: Plan, supply: Supply) -> Map<Text, Int> {
  claim if moved.reduced == plan.reduced { is_newly_short_by(result, moved, plan, supply) }

  before = supply.plan_shortage(plan).yards_by_yarn
  after = supply.plan_shortage(moved).yards_by_yarn
  added = after.filter((yarn, _) => not before.has(yarn))
  prove every yarn: Text {
    added.get(yarn) == if before.has(yarn) { none } else { after.get(yarn) }
  }

  added
}
