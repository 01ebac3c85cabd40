// All about the weft's ending, once the sett and the warp are settled: whether it ends well, the
// lengths at which it would, and moving it to one of those.
import ./edges
import ./plan { Plan }
import ./sett { Threads, max_threads }
import ./winding { last_runs, span }
import ./yardage { Shortage, Supply }

pub fn weft_ends_well(plan: Plan) -> Bool { edges.worse_end(plan.weft, plan) == :broad_stripe }

pub spec fn is_same_sett(plan: Plan, other: Plan) -> Bool {
  plan.original == other.original
    and plan.reduced == other.reduced
    and plan.scarf.thinnest == other.scarf.thinnest
    and plan.scarf.unit == other.scarf.unit
}

// Returns, in order, each number of picks at which the plan's sett would have every stripe whole on
// both sides, and two good ends that are equal. In pairs, they have to be even too.
pub fn good_weft_lengths(plan: Plan) -> List<Threads> {
  // Asking again for one of these gives such a weft, as long as it gives the same sett.
  claim every picks in result {
    every again: Plan {
      if is_same_sett(again, plan) and again.scarf.picks == picks {
        weft_ends_well(again)
          and again.weft.shows_all_of(again.reduced)
          and again.weft.runs[0] == again.weft.runs[again.weft.runs.size - 1]
      }
    }
  }

  // In pairs, each can be asked for as it is, and has an even stripe at each end.
  claim if plan.scarf.unit == :pair {
    every picks in result {
      picks % 2 == 0 and every again: Plan {
        if is_same_sett(again, plan) and again.scarf.picks == picks {
          every run in again.weft.runs { run.threads % 2 == 0 }
        }
      }
    }
  }

  (center, fewest) = (plan.reduced.stripes[0].threads, span(plan.reduced))
  averages = edges.averages_of(plan)
  var lengths = List<Threads>()
  for at, run in last_runs(plan.reduced, (max_threads - center) / 2) {
    if plan.scarf.unit.splits(run.threads) { continue }
    picks = center + 2 * (at + 1)
    if picks >= fewest and edges.edge_at(run, plan, averages) == :broad_stripe {
      lengths.push(picks)
    }
  }

  lengths
}

// Returns the last of those lengths that's shorter than `picks`, and the first that's longer.
pub fn nearest_good_lengths(plan: Plan, picks: Int) -> (Threads?, Threads?) {
  lengths = good_weft_lengths(plan)
  (lengths.last_where(good => good < picks), lengths.first_where(good => good > picks))
}

// Only the weft differs, and it ends well, with equal ends and every stripe whole on both sides.
pub spec fn is_moved(moved: Plan, plan: Plan) -> Bool {
  is_same_sett(moved, plan)
    and moved.scale == plan.scale
    and moved.warp == plan.warp
    and moved.scarf.repeats == plan.scarf.repeats
    and moved.weft.threads() != plan.weft.threads()
    and weft_ends_well(moved)
    and moved.weft.runs[0] == moved.weft.runs[moved.weft.runs.size - 1]
    and moved.weft.shows_all_of(moved.reduced)
    and (if moved.scarf.unit == :pair {
      every run in moved.weft.runs { run.threads % 2 == 0 }
    })
}

// Each yarn that was enough before the move still is, whether or not the others were.
pub spec fn makes_no_yarn_short(moved: Plan, plan: Plan, supply: Supply) -> Bool {
  every stripe in plan.reduced.stripes {
    if supply.has_enough(stripe.yarn, plan) { supply.has_enough(stripe.yarn, moved) }
  }
}

// A yarn is listed just if the move would make it short, with the yards that it would then lack.
spec fn are_new_shortfalls(
  listed: Map<Text, Int>,
  moved: Plan,
  plan: Plan,
  supply: Supply,
) -> Bool {
  every stripe in plan.reduced.stripes {
    was_enough = supply.has_enough(stripe.yarn, plan)
    if listed.get(stripe.yarn) is some(more) {
      was_enough and supply.is_short_by(more, stripe.yarn, moved)
    } else {
      not was_enough or supply.has_enough(stripe.yarn, moved)
    }
  }
}

// Returns the plan with its weft moved, or none if the weft stays as it is.
pub fn move_weft(plan: Plan, supply: Supply) -> Plan? {
  claim if result is some(moved) { is_moved(moved, plan) }
  claim if result is some(moved) { makes_no_yarn_short(moved, plan, supply) }
  claim if weft_ends_well(plan) or plan.weft.threads() < span(plan.reduced) { result is none }

  picks = try plan.scarf.picks
  if picks < span(plan.reduced) or weft_ends_well(plan) { return none }

  (shorter, longer) = nearest_good_lengths(plan, picks)
  is_shorter_nearer =
    shorter is some(below) and longer is some(above) and picks - below < above - picks
  (first, second) = if is_shorter_nearer { (shorter, longer) } else { (longer, shorter) }
  move_to(first, plan, supply) else move_to(second, plan, supply)
}

// If the stock rules out the length that the weft would move to without it, returns the reason.
pub fn ruled_out(plan: Plan, supply: Supply) -> Shortage? {
  // Only a yarn that was enough is named, and with just the yards that it would lack.
  claim if result is some(shortage) {
    any wanted: Plan {
      is_moved(wanted, plan)
        and wanted.scarf.picks == shortage.picks
        and are_new_shortfalls(shortage.yards, wanted, plan, supply)
    }
  }

  wanted = try move_weft(plan, Supply { ..supply, stock: Map() })
  yards = new_shortfalls(wanted, plan, supply)
  if yards.is_empty() { none } else { Shortage { picks: try wanted.scarf.picks, yards } }
}

// The layout may have been chosen to suit the stock, so a move mustn't make a yarn run short.
fn move_to(picks: Threads?, plan: Plan, supply: Supply) -> Plan? {
  moved = plan.with_picks(try picks)
  if new_shortfalls(moved, plan, supply).is_empty() { moved } else { none }
}

// Leaves out the yarns that were short before the move, since those never limit it.
fn new_shortfalls(moved: Plan, plan: Plan, supply: Supply) -> Map<Text, Int> {
  claim if moved.reduced == plan.reduced { are_new_shortfalls(result, moved, plan, supply) }

  (before, after) = (supply.shortfalls(plan), supply.shortfalls(moved))
  added = after.filter((yarn, _) => not before.has(yarn))
  prove every yarn: Text {
    added.get(yarn) == if before.has(yarn) { none } else { after.get(yarn) }
  }

  added
}
