// Moves a weft that ends poorly to a length that ends well, once the sett and the warp are settled.
import ./looks
import ./plan { Plan }
import ./sett { Threads }
import ./winding { span }
import ./yardage { Supply }

// Returns the plan with its weft moved, or none if the weft stays as it is.
pub fn move_weft(plan: Plan, supply: Supply) -> Plan? {
  picks = try plan.scarf.picks
  if picks < span(plan.reduced) or looks.weft_ends_well(plan) { return none }

  (shorter, longer) = looks.nearest_good_lengths(plan, picks)
  is_shorter_nearer =
    shorter is some(below) and longer is some(above) and picks - below < above - picks
  (first, second) = if is_shorter_nearer { (shorter, longer) } else { (longer, shorter) }
  move_to(first, plan, supply) else move_to(second, plan, supply)
}

// The layout may have been chosen to suit the stock, so a move mustn't make the yarn run short.
fn move_to(picks: Threads?, plan: Plan, supply: Supply) -> Plan? {
  moved = plan.with_picks(try picks)
  if supply.covers(plan) and not supply.covers(moved) { none } else { moved }
}
