// Settles the plan to print. The sett is fitted to the width, then fitted again if the stock calls
// for that, and last the weft is moved, if that was asked for.
import ./ending { Ending, is_moved, judge, makes_no_yarn_short, move_weft }
import ./fit { Center }
import ./plan { Plan, Scarf }
import ./sett { Sett }
import ./yardage { PlanShortage, Supply }

// What the weaver asked for. Yarn can only be worked out for a length, so those two come together.
pub data Brief { sett: Sett, scarf: Scarf, center: Center, supply: Supply?, end_well: Bool }
  where (supply is none) == (scarf.picks is none)

// The plan, and all else that the report needs. `findings` is none if no length was given.
pub data Design { plan: Plan, findings: Findings? }

// If the stock changed the layout, `passed_over` is what the best-looking one lacks.
pub data Findings { supply: Supply, passed_over: PlanShortage?, ending: Ending }

// The stock covers the plan, or there's no length to check it for.
pub spec fn Design.is_covered(self) -> Bool {
  if @findings is some(found) { found.supply.plan_is_covered(@plan) }
}

pub fn Design.is_short(self) -> Bool {
  claim result == not @is_covered()

  @findings is some(found) and not found.supply.covers_plan(@plan)
}

// The plan is for the sett and the scarf that were asked for, and it's never over five points less
// true than a layout that was tried and that the stock covers.
spec fn is_fitted(fitted: Plan, brief: Brief) -> Bool {
  fit.answers(fitted, brief.sett, brief.scarf, brief.center)
    and fit.is_near_largest(fitted)
    and fit.is_true_enough(fitted, brief.sett, brief.center, brief.supply)
}

// The design has that plan, but for a weft that was moved. It's moved only on request, that makes
// no yarn short, and the findings say just when it was, and from where.
spec fn is_made_from(design: Design, fitted: Plan, brief: Brief) -> Bool {
  if design.findings is some(found) and found.ending.verdict is :moved(asked) {
    brief.end_well
      and is_moved(design.plan, fitted)
      and makes_no_yarn_short(design.plan, fitted, found.supply)
      and fitted.scarf.picks == asked
  } else {
    design.plan == fitted
  }
}

// The design has the best-looking layout, unless the stock doesn't cover that. Then the findings
// say just what it lacks, at the length that was asked for.
spec fn accounts_for(design: Design, best: Plan) -> Bool {
  if design.findings is some(found) and found.passed_over is some(shortage) {
    not found.supply.plan_is_covered(best)
      and found.supply.plan_is_short_by(best, shortage.yards_by_yarn)
      and best.scarf.picks == shortage.picks
  } else {
    design.plan == best or is_moved(design.plan, best)
  }
}

pub fn choose(brief: Brief) -> Design {
  claim if succeeds {
    any fitted: Plan {
      is_fitted(fitted, brief) and is_made_from(result, fitted, brief)
    }
  }

  claim if succeeds { identical(result.findings?.supply, brief.supply) }

  // A layout that was changed to suit the stock is covered by it, even once its weft is moved.
  claim if succeeds and result.findings?.passed_over is not none { result.is_covered() }

  // The best-looking layout is found without the stock.
  claim if succeeds {
    any fit.fit(sett, scarf, center) returned best {
      sett == brief.sett
        and scarf == brief.scarf
        and center == brief.center
        and accounts_for(result, best)
    }
  }

  var plan = fit.fit(brief.sett, brief.scarf, brief.center)
  supply = brief.supply else return Design { plan, findings: none }
  passed_over = suit_stock(edit plan, brief, supply)
  ending = if brief.end_well {
    move_weft(edit plan, supply)
  } else {
    Ending { verdict: judge(plan) }
  }

  Design { plan, findings: Findings { supply, passed_over, ending } }
}

// If the stock doesn't cover the plan but covers another, takes that one, and returns what the
// first one lacks.
fn suit_stock(edit plan: Plan, brief: Brief, supply: Supply) -> PlanShortage? {
  if supply.covers_plan(plan) { return none }
  thriftier = try fit.fit_to_stock(brief.sett, brief.scarf, brief.center, supply)
  shortage = supply.plan_shortage(plan)
  plan = thriftier
  shortage
}
