// Works out how much of each yarn a plan takes, and sets that against the weaver's stock. The stock
// either covers a thing or is short for it. Each name says whether that's one yarn or a whole plan.
import ./measure { Density }
import ./plan { Plan }
import ./sett { Sett, Threads }
import ./winding { Winding }

// A thread bends over and under the others, so it's this much longer than the cloth.
pub const take_up_percent = 10

const inches_in_yard = 36

pub type Yards = Int where it >= 0, "can't be a negative number of yards"
pub type Waste = Int where 0 <= it <= 1000

pub data Supply {
  density: Density,
  waste: Waste,             // inches of each warp thread that aren't woven
  stock: Map<Text, Yards>,  // a yarn that isn't here isn't checked
}

// What a plan takes of one yarn. `ends` counts its threads in the warp, and `picks` those in the
// weft.
pub data YarnNeed { yarn: Text, ends: Int, picks: Int, yards: Int, in_stock: Yards? }

// Returns the yards that the weaver has to find, which is 0 if she has enough or didn't say.
pub fn YarnNeed.yards_short(self) -> Int {
  if @in_stock is some(yards) and yards < @yards { @yards - yards } else { 0 }
}

// The yards of each yarn that the weaver would have to find, for a plan that has this many picks.
pub data PlanShortage { picks: Threads, yards_by_yarn: Map<Text, Int> }

spec fn threads_of(yarn: Text, winding: Winding, sett: Sett) -> Int {
  winding.runs.sum(run => if sett.stripes.get(run.stripe)?.yarn == yarn { run.threads } else { 0 })
}

// Whether `yards` is enough for a yarn's ends and picks. An end runs the length of the scarf and a
// pick its width, both with take-up, and each end has its waste. Lengths are in hundredths of the
// unit that `yards_for` explains, so that this can check it with no division.
spec fn yards_cover_threads(yards: Int, ends: Int, picks: Int, plan: Plan, supply: Supply) -> Bool {
  end = plan.weft.threads() * 1000 * 110 + supply.waste * 100 * supply.density.units
  pick = plan.warp.threads() * 1000 * 110
  yards * 36 * 100 * supply.density.units >= ends * end + picks * pick
}

// There's enough of this yarn, if its stock is known.
pub spec fn Supply.yarn_is_covered(self, yarn: Text, plan: Plan) -> Bool {
  if @stock.get(yarn) is some(yards) {
    ends = threads_of(yarn, plan.warp, plan.reduced)
    picks = threads_of(yarn, plan.weft, plan.reduced)
    yards_cover_threads(yards, ends, picks, plan, self)
  }
}

// These are the fewest yards to add to the yarn's stock, for there to be enough of it.
pub spec fn Supply.yarn_is_short_by(self, yarn: Text, more: Int, plan: Plan) -> Bool {
  ends = threads_of(yarn, plan.warp, plan.reduced)
  picks = threads_of(yarn, plan.weft, plan.reduced)
  @stock.get(yarn) is some(yards)
    and more > 0
    and yards_cover_threads(yards + more, ends, picks, plan, self)
    and not yards_cover_threads(yards + more - 1, ends, picks, plan, self)
}

// There's enough of every yarn in the sett whose stock is known.
pub spec fn Supply.plan_is_covered(self, plan: Plan) -> Bool {
  every stripe in plan.reduced.stripes { @yarn_is_covered(stripe.yarn, plan) }
}

// Each of the plan's yarns is listed with just the yards that it lacks, or else there's enough of
// it.
pub spec fn Supply.plan_is_short_by(self, plan: Plan, listed: Map<Text, Int>) -> Bool {
  every stripe in plan.reduced.stripes {
    if listed.get(stripe.yarn) is some(more) {
      @yarn_is_short_by(stripe.yarn, more, plan) and not @yarn_is_covered(stripe.yarn, plan)
    } else {
      @yarn_is_covered(stripe.yarn, plan)
    }
  }
}

// Adding just those yards gives a stock that covers the plan.
pub proof fn adding_covers_plan(had: Supply, listed: Map<Text, Int>, now: Supply, plan: Plan) {
  require had.plan_is_short_by(plan, listed), now.density == had.density, now.waste == had.waste
  require every yarn, yards in now.stock {
    had.stock.get(yarn) is some(before) and yards == before + (listed.get(yarn) else 0)
  }

  claim now.plan_is_covered(plan)
}

// Returns a YarnNeed for each yarn, in the sett's order.
pub fn needs(plan: Plan, supply: Supply) -> List<YarnNeed> {
  claim every stripe in plan.reduced.stripes {
    any need in result { need.yarn == stripe.yarn }
  }

  claim every need in result {
    any stripe in plan.reduced.stripes { need.yarn == stripe.yarn }
  }

  claim every need in result {
    need.ends == threads_of(need.yarn, plan.warp, plan.reduced)
      and need.picks == threads_of(need.yarn, plan.weft, plan.reduced)
      and need.in_stock == supply.stock.get(need.yarn)
  }

  claim every need in result {
    yards_cover_threads(need.yards, need.ends, need.picks, plan, supply)
      and not yards_cover_threads(need.yards - 1, need.ends, need.picks, plan, supply)
  }

  in_warp = threads_by_yarn(plan.warp, plan.reduced)
  in_weft = threads_by_yarn(plan.weft, plan.reduced)
  plan.reduced.yarns().map(yarn => {
    (ends, picks) = (in_warp.get(yarn) else 0, in_weft.get(yarn) else 0)
    yards = yards_for(ends, picks, plan, supply)
    YarnNeed { yarn, ends, picks, yards, in_stock: supply.stock.get(yarn) }
  })
}

pub fn Supply.covers_plan(self, plan: Plan) -> Bool {
  claim result == @plan_is_covered(plan)

  needs(plan, self).all(need => need.yards_short() == 0)
}

// Lists only the yarns that are short.
pub fn Supply.plan_shortage(self, plan: Plan) -> PlanShortage {
  claim @plan_is_short_by(plan, result.yards_by_yarn)
  claim result.picks == plan.weft.threads()

  short = needs(plan, self).filter(need => need.yards_short() > 0)
  yards_by_yarn = Map.of(short, need => (need.yarn, need.yards_short()))
  PlanShortage { picks: plan.picks(), yards_by_yarn }
}

fn threads_by_yarn(winding: Winding, sett: Sett) -> Map<Text, Int> {
  claim every yarn: Text { (result.get(yarn) else 0) == threads_of(yarn, winding, sett) }

  var totals = Map<Text, Int>()
  for run in winding.runs {
    totals.get_or_insert(sett.stripes[run.stripe].yarn, 0) += run.threads
  }

  totals
}

// Rounds up, and only once, so the answer is never short and never a whole yard over.
fn yards_for(ends: Int, picks: Int, plan: Plan, supply: Supply) -> Int {
  claim yards_cover_threads(result, ends, picks, plan, supply)
  claim not yards_cover_threads(result - 1, ends, picks, plan, supply)

  // Lengths are in thousandths of the distance between threads, which keeps them whole. The density
  // is in thousandths of a thread, so its units are also how many of those make an inch.
  inch = supply.density.units
  crossing = 1000 * (100 + take_up_percent) / 100

  crossings = ends * plan.picks() + picks * plan.scarf.threads
  (woven, wasted) = (crossings * crossing, ends * supply.waste * inch)
  (woven + wasted).ceil_div(inches_in_yard * inch)
}
