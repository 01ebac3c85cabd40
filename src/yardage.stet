// Works out how much of each yarn a plan takes, and sets that against the weaver's stock.
import ./measure { Density }
import ./plan { Plan }
import ./sett { Sett, Threads }
import ./winding { Winding }

// A thread bends over and under the others, so it's this much longer than the cloth.
pub const take_up_percent = 10

pub type Yards = Int where it >= 0, "can't be a negative number of yards"
pub type Waste = Int where 0 <= it <= 1000

pub data Supply {
  density: Density,
  waste: Waste,             // inches of each warp thread that aren't woven
  stock: Map<Text, Yards>,  // a yarn that isn't here isn't checked
}

// `ends` counts the yarn's threads in the warp, and `picks` those in the weft.
pub data Need { yarn: Text, ends: Int, picks: Int, yards: Int, in_stock: Yards? }

// Returns the yards that the weaver has to find, which is 0 if she has enough or didn't say.
pub fn Need.shortfall(self) -> Int {
  if @in_stock is some(yards) and yards < @yards { @yards - yards } else { 0 }
}

// The yards of each yarn that the weaver would have to find, for a plan that has this many picks.
pub data Shortage { picks: Threads, yards: Map<Text, Int> }

spec fn threads_of(yarn: Text, winding: Winding, sett: Sett) -> Int {
  winding.runs.sum(run => if sett.stripes.get(run.stripe)?.yarn == yarn { run.threads } else { 0 })
}

// Whether `yards` is enough for a yarn's ends and picks. An end runs the length of the scarf and a
// pick its width, both with take-up, and each end has its waste. To keep them exact, lengths are
// in hundredths of an inch, multiplied by the threads in a thousand inches.
spec fn is_enough(yards: Int, ends: Int, picks: Int, plan: Plan, supply: Supply) -> Bool {
  end = plan.weft.threads() * 1000 * 110 + supply.waste * 100 * supply.density.units
  pick = plan.warp.threads() * 1000 * 110
  yards * 36 * 100 * supply.density.units >= ends * end + picks * pick
}

// There's enough of this yarn, if its stock is known.
pub spec fn Supply.has_enough(self, yarn: Text, plan: Plan) -> Bool {
  if @stock.get(yarn) is some(yards) {
    ends = threads_of(yarn, plan.warp, plan.reduced)
    picks = threads_of(yarn, plan.weft, plan.reduced)
    is_enough(yards, ends, picks, plan, self)
  }
}

// There's enough of every yarn in the sett whose stock is known.
pub spec fn Supply.is_enough_for(self, plan: Plan) -> Bool {
  every stripe in plan.reduced.stripes { @has_enough(stripe.yarn, plan) }
}

// These are the fewest yards to add to the yarn's stock, for there to be enough of it.
pub spec fn Supply.is_short_by(self, more: Int, yarn: Text, plan: Plan) -> Bool {
  ends = threads_of(yarn, plan.warp, plan.reduced)
  picks = threads_of(yarn, plan.weft, plan.reduced)
  @stock.get(yarn) is some(yards)
    and more > 0
    and is_enough(yards + more, ends, picks, plan, self)
    and not is_enough(yards + more - 1, ends, picks, plan, self)
}

// Each of the plan's yarns is listed with just the yards that it lacks, or else there's enough of
// it.
pub spec fn Supply.lacks(self, listed: Map<Text, Int>, plan: Plan) -> Bool {
  every stripe in plan.reduced.stripes {
    if listed.get(stripe.yarn) is some(more) {
      @is_short_by(more, stripe.yarn, plan) and not @has_enough(stripe.yarn, plan)
    } else {
      @has_enough(stripe.yarn, plan)
    }
  }
}

// Adding just those yards gives a stock that covers the plan.
pub proof fn adding_is_enough(had: Supply, listed: Map<Text, Int>, now: Supply, plan: Plan) {
  require had.lacks(listed, plan), now.density == had.density, now.waste == had.waste
  require every yarn, yards in now.stock {
    had.stock.get(yarn) is some(before) and yards == before + (listed.get(yarn) else 0)
  }

  claim now.is_enough_for(plan)
}

// Returns a Need for each yarn, in the sett's order.
pub fn needs(plan: Plan, supply: Supply) -> List<Need> {
  claim every stripe in plan.reduced.stripes {
    any need in result { need.yarn == stripe.yarn }
  }

  claim every need in result {
    any stripe in plan.reduced.stripes { need.yarn == stripe.yarn }
  }

  claim every need in result {
    need.ends == threads_of(need.yarn, plan.warp, plan.reduced)
      and need.picks == threads_of(need.yarn, plan.weft, plan.reduced)
      and need.in_stock == supply.stock.get(need.yarn)
  }

  claim every need in result {
    is_enough(need.yards, need.ends, need.picks, plan, supply)
      and not is_enough(need.yards - 1, need.ends, need.picks, plan, supply)
  }

  in_warp = threads_by_yarn(plan.warp, plan.reduced)
  in_weft = threads_by_yarn(plan.weft, plan.reduced)
  plan.reduced.yarns().map(yarn => {
    (ends, picks) = (in_warp.get(yarn) else 0, in_weft.get(yarn) else 0)
    yards = yards_for(ends, picks, plan, supply)
    Need { yarn, ends, picks, yards, in_stock: supply.stock.get(yarn) }
  })
}

pub fn Supply.covers(self, plan: Plan) -> Bool {
  claim result == @is_enough_for(plan)

  needs(plan, self).all(need => need.shortfall() == 0)
}

// Returns the yards that the weaver has to find of each yarn that's short.
pub fn Supply.shortfalls(self, plan: Plan) -> Map<Text, Int> {
  claim @lacks(result, plan)

  short = needs(plan, self).filter(need => need.shortfall() > 0)
  Map.of(short, need => (need.yarn, need.shortfall()))
}

fn threads_by_yarn(winding: Winding, sett: Sett) -> Map<Text, Int> {
  claim every yarn: Text { (result.get(yarn) else 0) == threads_of(yarn, winding, sett) }

  var totals = Map<Text, Int>()
  for run in winding.runs {
    totals.get_or_insert(sett.stripes[run.stripe].yarn, 0) += run.threads
  }

  totals
}

// Rounds up, and only once, so the answer is never short and never a whole yard over.
fn yards_for(ends: Int, picks: Int, plan: Plan, supply: Supply) -> Int {
  claim is_enough(result, ends, picks, plan, supply)
  claim not is_enough(result - 1, ends, picks, plan, supply)

  crossings = ends * plan.picks() + picks * plan.scarf.threads
  woven = crossings * 10 * (100 + take_up_percent)
  wasted = ends * supply.waste * supply.density.units
  (woven + wasted).ceil_div(36 * supply.density.units)
}
