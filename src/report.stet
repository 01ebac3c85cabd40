// Words the plan for the weaver.
import unicode
import unicode/wrapping
import ./design { Design, Findings }
import ./distortion
import ./edges
import ./ending { Verdict }
import ./looks
import ./measure { Density }
import ./plan { Plan }
import ./scale
import ./sett { Sett, Threads }
import ./unit { Unit }
import ./winding { Winding }
import ./yardage { PlanShortage, Supply, needs, take_up_percent }

const line_width = 72.0

const changed_for_stock =
  "The best-looking layout needs more yarn than you have, so here is one that doesn't.\n"

const odd_first_stripe = "The first stripe is odd, so start its shuttle from the other side.\n"

pub fn describe(design: Design) -> Text {
  // It says that the layout was changed to suit the stock only if the stock does cover it.
  proved require if design.findings?.passed_over is not none { design.is_covered() }

  plan = design.plan
  var sections: List<Text> = [
    stripe_table(plan),
    layout(plan),
    winding_list(plan.reduced, plan.warp, plan.scarf.unit),
  ]
  if design.findings is some(found) {
    sections.push(weft_order(plan, found))
    sections.push(yarn_table(plan, found.supply))
    if found.passed_over is some(shortage) {
      reason = shortage_lines("With the best-looking layout and", shortage, plan)
      sections.insert(0, changed_for_stock + reason)
    }
  }

  sections.join("\n")
}

// Sets each stripe's new count beside its old one, and marks those that would have been too thin.
fn stripe_table(plan: Plan) -> Text {
  var rows: List<List<Text>> = [["Yarn", "Was", "Now"]]
  for at, before in plan.original.stripes {
    after = plan.reduced.stripes[at]
    is_held = after.threads > scale.rounded(before.threads, plan.scale, plan.scarf.unit)
    note = if is_held { "thin line kept" } else { "" }
    rows.push([before.yarn, "{before.threads}", "{after.threads}", note])
  }

  rows.push(["Repeat", "{plan.original.repeat()}", "{plan.reduced.repeat()}"])
  "Sett, from the center out: {plan.reduced.notation()}\n"
    + unicode.format_table(rows, [:left, :right, :right])
}

fn layout(plan: Plan) -> Text {
  repeats = F64(plan.scarf.threads) / F64(plan.reduced.repeat())
  percent = 100.0 * distortion.in_floats(plan)
  edge_remark = match edges.worse_edge(plan) {
    :broad_stripe => "The edges fall in a broad stripe."
    :thin_line =>
      "An edge falls on a narrow stripe. Another width or number of repeats may avoid that."
    :sliver =>
      "An edge cuts a stripe to a sliver. Another width or number of repeats may avoid that."
  }

  symmetry = if looks.has_odd_thread(plan) {
    "The right side has one thread more than the left."
  } else if looks.has_odd_edges(plan) {
    "The two sides match exactly.\nEach edge has a single thread left over from the pairs."
  } else {
    "The two sides match exactly."
  }

  """
    The scarf is {repeats.to_fixed(2)} repeats wide, and its proportions are off by {percent.to_fixed(1)}%.
    {edge_remark}
    {symmetry}

    """
}

// Lists the warp a stripe to a line, with a running total to check the count against.
fn winding_list(sett: Sett, warp: Winding, unit: Unit) -> Text {
  var rows: List<List<Text>> = match unit {
    :single => [["Yarn", "Wind", "Total"]]
    :pair => [["Yarn", "Wind", "Pairs", "Total"]]
  }

  var total = 0
  for at, run in warp.runs {
    total += run.threads
    whole = sett.stripes[run.stripe]
    note = if at == warp.center {
      "center"
    } else if run.threads < whole.threads {
      "cut from {whole.threads}"
    } else if sett.is_pivot(run.stripe) {
      "pivot"
    } else {
      ""
    }

    rows.push(match unit {
      :single => [whole.yarn, "{run.threads}", "{total}", note]
      :pair => [whole.yarn, "{run.threads}", as_pairs(run.threads), "{total}", note]
    })
  }

  "Warp: {total} threads, from left to right\n" + match unit {
    :single => unicode.format_table(rows, [:left, :right, :right])
    :pair => unicode.format_table(rows, [:left, :right, :right, :right])
  }
}

fn as_pairs(threads: Int) -> Text {
  if threads % 2 == 0 { "{threads / 2}" } else { "{threads / 2}+1" }
}

// The weft is several times as long a list as the warp, so it's set as a paragraph.
fn weft_order(plan: Plan, found: Findings) -> Text {
  picks = plan.picks()
  words = plan.weft.runs.map(run => "{plan.reduced.stripes[run.stripe].yarn}{run.threads}")
  lines = wrapping.at_spaces(words.join(" "), line_width, line => F64(line.size))
  shuttle = if plan.scarf.unit.splits(plan.weft.runs[0].threads) { odd_first_stripe } else { "" }
  remark = weft_remark(found.ending.verdict, picks, found.supply.density)
  reason = found.ending.ruled_out.map(shortage => shortage_lines("At", shortage, plan)) else ""
  "Weft: {picks} picks, from top to bottom\n" + lines.join("\n") + "\n" + remark + reason + shuttle
}

// Gives a line to each yarn that would be short, in the order of the printed plan's yarn table.
fn shortage_lines(opening: Str, shortage: PlanShortage, printed: Plan) -> Text {
  var lines = ""
  for yarn in printed.reduced.yarns() {
    yards = shortage.yards_by_yarn.get(yarn) else continue
    noun = if yards == 1 { "yard" } else { "yards" }
    lines.add("{opening} {shortage.picks} picks, {yarn} would be short by {yards} {noun}.\n")
  }

  lines
}

fn weft_remark(verdict: Verdict, picks: Threads, density: Density) -> Text {
  match verdict {
    :too_short(needed) => "This weft is too short to hold every stripe whole on both sides.\n"
      + "That takes {needed} picks.\n"
    :good => ""
    :poor(some(shorter), some(longer)) =>
      "The weft ends poorly. It would end well at {shorter} or {longer} picks.\n"
    :poor(some(only), none) | :poor(none, some(only)) =>
      "The weft ends poorly. It would end well at {only} picks.\n"
    :poor(none, none) => "The weft ends poorly.\n"
    :moved(from) => {
      tenths = measure.tenths_of_inch(picks, density)
      inches = "{tenths / 10}.{tenths % 10}"
      "The weft was moved from {from} picks to end well. It's now {inches} inches.\n"
    }
  }
}

fn yarn_table(plan: Plan, supply: Supply) -> Text {
  var rows: List<List<Text>> = [["Yarn", "Ends", "Picks", "Yards", "Stock"]]
  for need in needs(plan, supply) {
    stock = if need.in_stock is some(yards) { "{yards}" } else { "?" }
    note = if need.yards_short() > 0 { "short by {need.yards_short()}" } else { "" }
    rows.push([need.yarn, "{need.ends}", "{need.picks}", "{need.yards}", stock, note])
  }

  "Yarn, with {take_up_percent}% take-up and {supply.waste} inches of loom waste\n"
    + unicode.format_table(rows, [:left, :right, :right, :right, :right])
}
