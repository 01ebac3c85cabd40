import ./edges
import ./samples { SmallCounts, sett_of }
import ./sett { parse }
import ./unit { Unit }
import ./yardage

type Width = Int where 1 <= it <= 400
type Few = Int where 1 <= it <= 3

fn fitted(text: Str, scarf: Scarf) -> Text { fit(parse(text), scarf).reduced.notation() }

test "a sett that fits is left alone" {
  expect fitted("K/4 R24 K24 Y/4", Scarf { threads: 140 }) == "K/4 R24 K24 Y/4"
}

test "a large sett is reduced, and keeps its thin lines" {
  expect fitted("K/2 R96 K96 Y/2", Scarf { threads: 102 }) == "K/2 R20 K20 Y/2"
  expect fitted("K/2 R96 K96 Y/2", Scarf { threads: 120, repeats: 2 }) == "K/2 R12 K12 Y/2"
}

test "the center is the pivot that puts the edges in a broad stripe" {
  // Centered on the other pivot, each width would end on a thin line or a sliver.
  expect fitted("R/60 W2 K2 G/30", Scarf { threads: 188 }) == "R/60 W2 K2 G/30"
  expect fitted("R/60 W2 K2 G/30", Scarf { threads: 158 }) == "G/30 K2 W2 R/60"
}

test "a sett that only just fits is reduced, to move a thin line in from the edges" {
  plan = fit(parse("K/4 R24 K24 Y/4"), Scarf { threads: 108 })
  expect plan.reduced.notation() == "K/3 R21 K21 Y/3"
  expect plan.warp.runs[0].threads == 7 and edges.worse_edge(plan) == :broad_stripe
}

test "a small check isn't changed for the sake of its edges" {
  expect fitted("K/4 W/4", Scarf { threads: each(200..205) }) == "K/4 W/4"
}

test "the weaver can choose the center" {
  original = parse("K/4 R24 K24 Y/4")
  expect fit(original, Scarf { threads: 140 }, :first).reduced.notation() == "K/4 R24 K24 Y/4"
  expect fit(original, Scarf { threads: 140 }, :last).reduced.notation() == "Y/4 K24 R24 K/4"
}

test "a scarf that's too narrow is refused, with the width that would do" {
  expect fitted("K/4 R24 K24 Y/4", Scarf { threads: 13 }) fails TooNarrow { threads_needed: 14 }
  expect fitted("K/4 R24 K24 Y/4", Scarf { threads: 14 }) == "K/2 R2 K2 Y/2"
  expect fitted("K/4 R24 K24 Y/4", Scarf { threads: 7, thinnest: 1 }) == "K/1 R1 K1 Y/1"
}

test "a scarf is refused only if the thinnest stripes don't fit" (
  counts: SmallCounts,
  threads: Width,
  repeats: Few,
  thinnest: Few,
) {
  thin = counts.map(count => min(count, thinnest))
  (first, last) = (thin[0], thin[thin.size - 1])
  repeat = first + last + 2 * thin[1..thin.size - 1].sum()
  needed = max(repeat + min(first, last), repeats * repeat)

  _ = fit(sett_of(counts), Scarf { threads, repeats, thinnest }) catch e {
    expect e.threads_needed == needed and needed > threads
    return
  }

  expect needed <= threads
}

test "in pairs, a scarf has to hold the thinnest stripes in pairs" {
  scarf = Scarf { threads: 24, thinnest: 3, unit: :pair }
  expect fitted("W1 B25 G13 R3", scarf) == "R/4 G4 B4 W/2"
  expect fitted("W1 B25 G13 R3", Scarf { ..scarf, threads: 22 }) fails TooNarrow {
    threads_needed: 24,
  }
}

test "the stock can decide which pivot is in the center" {
  // The center's yarn has 120 of the 200 ends, and takes 484 yards to the other's 384.
  (original, scarf) = (parse("K/40 R/40"), Scarf { threads: 200, picks: 1200 })
  expect fit(original, scarf).reduced == original

  var supply = Supply { density: 20, waste: 24, stock: Map() }
  supply.stock["K"] = 400
  expect fit_to_stock(original, scarf, :either, supply)?.reduced == original.flipped()

  supply.stock["R"] = 400
  expect fit_to_stock(original, scarf, :either, supply) is none
}

// Returns the largest scale at which there's a plan, a binary digit at a time.
fn top_scale(sett: Sett, scarf: Scarf) -> Scale {
  var top: Scale = 0
  for bit in reverse 0..20 {
    if Scale.of(top + (1 << bit)) is some(scale) and plan_at(sett, scale, scarf) is not none {
      top = scale
    }
  }

  top
}

fn model_scale(top: Scale, step: Step) -> Scale { top - top * step / 600 }

// Returns none if the sett doesn't fit with that pivot in the center.
fn tried_layout(original: Sett, scarf: Scarf, is_on_last: Bool, step: Step) -> Plan? {
  centered = if is_on_last { original.flipped() } else { original }
  plan_at(centered, model_scale(top_scale(centered, scarf), step), scarf)
}

fn tried_layouts(original: Sett, scarf: Scarf, center: Center) -> List<Plan> {
  var layouts = List<Plan>()
  for (centered, barred) in [(original, Center.last), (original.flipped(), Center.first)] {
    if center == barred { continue }
    top = top_scale(centered, scarf)
    for step in 0..=200 {
      if plan_at(centered, model_scale(top, step), scarf) is some(layout) { layouts.push(layout) }
    }
  }

  layouts
}

// A model of the distortion, in percentage points, as a numerator and a denominator.
fn model_distortion(layout: Plan) -> (i128, i128) {
  (was, now) = (whole_repeat(layout.original), whole_repeat(layout.reduced))
  (was_total, now_total) = (was.sum(), now.sum())
  var change = 0
  for at in 0..was.size { change += (now[at] * was_total - was[at] * now_total).abs() }
  (50 * change, was_total * now_total)
}

fn whole_repeat(sett: Sett) -> List<Int> {
  counts: List<Int> = sett.stripes.map(stripe => Int(stripe.threads))
  counts + counts[1..counts.size - 1].reversed()
}

fn is_within_five(points: (i128, i128), other: (i128, i128)) -> Bool {
  points.0 * other.1 <= (other.0 + 5 * other.1) * points.1
}

// Sets aside each layout that's off by over five points more than some other.
fn true_enough(layouts: [Plan]) -> List<Plan> {
  all_points = Set.of(layouts.map(layout => model_distortion(layout)))
  layouts.filter(layout => {
    points = model_distortion(layout)
    all_points.all(other => is_within_five(points, other))
  })
}

// A slow model of the choice. Of equally good layouts, it takes the first.
fn model_choice(layouts: [Plan]) -> Plan? {
  var best: Plan? = none
  for layout in true_enough(layouts) {
    if best is some(rival) and not looks.is_better(layout, rival) { continue }
    best = layout
  }

  best
}

fn just_enough_for(layout: Plan) -> Supply {
  var supply = Supply { density: 1, waste: 24, stock: Map() }
  for need in yardage.needs(layout, supply) { supply.stock[need.yarn] = need.yards }
  supply
}

test "the choice is the model's" (
  counts: SmallCounts,
  threads: Width,
  repeats: Few,
  thinnest: Few,
  center: Center,
) {
  unit = each(Unit.all)
  original = sett_of(counts)
  scarf = Scarf { threads: unit.at_least(threads), repeats, thinnest, unit }
  expected = model_choice(tried_layouts(original, scarf, center)) else return
  expect fit(original, scarf, center) == expected
}

// Generated setts seldom have the thin lines that bring the limit into play.
test "the choice is the model's for a real tartan, whatever limits the red" {
  original = parse("R72 B8 K12 Y2 K4 W4 K4 G16 R8 K4 R4 W2")
  scarf = Scarf { threads: each(80, 96, 104, 114), picks: 120, unit: each(Unit.all) }
  center = each(Center.all)
  layouts = tried_layouts(original, scarf, center)
  expect fit(original, scarf, center) == model_choice(layouts)

  for yards in 30..70 by 3 {
    supply = Supply { density: 12, waste: 24, stock: Map.of_pairs([("R", yards)]) }
    covered = layouts.filter(layout => supply.covers_plan(layout))
    expect fit_to_stock(original, scarf, center, supply) == model_choice(covered)
  }
}

test "a good edge is worth exactly five points" {
  // Each is 5% off, where another layout isn't off at all. Floats make both a little over 5%.
  expect fitted("K8 R2", Scarf { threads: 17 }) == "K/6 R/2"
  expect fitted("K8 R2 Y8", Scarf { threads: 53 }) == "K/6 R2 Y/6"
}

test "a stock that's just enough for one of the layouts gets the best that it covers" (
  counts: SmallCounts,
  threads: Width,
  picks: Width,
  step: Step,
  is_on_last: Bool,
) {
  unit = each(Unit.all)
  original = sett_of(counts)
  scarf = Scarf { threads: unit.at_least(threads), picks: unit.at_least(picks), unit }
  layout = tried_layout(original, scarf, is_on_last, step) else return

  supply = just_enough_for(layout)
  covered = tried_layouts(original, scarf, :either).filter(other => supply.covers_plan(other))
  expect fit_to_stock(original, scarf, :either, supply) is some(found)
    and supply.covers_plan(found)
    and found == model_choice(covered)
    and is_within_five(model_distortion(found), model_distortion(layout))
}

// The claims would allow two thirds of the largest scale every time, so this asks for a reason.
test "a larger layout is passed over only for something that's gained" (
  counts: SmallCounts,
  threads: Width,
  repeats: Few,
  thinnest: Few,
  step: Step,
  is_on_last: Bool,
) {
  unit = each(Unit.all)
  original = sett_of(counts)
  scarf = Scarf { threads: unit.at_least(threads), repeats, thinnest, unit }
  layout = tried_layout(original, scarf, is_on_last, each(0, step)) else return
  chosen = fit(original, scarf)

  expect is_within_five(model_distortion(chosen), model_distortion(layout))
  if not true_enough(tried_layouts(original, scarf, :either)).has(layout) { return }

  expect Int(edges.worse_edge(chosen)) <= Int(edges.worse_edge(layout))
  if edges.worse_edge(chosen) != edges.worse_edge(layout) { return }
  if layout.reduced == layout.original { expect chosen.reduced == chosen.original }

  // Each 1% of truer proportions is worth 4% of the repeat, and so are equal sides or even edges.
  is_uneven = looks.has_odd_thread(layout) or looks.has_odd_edges(layout)
  lost = 1.0 - F64(chosen.reduced.repeat()) / F64(layout.reduced.repeat())
  gained = distortion.in_floats(layout)
    - distortion.in_floats(chosen)
    + if is_uneven { 0.01 } else { 0.0 }
  if lost > 0.0 { expect lost <= 4.0 * gained }
}
