// A layout's distortion is how far off its proportions are: the share of the repeat that reducing
// has taken from some stripes and given to others. The less it is, the truer the layout.
//
// `defined` says what it is, for claims. The code works it out in two ways, and needs both:
// - `exact` is for the limit of five points, since floats would put some layouts that are exactly
//   at the limit over it.
// - `in_floats` is for weighing against the repeat's size, and for printing. Its rounding errors
//   decide ties and the last printed digit, so dividing `exact` out would change some plans.
import ./plan { Plan }
import ./sett { Sett }

// The most that anything else about a layout is worth, in percentage points of its proportions.
const most_points = 5

// This is `parts` in `whole` of the repeat.
pub data Distortion { parts: Int, whole: Int } where whole > 0

// The same for claims, whose numbers have no limit.
pub spec data Fraction { parts: Int, whole: Int }

pub spec fn Distortion.fraction(self) -> Fraction { Fraction { parts: @parts, whole: @whole } }

// It's all that the stripes have gained in their shares of the repeat.
pub spec fn defined(original: Sett, reduced: Sett) -> Fraction {
  opaque

  claim result.whole > 0

  Fraction {
    parts: range_list(0, original.stripes.size).sum(at => gained_by(at, original, reduced)),
    whole: repeat_of(original) * repeat_of(reduced),
  }
}

pub spec fn of(plan: Plan) -> Fraction { defined(plan.original, plan.reduced) }

spec fn gained_by(at: Int, original: Sett, reduced: Sett) -> Int {
  (was, now) = (original.stripes.get(at)?.threads else 0, reduced.stripes.get(at)?.threads else 0)
  gain = max(now * repeat_of(original) - was * repeat_of(reduced), 0)
  if at == 0 or at == original.stripes.size - 1 { gain } else { 2 * gain }
}

spec fn repeat_of(sett: Sett) -> Int {
  claim result > 0

  2 * sett.stripes.sum(stripe => stripe.threads)
    - sett.stripes[0].threads
    - sett.stripes[sett.stripes.size - 1].threads
}

// `distortion` is at most this many percentage points above `other`.
pub spec fn is_within(points: Int, distortion: Fraction, other: Fraction) -> Bool {
  opaque
  100 * distortion.parts * other.whole
    <= (100 * other.parts + points * other.whole) * distortion.whole
}

// Whatever is close to the truest is at least as close to any that's less true.
pub proof fn carries_over(points: Size, distortion: Fraction, truest: Fraction, other: Fraction) {
  require distortion.whole > 0, truest.whole > 0, other.whole > 0
  claim if is_within(points, distortion, truest) and is_within(0, truest, other) {
    is_within(points, distortion, other)
  }
}

pub fn exact(original: Sett, reduced: Sett) -> Distortion {
  claim result.fraction() == defined(original, reduced)

  (old_repeat, new_repeat) = (original.repeat(), reduced.repeat())
  var parts = 0
  for at, before in original.stripes {
    invariant parts == range_list(0, at).sum(stripe => gained_by(stripe, original, reduced))

    gain = reduced.stripes[at].threads * old_repeat - before.threads * new_repeat
    copies = if original.is_pivot(at) { 1 } else { 2 }
    parts += copies * max(gain, 0)
  }

  Distortion { parts, whole: old_repeat * new_repeat }
}

pub fn Distortion.is_truer_than(self, other: Distortion) -> Bool {
  claim result == not is_within(0, other.fraction(), @fraction())

  i128(@parts) * other.whole < i128(other.parts) * @whole
}

pub fn Distortion.is_close_to(self, truest: Distortion) -> Bool {
  claim result == is_within(5, @fraction(), truest.fraction())

  excess = i128(@parts) * truest.whole - i128(truest.parts) * @whole
  100 * excess <= most_points * i128(@whole) * truest.whole
}

// Returns a share from 0 to 1. Reordering this arithmetic would change its rounding errors.
pub fn in_floats(plan: Plan) -> F64 {
  (old_repeat, new_repeat) = (F64(plan.original.repeat()), F64(plan.reduced.repeat()))
  var change = 0.0
  for at, before in plan.original.stripes {
    after = plan.reduced.stripes[at]
    copies = if plan.original.is_pivot(at) { 1.0 } else { 2.0 }
    change += copies * (F64(after.threads) / new_repeat - F64(before.threads) / old_repeat).abs()
  }

  change / 2.0  // Each change was counted once as a loss and once as a gain.
}
