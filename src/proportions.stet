// Compares how true two layouts' proportions are. This is done in whole numbers, since floats would
// put some layouts that are exactly at the limit over it.
import ./sett { Sett }

// The most that anything else about a layout is worth, in percentage points of its proportions.
const most_points = 5

// Reducing has moved this share of the repeat, `moved` parts in `whole`, from stripe to stripe.
pub data Shift { moved: Int, whole: Int } where whole > 0

// The same for claims, whose numbers have no limit.
pub spec data Fraction { parts: Int, whole: Int }

pub spec fn Shift.exact(self) -> Fraction { Fraction { parts: @moved, whole: @whole } }

// How far off the proportions are: all that the stripes have gained in their shares of the repeat.
pub spec fn off_by(original: Sett, reduced: Sett) -> Fraction {
  opaque

  claim result.whole > 0

  Fraction {
    parts: range_list(0, original.stripes.size).sum(at => gained_by(at, original, reduced)),
    whole: repeat_of(original) * repeat_of(reduced),
  }
}

spec fn gained_by(at: Int, original: Sett, reduced: Sett) -> Int {
  (was, now) = (original.stripes.get(at)?.threads else 0, reduced.stripes.get(at)?.threads else 0)
  gain = max(now * repeat_of(original) - was * repeat_of(reduced), 0)
  if at == 0 or at == original.stripes.size - 1 { gain } else { 2 * gain }
}

spec fn repeat_of(sett: Sett) -> Int {
  claim result > 0

  2 * sett.stripes.sum(stripe => stripe.threads)
    - sett.stripes[0].threads
    - sett.stripes[sett.stripes.size - 1].threads
}

// `off` is at most this many percentage points above `other`.
pub spec fn is_within(points: Int, off: Fraction, other: Fraction) -> Bool {
  opaque
  100 * off.parts * other.whole <= (100 * other.parts + points * other.whole) * off.whole
}

// Whatever is close to the truest is at least as close to any that's less true.
pub proof fn carries_over(points: Size, off: Fraction, truest: Fraction, other: Fraction) {
  require off.whole > 0, truest.whole > 0, other.whole > 0
  claim if is_within(points, off, truest) and is_within(0, truest, other) {
    is_within(points, off, other)
  }
}

pub fn shift(original: Sett, reduced: Sett) -> Shift {
  claim result.exact() == off_by(original, reduced)

  (old_repeat, new_repeat) = (original.repeat(), reduced.repeat())
  var moved = 0
  for at, before in original.stripes {
    invariant moved == range_list(0, at).sum(stripe => gained_by(stripe, original, reduced))

    gain = reduced.stripes[at].threads * old_repeat - before.threads * new_repeat
    copies = if original.is_pivot(at) { 1 } else { 2 }
    moved += copies * max(gain, 0)
  }

  Shift { moved, whole: old_repeat * new_repeat }
}

pub fn Shift.is_truer_than(self, other: Shift) -> Bool {
  claim result == not is_within(0, other.exact(), @exact())

  i128(@moved) * other.whole < i128(other.moved) * @whole
}

pub fn Shift.is_close_to(self, truest: Shift) -> Bool {
  claim result == is_within(5, @exact(), truest.exact())

  excess = i128(@moved) * truest.whole - i128(truest.moved) * @whole
  100 * excess <= most_points * i128(@whole) * truest.whole
}

test "exactly five points is close, and any more isn't" {
  truest = Shift { moved: 3, whole: 20 }
  expect Shift { moved: 200_000_000_000_000, whole: 1_000_000_000_000_000 }.is_close_to(truest)
  expect not Shift { moved: 200_000_000_000_001, whole: 1_000_000_000_000_000 }.is_close_to(truest)
}
