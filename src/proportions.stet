// Compares how true two layouts' proportions are. This is done in whole numbers, since floats would
// put some layouts that are exactly at the limit over it.
import ./sett { Sett }

// The most that anything else about a layout is worth, in percentage points of its proportions.
const most_points = 5

// Reducing has moved this share of the repeat, `moved` parts in `whole`, from stripe to stripe.
pub data Shift { moved: Int, whole: Int } where whole > 0

pub fn shift(original: Sett, reduced: Sett) -> Shift {
  (old_repeat, new_repeat) = (original.repeat(), reduced.repeat())
  var moved = 0
  for at, before in original.stripes {
    gain = reduced.stripes[at].threads * old_repeat - before.threads * new_repeat
    copies = if original.is_pivot(at) { 1 } else { 2 }
    moved += copies * max(gain, 0)
  }

  Shift { moved, whole: old_repeat * new_repeat }
}

pub fn Shift.is_truer_than(self, other: Shift) -> Bool {
  i128(@moved) * other.whole < i128(other.moved) * @whole
}

pub fn Shift.is_close_to(self, truest: Shift) -> Bool {
  excess = i128(@moved) * truest.whole - i128(truest.moved) * @whole
  100 * excess <= most_points * i128(@whole) * truest.whole
}

test "exactly five points is close, and any more isn't" {
  truest = Shift { moved: 3, whole: 20 }
  expect Shift { moved: 200_000_000_000_000, whole: 1_000_000_000_000_000 }.is_close_to(truest)
  expect not Shift { moved: 200_000_000_000_001, whole: 1_000_000_000_000_000 }.is_close_to(truest)
}
