import ./plan { Scarf, plan_at }
import ./samples { SmallCounts, sett_of }
import ./scale { Scale }

test "exactly five points is close, and any more isn't" {
  (truest, whole) = (Distortion { parts: 3, whole: 20 }, 1_000_000_000_000_000)
  expect Distortion { parts: 200_000_000_000_000, whole }.is_close_to(truest)
  expect not Distortion { parts: 200_000_000_000_001, whole }.is_close_to(truest)
}

test "the floats differ from the exact distortion only by rounding" (
  counts: SmallCounts,
  scale: Scale,
) {
  scarf = Scarf { threads: 2 * counts.sum(count => Int(count)), thinnest: each(1, 2) }
  plan = plan_at(sett_of(counts), scale, scarf) else panic("the sett fits")
  found = exact(plan.original, plan.reduced)
  expect (in_floats(plan) - F64(found.parts) / F64(found.whole)).abs() < 1e-12
}
