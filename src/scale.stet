// Makes a sett smaller. Every count goes through one function that never decreases, which is what
// keeps the stripes in order. Handing out spare threads one stripe at a time would not.
import ./sett { Sett, Stripe, Threads, parse }
import ./unit { Unit }

// A scale is in millionths, which is fine enough to step the widest stripe a thread at a time.
pub const full_size = 1_000_000

pub type Scale = Int where 0 <= it <= full_size

// The same yarns come in the same order, and none has grown, except to fill its last pair. A stripe
// that was at least as wide as another still is, so equal stripes are still equal.
pub spec fn is_reduction(original: Sett, reduced: Sett, unit: Unit) -> Bool {
  before = original.stripes
  after = reduced.stripes
  after.size == before.size
    and (every at in 0..before.size {
      after[at].yarn == before[at].yarn
        and 1 <= after[at].threads <= filled(before[at].threads, unit)
    })
    and (every a in 0..before.size {
      every b in 0..before.size {
        if before[a].threads >= before[b].threads { after[a].threads >= after[b].threads }
      }
    })
}

spec fn filled(threads: Int, unit: Unit) -> Int {
  if unit == :pair and threads % 2 != 0 { threads + 1 } else { threads }
}

// Each stripe is within half a unit of its exact share, with halves going up, unless it was held at
// `thinnest`, or wasn't reduced because it was no wider than that.
pub spec fn is_in_proportion(
  original: Sett,
  reduced: Sett,
  scale: Scale,
  thinnest: Threads,
  unit: Unit,
) -> Bool {
  reduced.stripes.size == original.stripes.size and every at in 0..original.stripes.size {
    is_fair_share(original.stripes[at].threads, reduced.stripes[at].threads, scale, thinnest, unit)
  }
}

spec fn is_fair_share(
  before: Threads,
  after: Threads,
  scale: Scale,
  thinnest: Threads,
  unit: Unit,
) -> Bool {
  floor = filled(min(before, thinnest), unit)
  excess = after * full_size - before * scale
  half = unit.threads * full_size / 2
  after >= floor and -half < excess and (excess <= half or after == floor)
}

// A stripe's exact share with halves rounded up, or else the least that it may have.
pub spec fn share(stripe: Stripe, scale: Int, thinnest: Int, unit: Unit) -> Int {
  nearest = match unit {
    :single => (2 * stripe.threads * scale + full_size) / (2 * full_size)
    :pair => 2 * ((stripe.threads * scale + full_size) / (2 * full_size))
  }

  max(nearest, filled(min(stripe.threads, thinnest), unit))
}

pub fn reduce(sett: Sett, scale: Scale, thinnest: Threads, unit: Unit) -> Sett {
  claim is_reduction(sett, result, unit)
  claim is_in_proportion(sett, result, scale, thinnest, unit)
  claim every at, stripe in sett.stripes {
    result.stripes[at].threads == share(stripe, scale, thinnest, unit)
  }

  claim if unit == :pair { result.is_in_pairs() }
  claim if scale == full_size and (unit == :single or sett.is_in_pairs()) { result == sett }

  Sett {
    stripes: sett.stripes.map(stripe => Stripe {
      yarn: stripe.yarn,
      threads: reduce_count(stripe.threads, scale, thinnest, unit),
    }),
  }
}

fn reduce_count(threads: Threads, scale: Scale, thinnest: Threads, unit: Unit) -> Threads {
  max(rounded(threads, scale, unit), unit.at_least(min(threads, thinnest)))
}

// Returns what plain rounding would make of a count, which may be 0.
pub fn rounded(threads: Threads, scale: Scale, unit: Unit) -> Int { unit.nearest(threads * scale) }

test "counts are rounded, and thin lines are held" {
  original = parse("K/4 R72 W1 G25 Y/6")
  expect reduce(original, 500_000, 2, :single).notation() == "K/2 R36 W1 G13 Y/3"
  expect reduce(original, 100_000, 2, :single).notation() == "K/2 R7 W1 G3 Y/2"
  expect reduce(original, 100_000, 1, :single).notation() == "K/1 R7 W1 G3 Y/1"
  expect reduce(original, 0, 5, :single).notation() == "K/4 R5 W1 G5 Y/5"
}

test "in pairs, counts go to the nearest even number, and thin lines are held at one" {
  original = parse("K/4 R72 W1 G25 Y/6")
  expect reduce(original, full_size, 2, :pair).notation() == "K/4 R72 W2 G26 Y/6"
  expect reduce(original, 500_000, 2, :pair).notation() == "K/2 R36 W2 G12 Y/4"
  expect reduce(original, 499_999, 2, :pair).notation() == "K/2 R36 W2 G12 Y/2"
  expect reduce(original, 0, 1, :pair).notation() == "K/2 R2 W2 G2 Y/2"
  expect reduce(original, 0, 5, :pair).notation() == "K/4 R6 W2 G6 Y/6"
  expect reduce(parse("K99999 R100000"), full_size, 2, :pair).notation() == "K/100000 R/100000"
}
