// Makes a sett smaller. Every count goes through one function that never decreases, which is what
// keeps the stripes in order. Handing out spare threads one stripe at a time would not.
import ./sett { Sett, Stripe, Threads, parse }

// A scale is in millionths, which is fine enough to step the widest stripe a thread at a time.
pub const full_size = 1_000_000

pub type Scale = Int where 0 <= it <= full_size

// The same yarns come in the same order, and none has grown. A stripe that was at least as wide as
// another still is, so equal stripes are still equal.
pub spec fn is_reduction(original: Sett, reduced: Sett) -> Bool {
  before = original.stripes
  after = reduced.stripes
  after.size == before.size
    and (every at in 0..before.size {
      after[at].yarn == before[at].yarn and 1 <= after[at].threads <= before[at].threads
    })
    and (every a in 0..before.size {
      every b in 0..before.size {
        if before[a].threads >= before[b].threads { after[a].threads >= after[b].threads }
      }
    })
}

// Each stripe is within half a thread of its exact share, unless it was held at `thinnest`, or
// left alone because it was no wider than that.
pub spec fn is_in_proportion(
  original: Sett,
  reduced: Sett,
  scale: Scale,
  thinnest: Threads,
) -> Bool {
  reduced.stripes.size == original.stripes.size and every at in 0..original.stripes.size {
    is_fair_share(original.stripes[at].threads, reduced.stripes[at].threads, scale, thinnest)
  }
}

spec fn is_fair_share(before: Threads, after: Threads, scale: Scale, thinnest: Threads) -> Bool {
  floor = min(before, thinnest)
  excess = after * full_size - before * scale
  after >= floor and -full_size <= 2 * excess and (2 * excess <= full_size or after == floor)
}

// A stripe's exact share with halves rounded up, or else the least that it may have.
pub spec fn share(stripe: Stripe, scale: Int, thinnest: Int) -> Int {
  max((2 * stripe.threads * scale + full_size) / (2 * full_size), min(stripe.threads, thinnest))
}

pub fn reduce(sett: Sett, scale: Scale, thinnest: Threads) -> Sett {
  claim is_reduction(sett, result)
  claim is_in_proportion(sett, result, scale, thinnest)
  claim every at, stripe in sett.stripes {
    result.stripes[at].threads == share(stripe, scale, thinnest)
  }

  claim if scale == full_size { result == sett }

  Sett {
    stripes: sett.stripes.map(stripe => Stripe {
      yarn: stripe.yarn,
      threads: reduce_count(stripe.threads, scale, thinnest),
    }),
  }
}

fn reduce_count(threads: Threads, scale: Scale, thinnest: Threads) -> Threads {
  max(rounded(threads, scale), min(threads, thinnest))
}

// Returns what plain rounding would make of a count, which may be 0.
pub fn rounded(threads: Threads, scale: Scale) -> Int {
  (threads * scale + full_size / 2) / full_size
}

test "counts are rounded, and thin lines are held" {
  original = parse("K/4 R72 W1 G25 Y/6")
  expect reduce(original, 500_000, 2).notation() == "K/2 R36 W1 G13 Y/3"
  expect reduce(original, 100_000, 2).notation() == "K/2 R7 W1 G3 Y/2"
  expect reduce(original, 100_000, 1).notation() == "K/1 R7 W1 G3 Y/1"
  expect reduce(original, 0, 5).notation() == "K/4 R5 W1 G5 Y/5"
}
