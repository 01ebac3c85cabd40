// Mirrors a sett across a given number of threads, with its first pivot in the middle.
import ./sett { Sett, Threads }

// Neighboring threads of one stripe. `stripe` is its position in the sett.
pub data Run { stripe: Size, threads: Threads }

// The runs from one edge to the other. `center` is the position of the middle one.
pub data Winding { runs: List<Run>, center: Size } where center < runs.size

pub spec fn Winding.threads(self) -> Int { @runs.sum(run => run.threads) }

// Each run is followed by a neighbor in the sett, so a pivot is never followed by itself. No run
// is wider than its stripe, and only the two at the edges may be narrower.
pub spec fn Winding.follows(self, sett: Sett) -> Bool {
  (every run in @runs {
    run.stripe < sett.stripes.size and run.threads <= sett.stripes[run.stripe].threads
  })
    and (every at in 1..@runs.size { (@runs[at].stripe - @runs[at - 1].stripe).abs() == 1 })
    and (every at in 1..@runs.size - 1 { is_whole(@runs[at], sett, @runs[at].stripe) })
}

// The pattern turns back at each pivot, and nowhere else.
pub spec fn Winding.turns_at_pivots(self, sett: Sett) -> Bool {
  every at in 1..@runs.size - 1 {
    (@runs[at - 1].stripe == @runs[at + 1].stripe)
      == (@runs[at].stripe == 0 or @runs[at].stripe == sett.stripes.size - 1)
  }
}

// The first pivot has as many threads on its left as on its right, or one fewer, and the same
// stripes on both sides.
pub spec fn Winding.is_centered(self) -> Bool {
  left = @runs[..@center].sum(run => run.threads)
  right = @runs[@center + 1..].sum(run => run.threads)
  @runs[@center].stripe == 0
    and 0 <= right - left <= 1
    and every step in 1..min(@center + 1, @runs.size - @center) {
      @runs[@center - step].stripe == @runs[@center + step].stripe
    }
}

// The two sides are the same, run for run, so the two outermost are equal.
pub spec fn Winding.is_mirrored(self) -> Bool {
  @runs.size == 2 * @center + 1 and every at, run in @runs { run == @runs[@runs.size - 1 - at] }
}

// Every run is even, except perhaps the two outermost, and the two sides are the same.
pub spec fn Winding.is_in_pairs(self) -> Bool {
  @is_mirrored()
    and @runs[@center].threads % 2 == 0
    and every at in 1..@runs.size - 1 { @runs[at].threads % 2 == 0 }
}

// Going out from the center, either way, the first runs are all of the sett's stripes, uncut.
pub spec fn Winding.shows_all_of(self, sett: Sett) -> Bool {
  sett.stripes.size <= min(@center + 1, @runs.size - @center)
    and every stripe in 0..sett.stripes.size {
      is_whole(@runs[@center - stripe], sett, stripe)
        and is_whole(@runs[@center + stripe], sett, stripe)
    }
}

spec fn is_whole(run: Run, sett: Sett, stripe: Int) -> Bool {
  run.stripe == stripe
    and 0 <= stripe < sett.stripes.size
    and run.threads == sett.stripes[stripe].threads
}

// A run, for claims, whose numbers have no limit.
pub spec data End { stripe: Int, threads: Int }

pub spec fn Run.as_end(self) -> End { End { stripe: @stripe, threads: @threads } }

// Where a side of this many threads ends.
pub spec fn end_of(sett: Sett, room: Int) -> End { end_from(sett, 1, room) }

// The same, if it has `room` threads left on coming to the stripe that's `steps` from the center.
spec fn end_from(sett: Sett, steps: Int, room: Int) -> End {
  decreases room

  stripe = stripe_at(sett.stripes.size, Size.of(steps) else 0)
  whole = sett.stripes[stripe].threads
  if room <= whole {
    End { stripe, threads: room }
  } else {
    end_from(sett, steps + 1, room - whole)
  }
}

// Each end is where going out from the center leads.
pub spec fn Winding.has_ends_of(self, sett: Sett) -> Bool {
  sides = @threads() - sett.stripes[0].threads
  if sides >= 2 {
    @runs[0].as_end() == end_of(sett, sides / 2)
      and @runs[@runs.size - 1].as_end() == end_of(sett, sides - sides / 2)
  }
}

// Returns the fewest threads that show every stripe whole on both sides of the center.
pub fn span(sett: Sett) -> Int { sett.repeat() + sett.stripes[sett.stripes.size - 1].threads }

pub fn wind(sett: Sett, threads: Threads) -> Winding {
  claim result.threads() == threads
  claim result.follows(sett)
  claim result.turns_at_pivots(sett)
  claim result.is_centered()
  claim result.has_ends_of(sett)
  claim if span(sett) <= threads { result.shows_all_of(sett) }
  claim if sett.is_in_pairs() and threads % 2 == 0 { result.is_in_pairs() }

  middle = Run { stripe: 0, threads: min(sett.stripes[0].threads, threads) }
  sides = threads - middle.threads
  left = fan_out(sett, sides / 2)
  right = fan_out(sett, sides - sides / 2)
  runs = left.reversed() + [middle] + right

  // A run's stripe depends only on how far it is from the center.
  prove every at, run in runs {
    run.stripe == stripe_at(sett.stripes.size, (at - left.size).abs())
  }

  prove every at in 1..runs.size { (runs[at].stripe - runs[at - 1].stripe).abs() == 1 } by {
    moves_by_one(sett.stripes.size, min((at - left.size).abs(), (at - 1 - left.size).abs()))
  }

  prove every at in 1..runs.size - 1 {
    (runs[at - 1].stripe == runs[at + 1].stripe)
      == (runs[at].stripe == 0 or runs[at].stripe == sett.stripes.size - 1)
  } by {
    turns_back(sett.stripes.size, (at - left.size).abs())
  }

  Winding { runs, center: left.size }
}

// Lists one side's runs, from beside the center to the edge.
fn fan_out(sett: Sett, room: Size) -> List<Run> {
  claim result.sum(run => run.threads) == room
  claim every at, run in result { run.stripe == stripe_at(sett.stripes.size, at + 1) }
  claim every run in result { run.threads <= sett.stripes[run.stripe].threads }
  claim every at in 0..result.size - 1 { is_whole(result[at], sett, result[at].stripe) }
  claim if sett.stripes[1..].sum(stripe => stripe.threads) <= room {
    result.size >= sett.stripes.size - 1
      and every stripe in 1..sett.stripes.size { is_whole(result[stripe - 1], sett, stripe) }
  }

  claim if result.last() is some(last) { last.as_end() == end_of(sett, room) }

  var runs = List<Run>(), remaining = room
  while remaining > 0 {
    invariant remaining >= 0 and runs.sum(run => run.threads) + remaining == room
    invariant if remaining > 0 {
      end_of(sett, room) == end_from(sett, runs.size + 1, remaining)
    }

    invariant if remaining == 0 and runs.last() is some(last) {
      last.as_end() == end_of(sett, room)
    }

    invariant every at, run in runs {
      is_whole(run, sett, run.stripe) or (at == runs.size - 1 and remaining == 0)
    }

    invariant if sett.stripes[1..].sum(stripe => stripe.threads) <= room {
      (if runs.size < sett.stripes.size - 1 {
        sett.stripes[runs.size + 1..].sum(stripe => stripe.threads) <= remaining
      })
        and every at in 0..min(runs.size, sett.stripes.size - 1) {
          is_whole(runs[at], sett, at + 1)
        }
    }

    stripe = stripe_at(sett.stripes.size, runs.size + 1)
    threads = min(sett.stripes[stripe].threads, remaining)
    runs.push(Run { stripe, threads })
    remaining -= threads
  }

  runs
}

// Returns the run that a side ends in, for each number of threads on that side from 1 to `room`.
pub fn last_runs(sett: Sett, room: Size) -> List<Run> {
  claim result.size == room
  claim every at, run in result { run.as_end() == end_of(sett, at + 1) }

  var runs = List<Run>()
  side = fan_out(sett, room)
  for at, run in side {
    invariant runs.size == side[..at].sum(before => before.threads)
    invariant if at < side.size {
      every size in runs.size + 1..room + 1 {
        end_of(sett, size) == end_from(sett, at + 1, size - runs.size)
      }
    }

    spec start = runs.size
    for threads in 1..run.threads + 1 {
      invariant runs.size == start + threads - 1
      invariant every index, known in runs { known.as_end() == end_of(sett, index + 1) }

      runs.push(Run { stripe: run.stripe, threads })
    }
  }

  runs
}

// Returns the stripe that's `steps` stripes from the center. With four, that's 0 1 2 3 2 1 0 1 …
fn stripe_at(stripes: Size, steps: Size) -> Size {
  require stripes >= 2
  claim result < stripes
  claim if steps < stripes { result == steps }

  cycle = 2 * (stripes - 1)
  position = steps % cycle
  if position < stripes { position } else { cycle - position }
}

proof fn moves_by_one(stripes: Size, steps: Size) {
  require stripes >= 2, steps < 1 << 50
  claim (stripe_at(stripes, steps + 1) - stripe_at(stripes, steps)).abs() == 1
}

proof fn turns_back(stripes: Size, steps: Size) {
  require stripes >= 2, steps < 1 << 50
  claim if steps > 0 {
    (stripe_at(stripes, steps - 1) == stripe_at(stripes, steps + 1))
      == (stripe_at(stripes, steps) == 0 or stripe_at(stripes, steps) == stripes - 1)
  }
}
