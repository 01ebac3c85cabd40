// What threads are counted in. A trip round the warping board makes a pair of them, and a pair of
// picks brings the shuttle home.
import ./sett { Threads }

pub table Unit | threads: Int {
  single       | 1
  pair         | 2
}

// Rounds millionths of a thread to the nearest unit, with halves going up, and returns its threads.
pub fn Unit.nearest(self, millionths: Size) -> Int {
  match self {
    :single => (millionths + 500_000) / 1_000_000
    :pair => 2 * ((millionths + 1_000_000) / 2_000_000)
  }
}

// Returns the fewest threads, in whole units, that are at least this many.
pub fn Unit.at_least(self, threads: Threads) -> Threads {
  match self {
    :single => threads
    :pair => threads + threads % 2
  }
}

// Whether this many threads would leave one over from a pair.
pub fn Unit.splits(self, threads: Threads) -> Bool { self == :pair and threads % 2 != 0 }

test "an exactly odd number goes up to the next pair, and anything less goes down" {
  expect Unit.pair.nearest(each(3_000_000, 4_000_000, 4_999_999)) == 4
  expect Unit.pair.nearest(999_999) == 0
}
