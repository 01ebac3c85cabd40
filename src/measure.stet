// Turns inches into threads. The weave is balanced, so one density serves for warp and weft.
import ./sett { Threads }
import ./unit { Unit }

pub type Amount = Decimal(3)
pub type Inches = Amount where 0 <= it <= 100_000, "should be from 0 to 100000 inches"
pub type Density = Amount where 1 <= it <= 1000, "should be from 1 to 1000 threads to the inch"

// Both amounts are in thousandths, so their product is in millionths of a thread.
pub spec fn is_nearest(threads: Int, inches: Inches, density: Density, unit: Unit) -> Bool {
  excess = threads * 1_000_000 - inches.units * density.units
  half = unit.threads * 500_000
  -half < excess <= half and (if unit == :pair { threads % 2 == 0 })
}

// Rounds to the nearest thread or pair. Returns none if that's no threads, or too many.
pub fn threads_in(inches: Inches, density: Density, unit: Unit) -> Threads? {
  claim every threads: Threads {
    (result == threads) == is_nearest(threads, inches, density, unit)
  }

  Threads.of(unit.nearest(inches.units * density.units))
}

// Returns the inches that the threads take, in tenths. A half goes up.
pub fn tenths_of_inch(threads: Threads, density: Density) -> Int {
  claim -density.units < 2 * (result * density.units - threads * 10_000) <= density.units

  (threads * 20_000 + density.units) / (2 * density.units)
}

expect threads_in(10, 20, :single) == 200
expect threads_in(8.25, 12.5, :single) == 103
expect threads_in(9, 12.5, :single) == 113
expect threads_in(0.02, 20, :single) is none
expect threads_in(100_000, 1000, :single) is none

expect threads_in(5.05, 20, :pair) == 102
expect threads_in(5.049, 20, :pair) == 100  // Rounding to a thread first would give 102.
expect threads_in(0.05, 20, :pair) == 2
expect threads_in(0.049, 20, :pair) is none
expect threads_in(5000.049, 20, :pair) == 100_000
expect threads_in(5000.05, 20, :pair) is none

expect tenths_of_inch(106, 8) == 133  // It's exactly 13.25 inches.
expect tenths_of_inch(106, 8.001) == 132
expect tenths_of_inch(23, 20) == 12  // As a float, 1.15 would go down.
