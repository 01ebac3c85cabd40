// Turns inches into threads. The weave is balanced, so one density serves for warp and weft.
import ./sett { Threads }

pub type Amount = Decimal(3)
pub type Inches = Amount where 0 <= it <= 100_000, "should be from 0 to 100000 inches"
pub type Density = Amount where 1 <= it <= 1000, "should be from 1 to 1000 threads to the inch"

// Both amounts are in thousandths, so their product is in millionths of a thread.
pub spec fn is_nearest(threads: Int, inches: Inches, density: Density) -> Bool {
  2 * (threads * 1_000_000 - inches.units * density.units).abs() <= 1_000_000
}

// Rounds to the nearest thread. Returns none if that's no threads, or too many.
pub fn threads_in(inches: Inches, density: Density) -> Threads? {
  claim if result is some(threads) { is_nearest(threads, inches, density) }

  Threads.of((inches.units * density.units + 500_000) / 1_000_000)
}

expect threads_in(10, 20) == 200
expect threads_in(8.25, 12.5) == 103
expect threads_in(9, 12.5) == 113
expect threads_in(0.02, 20) is none
expect threads_in(100_000, 1000) is none
