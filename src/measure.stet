// Turns inches into threads. The weave is balanced, so one density serves for warp and weft.
import ./sett { Threads }

pub type Amount = Decimal(3)
pub type Inches = Amount where 0 <= it <= 100_000, "should be from 0 to 100000 inches"
pub type Density = Amount where 1 <= it <= 1000, "should be from 1 to 1000 threads to the inch"

// Rounds to the nearest thread. Returns none if that's no threads, or too many.
pub fn threads_in(inches: Inches, density: Density) -> Threads? {
  Threads.of((inches.units * density.units + 500_000) / 1_000_000)
}

expect threads_in(10, 20) == 200
expect threads_in(8.25, 12.5) == 103
expect threads_in(9, 12.5) == 113
expect threads_in(0.02, 20) is none
expect threads_in(100_000, 1000) is none
