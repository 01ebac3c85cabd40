// Setts that the tests share.
import ./sett { Sett, Stripe }

pub type SmallCount = Int where 1 <= it <= 60
pub type SmallCounts = List<SmallCount> where it.size >= 2

// Makes a sett with these counts, in three yarns that take turns.
pub fn sett_of(counts: SmallCounts) -> Sett {
  yarns = ["K", "R", "Y"]
  Sett {
    stripes: List.filled_by(counts.size, at => Stripe { yarn: yarns[at % 3], threads: counts[at] }),
  }
}
