// Setts and plans that the tests share.
import ./plan { Plan, Scarf, plan_at }
import ./scale { Scale, full_size }
import ./sett { Sett, Stripe, parse }

pub type SmallCount = Int where 1 <= it <= 60
pub type SmallCounts = List<SmallCount> where it.size >= 2

// Makes a sett with these counts, in three yarns that take turns.
pub fn sett_of(counts: SmallCounts) -> Sett {
  yarns = ["K", "R", "Y"]
  Sett {
    stripes: List.filled_by(counts.size, at => Stripe { yarn: yarns[at % 3], threads: counts[at] }),
  }
}

// Plans a sett as it's written, with its first pivot in the center and no search.
pub fn plan_of(text: Str, scarf: Scarf, scale: Scale = full_size) -> Plan {
  plan_at(parse(text), scale, scarf) else panic("the sett fits")
}
