import ./plan { Scarf }
import ./samples { plan_of }

test "in pairs, a stripe that's reduced to an odd thinnest's next even number isn't broad" {
  // Each of these is K/2 R/4, and ends on a whole R4.
  scarf = Scarf { threads: 10, thinnest: 2, unit: :pair }
  expect worse_edge(plan_of("K2 R8", scarf, 500_000)) == :broad_stripe
  expect worse_edge(plan_of("K2 R8", Scarf { ..scarf, thinnest: each(3, 4) }, 500_000))
    == :thin_line
}

test "a stripe that grew hasn't been reduced" {
  plan = plan_of("K1 R3", Scarf { threads: 10, thinnest: 4, unit: :pair })
  expect plan.reduced.notation() == "K/2 R/4" and worse_edge(plan) == :broad_stripe
}
