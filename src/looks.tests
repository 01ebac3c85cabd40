import ./plan { Scarf }
import ./samples { plan_of }

test "in pairs, only a sett of even counts can be unchanged" {
  scarf = Scarf { threads: 10, unit: :pair }
  expect is_unchanged(plan_of("K2 R4", scarf))
  expect not is_unchanged(plan_of("K2 R3", scarf))
}

test "even edges are worth as much in pairs as equal sides are without them" {
  single = plan_of("K4 R8", Scarf { threads: each(20, 21) })
  threads = if has_odd_thread(single) { 22 } else { 20 }
  paired = plan_of("K4 R8", Scarf { threads, unit: :pair })
  expect has_odd_edges(paired) == has_odd_thread(single) and cost(paired) == cost(single)
}
