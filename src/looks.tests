import ./plan { Scarf, plan_at }
import ./scale { Scale, full_size }
import ./sett { Threads, parse }

fn in_pairs(text: Str, scale: Scale, threads: Threads, thinnest: Threads = 2) -> Plan {
  plan_at(parse(text), scale, Scarf { threads, thinnest, unit: :pair }) else panic("the sett fits")
}

test "in pairs, a stripe that's reduced to an odd thinnest's next even number isn't broad" {
  // Each of these is K/2 R/4, and ends on a whole R4.
  expect worse_edge(in_pairs("K2 R8", 500_000, 10, thinnest: 2)) == :broad_stripe
  expect worse_edge(in_pairs("K2 R8", 500_000, 10, thinnest: each(3, 4))) == :thin_line
}

test "a stripe that grew hasn't been reduced" {
  plan = in_pairs("K1 R3", full_size, 10, thinnest: 4)
  expect plan.reduced.notation() == "K/2 R/4" and worse_edge(plan) == :broad_stripe
}

test "in pairs, only a sett of even counts can be unchanged" {
  expect is_unchanged(in_pairs("K2 R4", full_size, 10))
  expect not is_unchanged(in_pairs("K2 R3", full_size, 10))
}

test "even edges are worth as much in pairs as equal sides are without them" {
  single = plan_at(parse("K4 R8"), full_size, Scarf { threads: each(20, 21) }) else panic("it fits")
  paired = in_pairs("K4 R8", full_size, if has_odd_thread(single) { 22 } else { 20 })
  expect has_odd_edges(paired) == has_odd_thread(single) and cost(paired) == cost(single)
}
