import ./plan { Scarf }
import ./samples { plan_of }

test "a scarf of 10 by 60 inches, worked by hand" {
  // An end is 66 + 24 = 90 inches, or 2.5 yards. A pick is 11 inches.
  plan = plan_of("K/40 R/40", Scarf { threads: 200, picks: 1200 })
  stock: Map<Text, Yards> = Map.of_pairs([("K", 471)])
  found = needs(plan, Supply { density: 20, waste: 24, stock })
  expect found == [
    YarnNeed { yarn: "K", ends: 120, picks: 600, yards: 300 + 184, in_stock: 471 },
    YarnNeed { yarn: "R", ends: 80, picks: 600, yards: 200 + 184, in_stock: none },
  ]
  expect found.map(need => need.yards_short()) == [13, 0]
}

test "exactly enough is enough" {
  expect YarnNeed { yarn: "K", ends: 1, picks: 1, yards: 9, in_stock: 9 }.yards_short() == 0
  expect YarnNeed { yarn: "K", ends: 1, picks: 1, yards: 9, in_stock: 8 }.yards_short() == 1
}

test "a yarn that's in several stripes is listed once" {
  plan = plan_of("K/4 R6 K2 Y/2", Scarf { threads: 24, picks: 3 })
  found = needs(plan, Supply { density: 10, waste: 0, stock: Map() })
  expect found.map(need => "{need.yarn} {need.ends} {need.picks}") == ["K 8 3", "R 12 0", "Y 4 0"]
}

test "the largest scarf doesn't overflow" {
  plan = plan_of("K/99998 R/1", Scarf { threads: 100_000, picks: 100_000 })
  found = needs(plan, Supply { density: each(1, 1000), waste: 1000, stock: Map() })
  expect found.all(need => need.yards > 0)
}
