import ./samples { SmallCounts, sett_of }
import ./sett { parse }

type Width = Int where 1 <= it <= 700

fn wound(text: Str, threads: Threads) -> Text {
  sett = parse(text)
  wind(sett, threads).runs.map(run => "{sett.stripes[run.stripe].yarn}{run.threads}").join(" ")
}

test "the pattern turns at each pivot without doubling it" {
  expect wound("K4 R6 Y2", 40) == "K4 R6 Y2 R6 K4 R6 Y2 R6 K4"
  expect wound("K4 R6", 24) == "K4 R6 K4 R6 K4"
}

test "the edges cut the outermost stripes" {
  expect wound("K4 R6 Y2", 26) == "R3 Y2 R6 K4 R6 Y2 R3"
  expect wound("K4 R6 Y2", 3) == "K3"
}

test "an odd thread goes on the right" {
  expect wound("K4 R6 Y2", 27) == "R3 Y2 R6 K4 R6 Y2 R4"
  expect wound("K4 R6 Y2", 21) == "Y2 R6 K4 R6 Y2 R1"
}

// The model writes out one repeat thread by thread, and reads the scarf off it as off a ring.
test "a winding matches a model that takes a thread at a time" (counts: SmallCounts, width: Width) {
  var ring = List<Int>()
  for stripe in 0..counts.size { ring.grow_by(counts[stripe], stripe) }
  for stripe in reverse 1..counts.size - 1 { ring.grow_by(counts[stripe], stripe) }
  left = max(width - counts[0], 0) / 2
  expected = List.filled_by(width, thread => ring[(thread - left).floor_mod(ring.size)])

  var actual = List<Int>()
  for run in wind(sett_of(counts), width).runs { actual.grow_by(run.threads, run.stripe) }
  expect actual == expected
}
