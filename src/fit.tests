import ./samples { SmallCounts, sett_of }
import ./sett { parse }

type Width = Int where 1 <= it <= 400
type Few = Int where 1 <= it <= 3

fn fitted(text: Str, scarf: Scarf) -> Text { fit(parse(text), scarf).reduced.notation() }

test "a sett that fits is left alone" {
  expect fitted("K/4 R24 K24 Y/4", Scarf { threads: 140 }) == "K/4 R24 K24 Y/4"
}

test "a large sett is reduced, and keeps its thin lines" {
  expect fitted("K/2 R96 K96 Y/2", Scarf { threads: 102 }) == "K/2 R24 K24 Y/2"
  expect fitted("K/2 R96 K96 Y/2", Scarf { threads: 104, repeats: 2 }) == "K/2 R12 K12 Y/2"
}

test "a scarf that's too narrow is refused, with the width that would do" {
  expect fitted("K/4 R24 K24 Y/4", Scarf { threads: 13 }) fails TooNarrow { threads_needed: 14 }
  expect fitted("K/4 R24 K24 Y/4", Scarf { threads: 14 }) == "K/2 R2 K2 Y/2"
  expect fitted("K/4 R24 K24 Y/4", Scarf { threads: 7, thinnest: 1 }) == "K/1 R1 K1 Y/1"
}

test "a scarf is refused only if the thinnest stripes don't fit" (
  counts: SmallCounts,
  threads: Width,
  repeats: Few,
  thinnest: Few,
) {
  thin = counts.map(count => min(count, thinnest))
  (first, last) = (thin[0], thin[thin.size - 1])
  repeat = first + last + 2 * thin[1..thin.size - 1].sum()
  needed = max(repeat + last, repeats * repeat)

  _ = fit(sett_of(counts), Scarf { threads, repeats, thinnest }) catch e {
    expect e.threads_needed == needed and needed > threads
    return
  }

  expect needed <= threads
}
