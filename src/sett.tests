import ./samples { SmallCounts, sett_of }

test "the usual ways to write a sett all mean the same" {
  text = each("K/4 R24 DB24 Y/4", "K4 R24 DB24 Y4", "K/4R24DB24Y/4", " k4, r24,\ndb24, y/4 ")
  expect parse(text).notation() == "K/4 R24 DB24 Y/4"
}

test "a repeat has each pivot once" {
  expect parse("K/4 R24 K24 Y/4").repeat() == 104
  expect parse("K/8 R/6").repeat() == 14
}

test "a mistake names its stripe" {
  expect parse("") fails :too_few_stripes
  expect parse("K4") fails :too_few_stripes
  expect parse("K4 R") fails :not_a_stripe(2)
  expect parse("K4 24") fails :not_a_stripe(2)
  expect parse("K4 R-2") fails :not_a_stripe(2)
  expect parse("...K4 R24...") fails :not_a_stripe(1)
  expect parse("K4 R0") fails :bad_count(2)
  expect parse("K100001 R4") fails :bad_count(1)
  expect parse("K4 R99999999999999999999") fails :bad_count(2)
  expect parse("K/4 R/24 Y/4") fails :misplaced_pivot(2)
  expect parse("K4 R2 r6 Y4") fails :same_yarn_again(3)
}

test "a sett reads back as it was written" (counts: SmallCounts) {
  original = sett_of(counts)
  expect parse(original.notation()) == original
}

test "any text is read or refused" (text: Text) {
  _ = parse(text) catch _ { return }
}
