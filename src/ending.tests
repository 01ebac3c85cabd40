import ./plan { Scarf }
import ./samples { plan_of }
import ./yardage

// Every stripe takes 108 picks. It ends well at 124 to 204, and again from 228.
fn woven_to(picks: Threads) -> Plan { plan_of("K4 R24 K24 Y4", Scarf { threads: 140, picks }) }

const unchecked = Supply { density: 1, waste: 0, stock: Map() }

// Just the black yarn that a weft of this many picks takes, with its warp.
fn stock_for(picks: Threads) -> Supply {
  black = yardage.needs(woven_to(picks), unchecked)[0]
  Supply { ..unchecked, stock: Map.of_pairs([(black.yarn, black.yards)]) }
}

fn moved_picks(picks: Threads, supply: Supply = unchecked) -> Int? {
  var plan = woven_to(picks)
  if move_weft(edit plan, supply).verdict is :moved(_) { plan.scarf.picks } else { none }
}

test "a weft is too short, ends well, or ends poorly between lengths that would end well" {
  expect judge(woven_to(each(1, 107))) == :too_short(108)
  expect judge(woven_to(each(108, 123))) == :poor(none, 124)
  expect judge(woven_to(each(124, 204, 228))) == :good
  expect judge(woven_to(each(205, 227))) == :poor(204, 228)
}

test "a weft moves to the nearer length, or to the longer on a tie" {
  expect moved_picks(each(205, 215)) == 204
  expect moved_picks(each(216, 217, 227)) == 228
}

test "a weft moves to the only length that there is" { expect moved_picks(each(108, 123)) == 124 }

test "a weft stays if it's too short, or ends well, even with unequal ends" {
  expect moved_picks(each(1, 107, 124, 125, 204)) is none
}

test "a weft doesn't move to a length that would make the yarn run short" {
  expect moved_picks(227, stock_for(228)) == 228
  expect moved_picks(227, stock_for(227)) == 204
  expect moved_picks(123, stock_for(123)) is none
}

test "stock that's short already doesn't limit the move" {
  expect moved_picks(227, stock_for(204)) == 228
  expect moved_picks(205, stock_for(204)) == 204
}
