// The remarks on a weft that stays at the length that was asked for.
import server/scenarios { run_command }
import ../main { unreduced_scarf, with_tool }
import ../printout
import ../requests { Request }

test "a weft that's too short for every stripe is pointed out" with scenarios {
  with_tool(() => {
    mat = "K4 R96 K96 Y4 --width 20 --epi 20"
    expect run_command("{mat} --length 10").stdout.contains("""
      K15 R83 K3 R83 K16
      This weft is too short to hold every stripe whole on both sides.
      That takes 341 picks.

      """)
    expect run_command("{mat} --length 17").stdout.contains("That takes 341 picks.")
    expect not run_command("{mat} --length 17.05").stdout.contains("too short")
  })
}

test "a weft that's too short gets that remark alone" with scenarios {
  with_tool(() => {
    short = run_command("{unreduced_scarf} --length 107 --epi 1").stdout
    expect short.contains("That takes 108 picks.") and not short.contains("poorly")

    whole = run_command("{unreduced_scarf} --length 108 --epi 1").stdout
    expect whole.contains("poorly") and not whole.contains("too short")
  })
}

test "a weft that ends poorly is pointed out, with the nearest that end well" with scenarios {
  with_tool(() => {
    ran = run_command("{unreduced_scarf} --length 10.4 --epi 20")
    expect ran.exit_code == 0
    expect ran.stdout.contains("""
      Weft: 208 picks, from top to bottom
      K2 R24 K24 Y4 K24 R24 K4 R24 K24 Y4 K24 R24 K2
      The weft ends poorly. It would end well at 204 or 228 picks.


      """)

    again = run_command("{unreduced_scarf} --length {each(204, 228)} --epi 1")
    expect again.exit_code == 0 and not again.stdout.contains("poorly")
  })
}

test "one poor end is enough for the remark" with scenarios {
  with_tool(() => {
    expect run_command("{unreduced_scarf} --length {each(205, 227)} --epi 1").stdout
      .contains("\nThe weft ends poorly. It would end well at 204 or 228 picks.\n")
  })
}

test "a better weft has every stripe, and at most 100,000 picks" with scenarios {
  with_tool(() => {
    expect run_command("{unreduced_scarf} --length 5.6 --epi 20").stdout.contains(
      "\nK2 Y4 K24 R24 K4 R24 K24 Y4 K2\nThe weft ends poorly. It would end well at 124 picks.\n\n"
    )

    // The second of these would next end well at 100,002 picks.
    longest = "-t 244 --center first --length 99999 --epi 1"
    expect run_command("K120 W2 {longest}").stdout.contains("end well at 99916 or 100000 picks.")
    expect run_command("K118 W4 {longest}").stdout.contains("end well at 99914 picks.")
  })
}

test "a sett with no broad stripe left has no better weft" with scenarios {
  with_tool(() => {
    expect run_command("K4 R24 K24 Y4 -t 16 --center first --length 2 --epi 10").stdout
      .contains("\nR1 K2 Y2 K2 R2 K2 R2 K2 Y2 K2 R1\nThe weft ends poorly.\n\n")
  })
}

test "a weft of the picks that were named ends well" (drawn: Request) with scenarios {
  request = drawn.with_longest_weft()
  with_tool(() => {
    first = printout.read(run_command(request.arguments()).stdout)
    expect first.picks == 144
    request.check(first)
    for picks in first.better_picks {
      no_length = Request { ..request, length: none }
      again = printout.read(run_command("{no_length.arguments()} --length {picks} --epi 1").stdout)
      expect again.changes == first.changes and again.picks == picks
      expect not again.says_weft_ends_poorly and again.picks_wanted is none
      expect again.weft == again.weft.reversed()
    }
  })
}

const scarf_in_pairs = "K4 R24 K24 Y4 --threads 80 --pairs --center first"

test "in pairs, a better weft has even ends, and an odd first stripe is pointed out last"
    with scenarios {
  with_tool(() => {
    ran = run_command("{scarf_in_pairs} --length 6.35 --epi 20")
    expect ran.exit_code == 0
    expect ran.stdout.ends_with("""
      Weft: 128 picks, from top to bottom
      R3 K2 R14 K14 Y2 K14 R14 K2 R14 K14 Y2 K14 R14 K2 R3
      The weft ends poorly. It would end well at 118 or 134 picks.
      The first stripe is odd, so start its shuttle from the other side.

      Yarn, with 10% take-up and 24 inches of loom waste
      Yarn  Ends  Picks  Yards  Stock
      K       48     62     49      ?
      R       28     62     32      ?
      Y        4      4      4      ?

      """)

    again = run_command("{scarf_in_pairs} --length {each(118, 134)} --epi 1").stdout
    expect not again.contains("poorly") and not again.contains("shuttle")
  })
}

test "an odd first stripe is pointed out in a weft that ends well, or is too short" with scenarios {
  with_tool(() => {
    shuttle = "The first stripe is odd, so start its shuttle from the other side.\n\n"
    expect run_command("{scarf_in_pairs} --length 10 --epi 12 --stock R=38").stdout
      .contains("\nR7 K2 R12 K12 Y2 K12 R12 K2 R12 K12 Y2 K12 R12 K2 R7\n{shuttle}")
    expect run_command("{scarf_in_pairs} --length 8 --epi 1").stdout
      .contains("\nThat takes 62 picks.\n{shuttle}")
  })
}
