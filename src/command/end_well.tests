// Moving the weft with --end-well, and how the stock limits that.
import server/scenarios { CommandResult, run_command }
import ../main { before_weft, reduced_scarf, refusal, stewart_sett, with_tool }
import ../printout
import ../requests { Request, Surpluses, stock_arguments, stock_near }

test "--end-well gives the weft and the yards of the new length" with scenarios {
  with_tool(() => {
    scarf = "{stewart_sett} --width 8 --epi 20 --stock R=500 --stock G=200"
    ran = run_command("{scarf} --length 60 --end-well")
    expect ran.exit_code == 0
    expect ran.stdout.contains("\nWeft: 1226 picks, from top to bottom\nR15 B5 K7 Y2 ")
    expect ran.stdout.ends_with("""
      K2 R2 W2 R2 K2 R5 G10 K2 W2 K2 Y2 K7 B5 R15
      The weft was moved from 1200 picks to end well. It's now 61.3 inches.

      Yarn, with 10% take-up and 24 inches of loom waste
      Yarn  Ends  Picks  Yards  Stock
      R       72    566    322    500
      B       10    100     50      ?
      K       30    260    140      ?
      Y        4     40     20      ?
      W        8     60     35      ?
      G       36    200    141    200

      """)
    expect before_weft(ran) == before_weft(run_command("{scarf} --length 60"))
  })
}

test "a tie goes to the longer weft, and half a tenth of an inch goes up" with scenarios {
  with_tool(() => {
    expect run_command("{reduced_scarf} --length 12.5 --epi 8 --end-well").stdout.contains("""
      Weft: 106 picks, from top to bottom
      R4 K2 R11 K11 Y2 K11 R11 K2 R11 K11 Y2 K11 R11 K2 R4
      The weft was moved from 100 picks to end well. It's now 13.3 inches.


      """)
  })
}

test "a weft may be shortened, and whole inches keep their decimal" with scenarios {
  with_tool(() => {
    expect run_command("{reduced_scarf} --length 7.1 --epi 24 --end-well").stdout.contains("""
      Weft: 168 picks, from top to bottom
      K11 Y2 K11 R11 K2 R11 K11 Y2 K11 R11 K2 R11 K11 Y2 K11 R11 K2 R11 K11 Y2
      K11
      The weft was moved from 170 picks to end well. It's now 7.0 inches.


      """)
  })
}

test "in pairs, a weft that was moved has no odd first stripe" with scenarios {
  with_tool(() => {
    length = each("7", "6.95")  // Both come to 140 picks.
    expect run_command("{reduced_scarf} --pairs --length {length} --epi 20 --end-well").stdout
      .contains("""
        Weft: 142 picks, from top to bottom
        K4 Y2 K10 R10 K2 R10 K10 Y2 K10 R10 K2 R10 K10 Y2 K10 R10 K2 R10 K10 Y2
        K4
        The weft was moved from 140 picks to end well. It's now 7.1 inches.


        """)
  })
}

test "a weft that ends well, is too short or has nowhere to go keeps its remarks" with scenarios {
  with_tool(() => {
    (arguments, ending) = each(
      ("{reduced_scarf} --pairs --length 5 --epi 20", "K2 R5\nThe first stripe is odd"),
      ("{reduced_scarf} --length 2 --epi 20", "both sides.\nThat takes 50 picks.\n\n"),
      ("K4 R4 --threads 6 --center first --length 2 --epi 10", "R1\nThe weft ends poorly.\n\n"),
    )
    ran = run_command("{arguments} --end-well")
    expect ran.exit_code == 0 and ran.stdout.contains(ending)
    expect ran == run_command(arguments)
  })
}

test "--end-well needs a length" with scenarios {
  with_tool(() => {
    expect run_command("K4 R24 K24 Y4 --threads 60 --epi 20 --end-well")
      == refusal("--end-well needs --length")
    expect run_command("K4 R6 -t 30 --length 60 --end-well") == refusal("--length needs --epi")
  })
}

test "a move doesn't outrun the stock that the layout was changed for" with scenarios {
  with_tool(() => {
    // This ends well at 140 or 148 picks, and the longer takes 37 yards.
    scarf = "{reduced_scarf} --length 18 --epi 8 --end-well"
    (yards, picks) = each((36, 140), (37, 148))
    ran = run_command("{scarf} --stock R={yards}")
    printed = printout.read(ran.stdout)
    expect ran.exit_code == 0 and printed.says_stock_is_enough and not printed.is_short()
    expect printed.picks == picks
  })
}

// Takes each of these lines out of what was printed, once.
fn without_lines(take ran: CommandResult, lines: [Text]) -> CommandResult {
  for line in lines {
    (above, some(below)) = ran.stdout.cut_text("\n{line}") else panic("it isn't there")
    ran.stdout = above + below
  }

  ran
}

test "a weft stays if its only move would make the yarn run short" with scenarios {
  with_tool(() => {
    scarf = "{reduced_scarf} --length 26 --epi 2 --stock K=74"
    ran = run_command("{scarf} --end-well")
    remark = "It would end well at 58 picks.\n"
    reason = "At 58 picks, K would be short by 9 yards."
    expect ran.exit_code == 0 and ran.stdout.contains("{remark}{reason}\n")
    expect without_lines(ran, [reason]) == run_command(scarf)
  })
}

test "a weft that the stock sends to the farther length says why" with scenarios {
  with_tool(() => {
    scarf = "{stewart_sett} --width 8 --length 60 --epi 8 --end-well"
    (yards, remarks) = each(
      (104, "48.5 inches.\nAt 492 picks, R would be short by 4 yards.\n"),
      (107, "48.5 inches.\nAt 492 picks, R would be short by 1 yard.\n"),
      (108, "61.5 inches.\n"),
    )
    ran = run_command("{scarf} --stock R={yards}")
    expect ran.exit_code == 0
    expect ran.stdout.contains(
      "\nThe weft was moved from 480 picks to end well. It's now {remarks}\n"
    )
  })
}

test "each yarn that keeps a weft from moving is named, before the word on the shuttle"
    with scenarios {
  with_tool(() => {
    scarf = "K4 R24 K24 Y4 --threads 92 --pairs --end-well --center first --length 8 --epi 10"
    ran = run_command("{scarf} --stock Y=5 --stock R=43 --stock K=59")
    expect ran.exit_code == 0
    expect ran.stdout.contains("""
      Weft: 80 picks, from top to bottom
      K1 Y2 K18 R18 K2 R18 K18 Y2 K1
      The weft ends poorly. It would end well at 90 picks.
      At 90 picks, K would be short by 5 yards.
      At 90 picks, R would be short by 2 yards.
      The first stripe is odd, so start its shuttle from the other side.


      """)
  })
}

test "a weft moves though the yarn is short, and a shortage is that of the new length"
    with scenarios {
  with_tool(() => {
    // This takes 150 yards as it's asked for, and 135 once it's moved.
    scarf = "K20 R4 -t 44 --center last --thinnest 20 --length 54 --epi 1"
    expect run_command("{scarf} --stock K=135").exit_code == 1

    short = run_command("{scarf} --stock K=134 --end-well")
    expect short.exit_code == 1 and short.stdout.ends_with("135    134  short by 1\n")

    enough = run_command("{scarf} --stock K=135 --end-well")
    expect enough.exit_code == 0 and enough.stdout.ends_with("135    135\n")
  })
}

test "a move to a shorter weft can end a shortage" with scenarios {
  with_tool(() => {
    scarf = "K40 R8 --threads 88 --end-well --thinnest 40 --center last"
    ran = run_command("{scarf} --length 10.8 --epi 10 --stock K=97")
    expect ran == CommandResult {
      stdout: """
        Sett, from the center out: R/8 K/40
        Yarn    Was  Now
        R         8    8
        K        40   40
        Repeat   48   48

        The scarf is 1.83 repeats wide, and its proportions are off by 0.0%.
        The edges fall in a broad stripe.
        The two sides match exactly.

        Warp: 88 threads, from left to right
        Yarn  Wind  Total
        K       40     40  pivot
        R        8     48  center
        K       40     88  pivot

        Weft: 88 picks, from top to bottom
        K40 R8 K40
        The weft was moved from 108 picks to end well. It's now 8.8 inches.

        Yarn, with 10% take-up and 24 inches of loom waste
        Yarn  Ends  Picks  Yards  Stock
        R        8      8     10      ?
        K       80     80     97     97

        """,
    }
  })
}

test "a move doesn't make a second yarn short" with scenarios {
  with_tool(() => {
    // K is short as it is. The nearer length is 869 picks, which takes 229 yards of R.
    scarf = "K4 R24 K24 Y4 --width 9 --length 72 --epi 12 --center first"
    ran = run_command("{scarf} --stock K=265 --stock R=227 --end-well")
    expect ran.exit_code == 1 and printout.read(ran.stdout).picks == 855
    expect ran.stdout.ends_with("""
      The weft was moved from 864 picks to end well. It's now 71.3 inches.
      At 869 picks, R would be short by 2 yards.

      Yarn, with 10% take-up and 24 inches of loom waste
      Yarn  Ends  Picks  Yards  Stock
      K       60    447    294    265  short by 29
      R       42    378    224    227
      Y        6     30     26      ?

      """)
  })
}

// Runs the request with and without --end-well, and compares the two.
fn check_end_well(request: Request, surpluses: Surpluses) {
  stock = stock_near(printout.read(run_command(request.arguments()).stdout), surpluses)
  arguments = "{request.arguments()} {stock_arguments(stock)}"
  (plain, ran) = (run_command(arguments), run_command("{arguments} --end-well"))
  (asked, printed) = (printout.read(plain.stdout), printout.read(ran.stdout))
  request.check(asked, stock)

  expect printed.ruled_out == request.ruled_out_lines(asked)
  if request.moved_picks(asked) is some(picks) {
    request.check_moved(printed, picks, stock)
    expect before_weft(ran) == before_weft(plain)
    expect ran.exit_code == if printed.is_short() { 1 } else { 0 }
  } else {
    expect without_lines(ran, printed.ruled_out) == plain
  }
}

test "--end-well moves the weft to a length that was named, and keeps the sett and the warp" (
  drawn: Request,
  surpluses: Surpluses,
) with scenarios {
  with_tool(() => check_end_well(drawn.with_a_length(), surpluses))
}

// Few of those requests have stock that a move could outrun.
test "--end-well does so for a long weft, with no yarn to spare" (drawn: Request) with scenarios {
  with_tool(() => check_end_well(drawn.with_longest_weft(), [0, 0, 0, 0, 0]))
}

type YarnPlace = Int where 0 <= it <= 4

test "--end-well does so when one yarn is short already" (drawn: Request, short: YarnPlace)
    with scenarios {
  request = drawn.with_longest_weft()
  surpluses: Surpluses = List.filled_by(5, at => if at == short { -3 } else { 0 })
  with_tool(() => check_end_well(request, surpluses))
}
