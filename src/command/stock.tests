// The yarn table, shortages, and a layout that's changed to suit the stock. What the stock does to
// a move is in end_well.tests.
import server/scenarios { CommandResult, run_command }
import ../main { before_weft, changed_for_stock, refusal, stewart_sett, with_tool }
import ../printout
import ../requests { Request, Surpluses, short_by, stock_arguments, stock_near }

test "a shortage is listed with the plan, and the exit code says so" with scenarios {
  with_tool(() => {
    scarf = "K40 R40 --width 10 --length 60 --epi 20 --center first"
    expect run_command("{scarf} --stock K=484 --stock r=384").exit_code == 0

    short = run_command("{scarf} --stock K=84")
    expect short.exit_code == 1
    expect short.stderr == "tartan: there isn't enough yarn in stock for this scarf\n"
    expect short.stdout.contains("Warp: 200 threads")
    expect short.stdout.ends_with("""
      Yarn, with 10% take-up and 24 inches of loom waste
      Yarn  Ends  Picks  Yards  Stock
      K      120    600    484     84  short by 400
      R       80    600    384      ?

      """)
  })
}

test "a shortage counts the waste that's given, and follows the remark on the weft" with scenarios {
  with_tool(() => {
    scarf = "B24 K4 G24 W2 --width 6 --center first"
    ran = run_command("{scarf} --length 8 --epi 12 --waste 36 --stock B=20 --stock W=50")
    expect ran == CommandResult {
      exit_code: 1,
      stderr: "tartan: there isn't enough yarn in stock for this scarf\n",
      stdout: """
        Sett, from the center out: B/16 K3 G16 W/2
        Yarn    Was  Now
        B        24   16
        K         4    3
        G        24   16
        W         2    2  thin line kept
        Repeat   82   56

        The scarf is 1.29 repeats wide, and its proportions are off by 2.1%.
        The edges fall in a broad stripe.
        The two sides match exactly.

        Warp: 72 threads, from left to right
        Yarn  Wind  Total
        G        7      7  cut from 16
        W        2      9  pivot
        G       16     25
        K        3     28
        B       16     44  center
        K        3     47
        G       16     63
        W        2     65  pivot
        G        7     72  cut from 16

        Weft: 96 picks, from top to bottom
        K3 G16 W2 G16 K3 B16 K3 G16 W2 G16 K3
        The weft ends poorly. It would end well at 90 or 108 picks.

        Yarn, with 10% take-up and 36 inches of loom waste
        Yarn  Ends  Picks  Yards  Stock
        B       16     16     23     20  short by 3
        K        6     12     10      ?
        G       46     64     69      ?
        W        4      4      6     50

        """,
    }
  })
}

test "stock that can't be checked is refused" with scenarios {
  with_tool(() => {
    expect run_command("K4 R6 -t 30 --stock K=9") == refusal("--stock needs --length and --epi")
    expect run_command("K4 R6 -t 30 --length 9 --epi 10 --stock KK=9")
      == refusal("--stock names KK, which isn't in the sett")
    expect run_command("K4 R24 K24 Y4 --threads 60 --length 10 --epi 12 --stock DG=100")
      == refusal("--stock names DG, which isn't in the sett")
    expect run_command("K4 R6 -t 30 --length 9 --epi 10 --stock K=-1").exit_code == 2
  })
}

test "what's said of the stock is true of the printed plan" (drawn: Request, surpluses: Surpluses)
    with scenarios {
  request = drawn.with_a_length()
  with_tool(() => {
    best = printout.read(run_command(request.arguments()).stdout)
    stock = stock_near(best, surpluses)
    ran = run_command("{request.arguments()} {stock_arguments(stock)}")
    printed = printout.read(ran.stdout)
    request.check(printed, stock)
    expect ran.exit_code == if printed.is_short() { 1 } else { 0 }

    if printed.says_stock_is_enough {
      expect not printed.is_short()
      expect best.yarns.any(yarn => stock.get(yarn.name) is some(yards) and yards < yarn.yards)
    } else {
      expect printed.steps == best.steps and printed.weft == best.weft
    }
  })
}

test "a layout that was changed to suit the stock says so" with scenarios {
  with_tool(() => {
    thrifty = run_command("K40 R40 --width 10 --length 60 --epi 20 --stock K=400")
    expect thrifty.exit_code == 0
    expect thrifty.stdout.starts_with(
      changed_for_stock
        + "With the best-looking layout and 1200 picks, K would be short by 84 yards.\n\n"
        + "Sett, from the center out: R/40 K/40\n"
    )
    expect thrifty.stdout.ends_with("K       80    600    384    400\n")
  })
}

test "the five points are measured from the truest layout that the stock covers" with scenarios {
  with_tool(() => {
    ran = run_command("{stewart_sett} --threads 104 --length 10 --epi 12 --stock R=56")
    expect ran.exit_code == 0
    expect ran.stdout.starts_with(
      changed_for_stock
        + "With the best-looking layout and 120 picks, R would be short by 5 yards.\n\n"
        + "Sett, from the center out: R/24 B3 K4 Y2 K2 W2 K2 G5 R3 K2 R2 W/2\n"
    )
    expect ran.stdout.contains("off by 10.2%.\nThe edges fall in a broad stripe.")
    expect ran.stdout.contains("Y1\nThe weft ends poorly. It would end well at 106 or 152 picks.\n")
    expect ran.stdout.contains("R       44     44     55     56\n")
  })
}

test "the stock chooses among layouts in pairs, and one thread alone is 0+1" with scenarios {
  with_tool(() => {
    ran = run_command(
      "K4 R24 K24 Y4 --threads 80 --pairs --center first --length 10 --epi 12 --stock R=38"
    )
    expect ran.exit_code == 0
    expect ran.stdout.starts_with(
      changed_for_stock
        + "With the best-looking layout and 120 picks, R would be short by 1 yard.\n\n"
        + "Sett, from the center out: K/2 R12 K12 Y/2\n"
    )
    expect ran.stdout.contains("""
      Yarn  Wind  Pairs  Total
      R        1    0+1      1  cut from 12
      K       12      6     13
      """)
    expect ran.stdout.ends_with("""
      Yarn  Ends  Picks  Yards  Stock
      K       50     54     60      ?
      R       26     62     38     38
      Y        4      4      5      ?

      """)
  })
}

test "a layout that was changed says what would save the best-looking one" with scenarios {
  with_tool(() => {
    scarf = "{stewart_sett} --width 9 --length 66 --epi 12"
    thrifty = run_command("{scarf} --stock R=205")
    expect thrifty.exit_code == 0 and thrifty.stdout.contains("off by 17.1%")
    expect thrifty.stdout.starts_with(
      changed_for_stock
        + "With the best-looking layout and 792 picks, R would be short by 20 yards.\n\nSett"
    )

    best = run_command("{scarf} --stock R=225").stdout
    expect best.starts_with("Sett") and best.contains("off by 2.7%")
  })
}

test "the best-looking layout's yards are for the length that was asked for" with scenarios {
  with_tool(() => {
    scarf = "{stewart_sett} --threads 124 --end-well --length 12 --epi 12"
    ran = run_command("{scarf} --stock G=31 --stock R=73")
    expect ran.exit_code == 0 and printout.read(ran.stdout).picks == 128
    expect ran.stdout.starts_with(
      changed_for_stock
        + "With the best-looking layout and 144 picks, R would be short by 3 yards.\n"
        + "With the best-looking layout and 144 picks, G would be short by 1 yard.\n\nSett"
    )
  })
}

test "the best-looking layout's yarns are in the printed table's order" with scenarios {
  with_tool(() => {
    // The best-looking layout has K in the center, so its own table would have B before Y.
    ran = run_command("K4 R24 B24 Y4 -t 60 --length 10 --epi 12 --stock B=37 --stock Y=3")
    expect ran.stdout.starts_with(
      changed_for_stock
        + "With the best-looking layout and 120 picks, Y would be short by 2 yards.\n"
        + "With the best-looking layout and 120 picks, B would be short by 1 yard.\n\n"
        + "Sett, from the center out: Y/"
    )
  })
}

test "over a thousand yards are written as in the yarn table" with scenarios {
  with_tool(() => {
    expect run_command("K40 R40 --width 10 --length 1000 --epi 20 --stock K=5600").stdout
      .contains("\nWith the best-looking layout and 20000 picks, K would be short by 1203 yards.\n")
  })
}

// Runs the request with a stock, and again with the yards that the plan names added to it.
fn check_best_layout(request: Request, surpluses: Surpluses, options: Str) {
  unchecked = run_command(request.arguments())
  best = printout.read(unchecked.stdout)
  var stock = stock_near(best, surpluses)
  printed =
    printout.read(run_command("{request.arguments()} {options} {stock_arguments(stock)}").stdout)
  if not printed.says_stock_is_enough {
    expect printed.preface == ""
    return
  }

  picks = best.picks else panic("there's a length")
  var lines = List<Text>()
  for yarn in printed.yarns {
    needed =
      best.yarns.first_where(other => other.name == yarn.name)?.yards else panic("it's there")
    if yarn.stock is some(yards) and yards < needed {
      lines.push(
        "With the best-looking layout and {picks} picks, {short_by(yarn.name, needed - yards)}"
      )
      stock[yarn.name] = needed
    }
  }

  expect printed.preface == changed_for_stock + lines.join("\n") + "\n\n"
  again = run_command("{request.arguments()} {options} {stock_arguments(stock)}")
  expect again.exit_code == 0 and before_weft(again) == before_weft(unchecked)
}

test "adding the yards that are named gives the best-looking layout" (
  drawn: Request,
  surpluses: Surpluses,
) with scenarios {
  request = drawn.with_a_length()
  with_tool(() => check_best_layout(request, surpluses, each("", "--end-well")))
}
