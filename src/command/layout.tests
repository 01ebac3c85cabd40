// The sett and the warp that are chosen for a width, singly and in pairs.
import server/scenarios { CommandResult, run_command }
import ../main { refusal, stewart_sett, with_tool }
import ../requests { Request }

test "a sett may be repeated, and centered on its last pivot" with scenarios {
  with_tool(() => {
    ran = run_command("K4 R24 K24 Y4 --threads 120 --repeats 2 --center last")
    expect ran == CommandResult {
      stdout: """
        Sett, from the center out: Y/2 K12 R12 K/2
        Yarn    Was  Now
        Y         4    2
        K        24   12
        R        24   12
        K         4    2
        Repeat  104   52

        The scarf is 2.31 repeats wide, and its proportions are off by 0.0%.
        The edges fall in a broad stripe.
        The two sides match exactly.

        Warp: 120 threads, from left to right
        Yarn  Wind  Total
        K        7      7  cut from 12
        Y        2      9  pivot
        K       12     21
        R       12     33
        K        2     35  pivot
        R       12     47
        K       12     59
        Y        2     61  center
        K       12     73
        R       12     85
        K        2     87  pivot
        R       12     99
        K       12    111
        Y        2    113  pivot
        K        7    120  cut from 12

        """,
    }
  })
}

test "a kept line and a poor edge are pointed out" with scenarios {
  with_tool(() => {
    narrow = run_command("K4 R24 K24 Y4 -t 14").stdout
    expect narrow.contains("K         4    2  thin line kept\nR        24    2\n")
    expect narrow.contains("An edge falls on a narrow stripe.")

    sliver = run_command("K20 R20 -t 63 --thinnest 20").stdout
    expect sliver.contains("An edge cuts a stripe to a sliver.")
    expect sliver.contains("The right side has one thread more than the left.")
  })
}

test "where the sides can't be equal, the right one has the extra thread" with scenarios {
  with_tool(() => {
    ran = run_command("K20 R20 --threads 63 --thinnest 20 --center first")
    expect ran == CommandResult {
      stdout: """
        Sett, from the center out: K/20 R/20
        Yarn    Was  Now
        K        20   20
        R        20   20
        Repeat   40   40

        The scarf is 1.57 repeats wide, and its proportions are off by 0.0%.
        An edge cuts a stripe to a sliver. Another width or number of repeats may avoid that.
        The right side has one thread more than the left.

        Warp: 63 threads, from left to right
        Yarn  Wind  Total
        K        1      1  cut from 20
        R       20     21  pivot
        K       20     41  center
        R       20     61  pivot
        K        2     63  cut from 20

        """,
    }
  })
}

test "a tartan isn't flattened to put its edges in a stripe that's no longer broad" with scenarios {
  with_tool(() => {
    gordon = run_command("B24 K4 B4 K4 B4 K24 G24 Y4 G24 K24 B24 K4 B4 -t 72").stdout
    expect gordon.contains(": B/4 K2 B2 K2 B2 K4 G4 Y2 G4 K4 B4 K2 B/2\n")
    expect gordon.contains("An edge falls on a narrow stripe.")

    stewart = run_command("R72 B8 K12 Y2 K4 W4 K4 G16 R8 K4 R4 W2 -t 100").stdout
    expect stewart.contains(": R/32 B4 K5 Y2 K2 W2 K2 G7 R4 K2 R2 W/2\n")
    expect stewart.contains("An edge falls on a narrow stripe.")
  })
}

test "a good edge isn't worth over five points of the proportions" with scenarios {
  with_tool(() => {
    stewart = run_command("{stewart_sett} --threads 104").stdout
    expect stewart.starts_with(
      "Sett, from the center out: R/34 B4 K6 Y2 K2 W2 K2 G7 R4 K2 R2 W/2\n"
    )
    expect stewart.contains("off by 3.4%.\nAn edge falls on a narrow stripe.")

    gordon = run_command("B24 K4 B4 K4 B4 K24 G24 Y4 G24 K24 B24 K4 B4 --threads 100").stdout
    expect gordon.starts_with(
      "Sett, from the center out: B/2 K2 B6 K6 G6 Y2 G6 K6 B2 K2 B2 K2 B/6\n"
    )
    expect gordon.contains("off by 11.8%.\nAn edge falls on a narrow stripe.")
  })
}

test "a good edge is still worth less than that" with scenarios {
  with_tool(() => {
    stewart = run_command("{stewart_sett} --threads 114").stdout
    expect stewart.starts_with(
      "Sett, from the center out: R/28 B3 K5 Y2 K2 W2 K2 G6 R3 K2 R2 W/2\n"
    )
    expect stewart.contains("off by 7.2%.\nThe edges fall in a broad stripe.")
  })
}

test "the distortion's floats decide a tie, and the last digit" with scenarios {
  with_tool(() => {
    // Either pivot is exactly as true in the center, and with no rounding the first would win.
    expect run_command("K6 R3 Y4 G11 --threads 14").stdout.contains(": G/2 Y2 R2 K/2\n")

    // This is exactly 28.75%.
    expect run_command("R63 LG17 --threads 4 --repeats 2 --thinnest 1").stdout
      .contains("its proportions are off by 28.7%.\n")
  })
}

test "a scarf that's too narrow is refused" with scenarios {
  with_tool(() => {
    expect run_command("K4 R24 K24 Y4 -t 13")
      == refusal("keeping every stripe takes at least 14 threads")
    expect run_command("K4 R24 K24 Y4 -t 13 --thinnest 1").exit_code == 0
  })
}

test "a thread or a pair too few is refused, whatever the options" (request: Request)
    with scenarios {
  fewest = request.fewest_threads()
  with_tool(() => {
    expect run_command(request.arguments_for(fewest - request.step()))
      == refusal("keeping every stripe takes at least {fewest} threads")
    expect run_command(request.arguments_for(fewest)).exit_code == 0
  })
}

test "in pairs, an odd count grows by a thread, and is compared as it was entered" with scenarios {
  with_tool(() => {
    ran = run_command("W1 B25 G13 R3 --width 5.05 --pairs --center first --epi 20")
    expect ran.exit_code == 0
    expect ran.stdout.starts_with("""
      Sett, from the center out: W/2 B26 G14 R/4
      Yarn    Was  Now
      W         1    2
      B        25   26
      G        13   14
      R         3    4
      Repeat   80   86

      The scarf is 1.19 repeats wide, and its proportions are off by 2.0%.
      The edges fall in a broad stripe.
      The two sides match exactly.

      Warp: 102 threads, from left to right
      """)
  })
}

test "in pairs, a thin line is kept at an even count" with scenarios {
  with_tool(() => {
    expect run_command("B48 K4 G30 Y2 R8 --threads 90 --pairs --thinnest 3").stdout.starts_with("""
      Sett, from the center out: B/24 K4 G14 Y2 R/4
      Yarn    Was  Now
      B        48   24
      K         4    4  thin line kept
      G        30   14
      Y         2    2  thin line kept
      R         8    4
      Repeat  128   68

      The scarf is 1.32 repeats wide, and its proportions are off by 8.3%.
      """)
  })
}

test "odd edges are pointed out, but only in pairs" with scenarios {
  with_tool(() => {
    odd = run_command("K4 R24 K24 Y4 --threads 60 --pairs --center first")
    expect odd.exit_code == 0
    expect odd.stdout.starts_with("Sett, from the center out: K/2 R10 K10 Y/2\n")
    expect odd.stdout.contains("""
      The scarf is 1.36 repeats wide, and its proportions are off by 1.4%.
      The edges fall in a broad stripe.
      The two sides match exactly.
      Each edge has a single thread left over from the pairs.

      Warp: 60 threads, from left to right
      """)
    expect run_command("K4 R6 Y2 -t 26 --pairs --center first").stdout.contains("left over")
    expect not run_command("K4 R6 Y2 -t 26 --center first").stdout.contains("left over")
  })
}

test "in pairs, the winding list counts the trips" with scenarios {
  with_tool(() => {
    expect run_command("K4 R24 K24 Y4 --threads 60 --pairs --center first").stdout.ends_with("""
      Warp: 60 threads, from left to right
      Yarn  Wind  Pairs  Total
      K        7    3+1      7  cut from 10
      Y        2      1      9  pivot
      K       10      5     19
      R       10      5     29
      K        2      1     31  center
      R       10      5     41
      K       10      5     51
      Y        2      1     53  pivot
      K        7    3+1     60  cut from 10

      """)
  })
}

test "a stripe that wasn't reduced is still broad when a line grows level with it" with scenarios {
  with_tool(() => {
    level = run_command("K3 R1 K2 --threads 10 --thinnest 1 --pairs").stdout
    expect level.contains("K         3    2\nR         1    2  thin line kept\nK         2    2\n")
    expect level.contains("The edges fall in a broad stripe.")
  })
}

test "a real tartan has no odd stripe in pairs" with scenarios {
  with_tool(() => {
    stewart = run_command("{stewart_sett} --width 8 --pairs --epi 20").stdout
    expect stewart.starts_with(
      "Sett, from the center out: R/44 B4 K8 Y2 K2 W2 K2 G10 R4 K2 R2 W/2\n"
    )
    expect stewart.contains(
      "off by 5.4%.\nThe edges fall in a broad stripe.\nThe two sides match exactly.\n\nWarp: 160 "
    )
  })
}
