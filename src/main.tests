// Runs the real main on a simulated machine. The tests here are of a whole plan, and those in
// command/ take one subject each, with the setts and helpers that are declared here.
import server/scenarios { CommandResult, read_file_bytes, run_command }
import ./printout
import ./requests { Request, Surpluses, stock_arguments, stock_near }
import ./samples { SmallCounts }

pub const stewart_sett = "R72 B8 K12 Y2 K4 W4 K4 G16 R8 K4 R4 W2"

// The sett fits this scarf as it is.
pub const unreduced_scarf = "K4 R24 K24 Y4 --threads 140 --center first"

// It has to be reduced for this one, to K/2 R11 K11 Y/2.
pub const reduced_scarf = "K4 R24 K24 Y4 --threads 60 --center first"

pub const changed_for_stock =
  "The best-looking layout needs more yarn than you have, so here is one that doesn't.\n"

pub fn with_tool(scene: fn()) { scenarios.run(main, autostart: false, scene) }

pub fn refusal(message: Str) -> CommandResult {
  CommandResult { exit_code: 2, stderr: "tartan: {message}\n" }
}

pub fn before_weft(ran: CommandResult) -> Str { ran.stdout.cut_text("\nWeft: ").0 }

test "a sett may be one argument or several" with scenarios {
  with_tool(() => {
    expected = CommandResult {
      stdout: """
        Sett, from the center out: K/4 R6 Y/2
        Yarn    Was  Now
        K         4    4
        R         6    6
        Y         2    2
        Repeat   18   18

        The scarf is 1.44 repeats wide, and its proportions are off by 0.0%.
        The edges fall in a broad stripe.
        The two sides match exactly.

        Warp: 26 threads, from left to right
        Yarn  Wind  Total
        R        3      3  cut from 6
        Y        2      5  pivot
        R        6     11
        K        4     15  center
        R        6     21
        Y        2     23  pivot
        R        3     26  cut from 6

        """,
    }

    expect run_command("K4 R6 Y2 -t 26") == expected
    expect run_command("'K4 R6 Y2' --threads 26") == expected
  })
}

test "a sett may have small letters and commas, and be reduced to single threads" with scenarios {
  with_tool(() => {
    ran = run_command("k/4,r24,db24,y/2 --threads 30 --thinnest 1 --center first")
    expect ran == CommandResult {
      stdout: """
        Sett, from the center out: K/1 R5 DB5 Y/1
        Yarn    Was  Now
        K         4    1
        R        24    5
        DB       24    5
        Y         2    1  thin line kept
        Repeat  102   22

        The scarf is 1.36 repeats wide, and its proportions are off by 3.2%.
        The edges fall in a broad stripe.
        The right side has one thread more than the left.

        Warp: 30 threads, from left to right
        Yarn  Wind  Total
        DB       3      3  cut from 5
        Y        1      4  pivot
        DB       5      9
        R        5     14
        K        1     15  center
        R        5     20
        DB       5     25
        Y        1     26  pivot
        DB       4     30  cut from 5

        """,
    }
  })
}

fn apart(word: Str, previous: Str) -> CommandResult {
  refusal("the sett's words must stand together, but {word} stands apart from {previous}")
}

test "a stray word after an option isn't taken for a stripe" with scenarios {
  with_tool(() => {
    expect run_command("K4 R24 K24 Y4 --width 9 --length 72 --epi 12 --stock R=500 K100")
      == apart("K100", "Y4")
  })
}

test "a stray word is named even if it wouldn't do as a stripe" with scenarios {
  with_tool(() => {
    (word, named) = each(("R100", "R100"), ("K=100", `"K=100"`), ("60", "60"), ("-3", "-3"))
    expect run_command("K4 R24 -t 60 {word}") == apart(named, "R24")
  })
}

test "-- isn't an option, and all that follows it is in the sett" with scenarios {
  with_tool(() => {
    expect run_command(each("-t 60 -- K4 R24", "-t 60 K4 -- R24")) == run_command("K4 R24 -t 60")
    expect run_command("K4 R24 -t 60 -- K100") == apart("K100", "R24")
    expect run_command("-t 60 -- K4 --pairs R24")
      == refusal("stripe 2 should be a yarn's letters and a count, such as R24")
  })
}

// Each option, with each way to join a value to it.
const option_uses: List<Text> = [
  "--threads 60", "--threads=60", "-t 60", "-t60", "--width 6", "--length 7", "--end-well",
  "--epi 12", "--stock R=500", "--stock=R=500", "--waste 0", "--waste -0", "--repeats 2",
  "--thinnest 3", "--center last", "--pairs", "--out a.ppm", "-o a.ppm", "-oa.ppm", "--zoom 1",
  "--color R=pink",
]

test "every option in the help has a use to try" with scenarios {
  with_tool(() => {
    for word in run_command("--help").stdout.words() {
      if word.starts_with("--") and word != "--help" {
        expect option_uses.any(use => use.cut(' ').0 == word)
      }
    }
  })
}

test "options may come before or after the sett's words, but never between them" with scenarios {
  (words, option) = (["K4", "R24", "B24", "Y4"], each(option_uses))
  rest = if option.starts_with("--width") {
    "--length 6 --epi 10"
  } else {
    "-t 60 --length 6 --epi 10"
  }

  // Each goes before the word at this position, or after the last.
  (option_at, rest_at) = (each(0..=4), each(0..=4))
  var line = List<Text>()
  for at in 0..=4 {
    if at == option_at { line.push(option) }
    if at == rest_at { line.push(rest) }
    if at < 4 { line.push(words[at]) }
  }

  with_tool(() => {
    ran = run_command(line.join(" "))
    if [option_at, rest_at].filter(at => 0 < at < 4).min() is some(gap) {
      expect ran == apart(words[gap], words[gap - 1]) and read_file_bytes("a.ppm") is none
    } else {
      options = if option_at <= rest_at { "{option} {rest}" } else { "{rest} {option}" }
      expect ran.exit_code == 0 and ran == run_command("{words.join(" ")} {options}")
    }
  })
}

test "a mistake in the sett is explained" with scenarios {
  with_tool(() => {
    expect run_command("K4 R0 -t 26") == refusal("stripe 2 should have from 1 to 100000 threads")
    expect run_command("K4 R -t 26")
      == refusal("stripe 2 should be a yarn's letters and a count, such as R24")
    expect run_command("K4 R/6 Y2 -t 26")
      == refusal("stripe 2 has a /, but only the first and last are pivots")
    expect run_command("K4 R6 R2 -t 26")
      == refusal("stripe 3 has the same yarn as the one before it")
    expect run_command("K4 R24 R8 Y4 --threads 60")
      == refusal("stripe 3 has the same yarn as the one before it")
    expect run_command("K4 -t 26") == refusal("a sett needs at least two stripes")
  })
}

test "a sett may be repeated, and centered on its last pivot" with scenarios {
  with_tool(() => {
    ran = run_command("K4 R24 K24 Y4 --threads 120 --repeats 2 --center last")
    expect ran == CommandResult {
      stdout: """
        Sett, from the center out: Y/2 K12 R12 K/2
        Yarn    Was  Now
        Y         4    2
        K        24   12
        R        24   12
        K         4    2
        Repeat  104   52

        The scarf is 2.31 repeats wide, and its proportions are off by 0.0%.
        The edges fall in a broad stripe.
        The two sides match exactly.

        Warp: 120 threads, from left to right
        Yarn  Wind  Total
        K        7      7  cut from 12
        Y        2      9  pivot
        K       12     21
        R       12     33
        K        2     35  pivot
        R       12     47
        K       12     59
        Y        2     61  center
        K       12     73
        R       12     85
        K        2     87  pivot
        R       12     99
        K       12    111
        Y        2    113  pivot
        K        7    120  cut from 12

        """,
    }
  })
}

test "a kept line and a poor edge are pointed out" with scenarios {
  with_tool(() => {
    narrow = run_command("K4 R24 K24 Y4 -t 14").stdout
    expect narrow.contains("K         4    2  thin line kept\nR        24    2\n")
    expect narrow.contains("An edge falls on a narrow stripe.")

    sliver = run_command("K20 R20 -t 63 --thinnest 20").stdout
    expect sliver.contains("An edge cuts a stripe to a sliver.")
    expect sliver.contains("The right side has one thread more than the left.")
  })
}

test "where the sides can't be equal, the right one has the extra thread" with scenarios {
  with_tool(() => {
    ran = run_command("K20 R20 --threads 63 --thinnest 20 --center first")
    expect ran == CommandResult {
      stdout: """
        Sett, from the center out: K/20 R/20
        Yarn    Was  Now
        K        20   20
        R        20   20
        Repeat   40   40

        The scarf is 1.57 repeats wide, and its proportions are off by 0.0%.
        An edge cuts a stripe to a sliver. Another width or number of repeats may avoid that.
        The right side has one thread more than the left.

        Warp: 63 threads, from left to right
        Yarn  Wind  Total
        K        1      1  cut from 20
        R       20     21  pivot
        K       20     41  center
        R       20     61  pivot
        K        2     63  cut from 20

        """,
    }
  })
}

test "a tartan isn't flattened to put its edges in a stripe that's no longer broad" with scenarios {
  with_tool(() => {
    gordon = run_command("B24 K4 B4 K4 B4 K24 G24 Y4 G24 K24 B24 K4 B4 -t 72").stdout
    expect gordon.contains(": B/4 K2 B2 K2 B2 K4 G4 Y2 G4 K4 B4 K2 B/2\n")
    expect gordon.contains("An edge falls on a narrow stripe.")

    stewart = run_command("R72 B8 K12 Y2 K4 W4 K4 G16 R8 K4 R4 W2 -t 100").stdout
    expect stewart.contains(": R/32 B4 K5 Y2 K2 W2 K2 G7 R4 K2 R2 W/2\n")
    expect stewart.contains("An edge falls on a narrow stripe.")
  })
}

test "a good edge isn't worth over five points of the proportions" with scenarios {
  with_tool(() => {
    stewart = run_command("{stewart_sett} --threads 104").stdout
    expect stewart.starts_with(
      "Sett, from the center out: R/34 B4 K6 Y2 K2 W2 K2 G7 R4 K2 R2 W/2\n"
    )
    expect stewart.contains("off by 3.4%.\nAn edge falls on a narrow stripe.")

    gordon = run_command("B24 K4 B4 K4 B4 K24 G24 Y4 G24 K24 B24 K4 B4 --threads 100").stdout
    expect gordon.starts_with(
      "Sett, from the center out: B/2 K2 B6 K6 G6 Y2 G6 K6 B2 K2 B2 K2 B/6\n"
    )
    expect gordon.contains("off by 11.8%.\nAn edge falls on a narrow stripe.")
  })
}

test "a good edge is still worth less than that" with scenarios {
  with_tool(() => {
    stewart = run_command("{stewart_sett} --threads 114").stdout
    expect stewart.starts_with(
      "Sett, from the center out: R/28 B3 K5 Y2 K2 W2 K2 G6 R3 K2 R2 W/2\n"
    )
    expect stewart.contains("off by 7.2%.\nThe edges fall in a broad stripe.")
  })
}

test "the distortion's floats decide a tie, and the last digit" with scenarios {
  with_tool(() => {
    // Either pivot is exactly as true in the center, and with no rounding the first would win.
    expect run_command("K6 R3 Y4 G11 --threads 14").stdout.contains(": G/2 Y2 R2 K/2\n")

    // This is exactly 28.75%.
    expect run_command("R63 LG17 --threads 4 --repeats 2 --thinnest 1").stdout
      .contains("its proportions are off by 28.7%.\n")
  })
}

test "a scarf that's too narrow is refused" with scenarios {
  with_tool(() => {
    expect run_command("K4 R24 K24 Y4 -t 13")
      == refusal("keeping every stripe takes at least 14 threads")
    expect run_command("K4 R24 K24 Y4 -t 13 --thinnest 1").exit_code == 0
  })
}

test "a width in inches is the same as its threads" with scenarios {
  with_tool(() => {
    in_threads = run_command("K4 R24 K24 Y4 -t 103")
    expect in_threads.exit_code == 0
    expect run_command("K4 R24 K24 Y4 --width 8.25 --epi 12.5") == in_threads
  })
}

test "a weft that's too short for every stripe is pointed out" with scenarios {
  with_tool(() => {
    mat = "K4 R96 K96 Y4 --width 20 --epi 20"
    expect run_command("{mat} --length 10").stdout.contains("""
      K15 R83 K3 R83 K16
      This weft is too short to hold every stripe whole on both sides.
      That takes 341 picks.

      """)
    expect run_command("{mat} --length 17").stdout.contains("That takes 341 picks.")
    expect not run_command("{mat} --length 17.05").stdout.contains("too short")
  })
}

test "a weft that ends poorly is pointed out, with the nearest that end well" with scenarios {
  with_tool(() => {
    ran = run_command("{unreduced_scarf} --length 10.4 --epi 20")
    expect ran.exit_code == 0
    expect ran.stdout.contains("""
      Weft: 208 picks, from top to bottom
      K2 R24 K24 Y4 K24 R24 K4 R24 K24 Y4 K24 R24 K2
      The weft ends poorly. It would end well at 204 or 228 picks.


      """)

    again = run_command("{unreduced_scarf} --length {each(204, 228)} --epi 1")
    expect again.exit_code == 0 and not again.stdout.contains("poorly")
  })
}

test "one poor end is enough for the remark" with scenarios {
  with_tool(() => {
    expect run_command("{unreduced_scarf} --length {each(205, 227)} --epi 1").stdout
      .contains("\nThe weft ends poorly. It would end well at 204 or 228 picks.\n")
  })
}

test "a better weft has every stripe, and at most 100,000 picks" with scenarios {
  with_tool(() => {
    expect run_command("{unreduced_scarf} --length 5.6 --epi 20").stdout.contains(
      "\nK2 Y4 K24 R24 K4 R24 K24 Y4 K2\nThe weft ends poorly. It would end well at 124 picks.\n\n"
    )

    // The second of these would next end well at 100,002 picks.
    longest = "-t 244 --center first --length 99999 --epi 1"
    expect run_command("K120 W2 {longest}").stdout.contains("end well at 99916 or 100000 picks.")
    expect run_command("K118 W4 {longest}").stdout.contains("end well at 99914 picks.")
  })
}

test "a sett with no broad stripe left has no better weft" with scenarios {
  with_tool(() => {
    expect run_command("K4 R24 K24 Y4 -t 16 --center first --length 2 --epi 10").stdout
      .contains("\nR1 K2 Y2 K2 R2 K2 R2 K2 Y2 K2 R1\nThe weft ends poorly.\n\n")
  })
}

test "a weft that's too short gets that remark alone" with scenarios {
  with_tool(() => {
    short = run_command("{unreduced_scarf} --length 107 --epi 1").stdout
    expect short.contains("That takes 108 picks.") and not short.contains("poorly")

    whole = run_command("{unreduced_scarf} --length 108 --epi 1").stdout
    expect whole.contains("poorly") and not whole.contains("too short")
  })
}

test "a size that's missing, doubled or out of range is refused" with scenarios {
  with_tool(() => {
    expect run_command("K4 R6") == refusal("give either --threads or --width")
    expect run_command("K4 R6 -t 30 --width 3 --epi 10")
      == refusal("give either --threads or --width")
    expect run_command("K4 R6 --width 3") == refusal("--width needs --epi")
    expect run_command("K4 R6 -t 30 --length 60") == refusal("--length needs --epi")
    expect run_command("K4 R6 --width 0 --epi 10")
      == refusal("--width should come to between 1 and 100000 threads")
    expect run_command("K4 R6 -t 30 --length 10001 --epi 10")
      == refusal("--length should come to between 1 and 100000 threads")
    expect run_command("K4 R6 --width 3 --epi 0").exit_code == 2
    expect run_command("K4 R6 -t 0").exit_code == 2
  })
}

test "in pairs, an odd count grows by a thread, and is compared as it was entered" with scenarios {
  with_tool(() => {
    ran = run_command("W1 B25 G13 R3 --width 5.05 --pairs --center first --epi 20")
    expect ran.exit_code == 0
    expect ran.stdout.starts_with("""
      Sett, from the center out: W/2 B26 G14 R/4
      Yarn    Was  Now
      W         1    2
      B        25   26
      G        13   14
      R         3    4
      Repeat   80   86

      The scarf is 1.19 repeats wide, and its proportions are off by 2.0%.
      The edges fall in a broad stripe.
      The two sides match exactly.

      Warp: 102 threads, from left to right
      """)
  })
}

test "in pairs, a thin line is kept at an even count" with scenarios {
  with_tool(() => {
    expect run_command("B48 K4 G30 Y2 R8 --threads 90 --pairs --thinnest 3").stdout.starts_with("""
      Sett, from the center out: B/24 K4 G14 Y2 R/4
      Yarn    Was  Now
      B        48   24
      K         4    4  thin line kept
      G        30   14
      Y         2    2  thin line kept
      R         8    4
      Repeat  128   68

      The scarf is 1.32 repeats wide, and its proportions are off by 8.3%.
      """)
  })
}

test "odd edges are pointed out, but only in pairs" with scenarios {
  with_tool(() => {
    odd = run_command("K4 R24 K24 Y4 --threads 60 --pairs --center first")
    expect odd.exit_code == 0
    expect odd.stdout.starts_with("Sett, from the center out: K/2 R10 K10 Y/2\n")
    expect odd.stdout.contains("""
      The scarf is 1.36 repeats wide, and its proportions are off by 1.4%.
      The edges fall in a broad stripe.
      The two sides match exactly.
      Each edge has a single thread left over from the pairs.

      Warp: 60 threads, from left to right
      """)
    expect run_command("K4 R6 Y2 -t 26 --pairs --center first").stdout.contains("left over")
    expect not run_command("K4 R6 Y2 -t 26 --center first").stdout.contains("left over")
  })
}

test "in pairs, the winding list counts the trips" with scenarios {
  with_tool(() => {
    expect run_command("K4 R24 K24 Y4 --threads 60 --pairs --center first").stdout.ends_with("""
      Warp: 60 threads, from left to right
      Yarn  Wind  Pairs  Total
      K        7    3+1      7  cut from 10
      Y        2      1      9  pivot
      K       10      5     19
      R       10      5     29
      K        2      1     31  center
      R       10      5     41
      K       10      5     51
      Y        2      1     53  pivot
      K        7    3+1     60  cut from 10

      """)
  })
}

const scarf_in_pairs = "K4 R24 K24 Y4 --threads 80 --pairs --center first"

test "in pairs, a better weft has even ends, and an odd first stripe is pointed out last"
    with scenarios {
  with_tool(() => {
    ran = run_command("{scarf_in_pairs} --length 6.35 --epi 20")
    expect ran.exit_code == 0
    expect ran.stdout.ends_with("""
      Weft: 128 picks, from top to bottom
      R3 K2 R14 K14 Y2 K14 R14 K2 R14 K14 Y2 K14 R14 K2 R3
      The weft ends poorly. It would end well at 118 or 134 picks.
      The first stripe is odd, so start its shuttle from the other side.

      Yarn, with 10% take-up and 24 inches of loom waste
      Yarn  Ends  Picks  Yards  Stock
      K       48     62     49      ?
      R       28     62     32      ?
      Y        4      4      4      ?

      """)

    again = run_command("{scarf_in_pairs} --length {each(118, 134)} --epi 1").stdout
    expect not again.contains("poorly") and not again.contains("shuttle")
  })
}

test "an odd first stripe is pointed out in a weft that ends well, or is too short" with scenarios {
  with_tool(() => {
    shuttle = "The first stripe is odd, so start its shuttle from the other side.\n\n"
    expect run_command("{scarf_in_pairs} --length 10 --epi 12 --stock R=38").stdout
      .contains("\nR7 K2 R12 K12 Y2 K12 R12 K2 R12 K12 Y2 K12 R12 K2 R7\n{shuttle}")
    expect run_command("{scarf_in_pairs} --length 8 --epi 1").stdout
      .contains("\nThat takes 62 picks.\n{shuttle}")
  })
}

test "a stripe that wasn't reduced is still broad when a line grows level with it" with scenarios {
  with_tool(() => {
    level = run_command("K3 R1 K2 --threads 10 --thinnest 1 --pairs").stdout
    expect level.contains("K         3    2\nR         1    2  thin line kept\nK         2    2\n")
    expect level.contains("The edges fall in a broad stripe.")
  })
}

test "README's scarf has no odd stripe in pairs" with scenarios {
  with_tool(() => {
    stewart = run_command("{stewart_sett} --width 8 --pairs --epi 20").stdout
    expect stewart.starts_with(
      "Sett, from the center out: R/44 B4 K8 Y2 K2 W2 K2 G10 R4 K2 R2 W/2\n"
    )
    expect stewart.contains(
      "off by 5.4%.\nThe edges fall in a broad stripe.\nThe two sides match exactly.\n\nWarp: 160 "
    )
  })
}

test "in pairs, a width that's odd, too narrow or out of range is refused" with scenarios {
  with_tool(() => {
    expect run_command("K4 R24 K24 Y4 --threads {each(1, 101)} --pairs")
      == refusal("--threads must be even with --pairs")
    expect run_command("W1 B25 G13 R3 --threads 22 --pairs --thinnest 3")
      == refusal("keeping every stripe takes at least 24 threads")
    expect run_command("K4 R6 --width 0.099 --epi 10 --pairs")
      == refusal("--width should come to between 1 and 100000 threads")
  })
}

test "in pairs, the limits apply to the length once it's even" with scenarios {
  with_tool(() => {
    scarf = "K400 R600 -t 2000 --epi 10 --pairs"
    expect run_command("{scarf} --length 10000.099").stdout.contains("Weft: 100000 picks")
    expect run_command("{scarf} --length 0.1").stdout.contains("Weft: 2 picks")
    expect run_command("{scarf} --length {each("0.099", "10000.1")}")
      == refusal("--length should come to between 1 and 100000 threads")
  })
}

test "the help shows --pairs, which takes no value" with scenarios {
  with_tool(() => {
    expect run_command("--help").stdout.contains("\n  --pairs             plan in pairs of threads")
  })
}

test "--end-well gives the weft and the yards of the new length" with scenarios {
  with_tool(() => {
    scarf = "{stewart_sett} --width 8 --epi 20 --stock R=500 --stock G=200"
    ran = run_command("{scarf} --length 60 --end-well")
    expect ran.exit_code == 0
    expect ran.stdout.contains("\nWeft: 1226 picks, from top to bottom\nR15 B5 K7 Y2 ")
    expect ran.stdout.ends_with("""
      K2 R2 W2 R2 K2 R5 G10 K2 W2 K2 Y2 K7 B5 R15
      The weft was moved from 1200 picks to end well. It's now 61.3 inches.

      Yarn, with 10% take-up and 24 inches of loom waste
      Yarn  Ends  Picks  Yards  Stock
      R       72    566    322    500
      B       10    100     50      ?
      K       30    260    140      ?
      Y        4     40     20      ?
      W        8     60     35      ?
      G       36    200    141    200

      """)
    expect before_weft(ran) == before_weft(run_command("{scarf} --length 60"))
  })
}

test "a tie goes to the longer weft, and half a tenth of an inch goes up" with scenarios {
  with_tool(() => {
    expect run_command("{reduced_scarf} --length 12.5 --epi 8 --end-well").stdout.contains("""
      Weft: 106 picks, from top to bottom
      R4 K2 R11 K11 Y2 K11 R11 K2 R11 K11 Y2 K11 R11 K2 R4
      The weft was moved from 100 picks to end well. It's now 13.3 inches.


      """)
  })
}

test "a weft may be shortened, and whole inches keep their decimal" with scenarios {
  with_tool(() => {
    expect run_command("{reduced_scarf} --length 7.1 --epi 24 --end-well").stdout.contains("""
      Weft: 168 picks, from top to bottom
      K11 Y2 K11 R11 K2 R11 K11 Y2 K11 R11 K2 R11 K11 Y2 K11 R11 K2 R11 K11 Y2
      K11
      The weft was moved from 170 picks to end well. It's now 7.0 inches.


      """)
  })
}

test "in pairs, a weft that was moved has no odd first stripe" with scenarios {
  with_tool(() => {
    length = each("7", "6.95")  // Both come to 140 picks.
    expect run_command("{reduced_scarf} --pairs --length {length} --epi 20 --end-well").stdout
      .contains("""
        Weft: 142 picks, from top to bottom
        K4 Y2 K10 R10 K2 R10 K10 Y2 K10 R10 K2 R10 K10 Y2 K10 R10 K2 R10 K10 Y2
        K4
        The weft was moved from 140 picks to end well. It's now 7.1 inches.


        """)
  })
}

test "a weft that ends well, is too short or has nowhere to go keeps its remarks" with scenarios {
  with_tool(() => {
    (arguments, ending) = each(
      ("{reduced_scarf} --pairs --length 5 --epi 20", "K2 R5\nThe first stripe is odd"),
      ("{reduced_scarf} --length 2 --epi 20", "both sides.\nThat takes 50 picks.\n\n"),
      ("K4 R4 --threads 6 --center first --length 2 --epi 10", "R1\nThe weft ends poorly.\n\n"),
    )
    ran = run_command("{arguments} --end-well")
    expect ran.exit_code == 0 and ran.stdout.contains(ending)
    expect ran == run_command(arguments)
  })
}

test "a move doesn't outrun the stock that the layout was changed for" with scenarios {
  with_tool(() => {
    // This ends well at 140 or 148 picks, and the longer takes 37 yards.
    scarf = "{reduced_scarf} --length 18 --epi 8 --end-well"
    (yards, picks) = each((36, 140), (37, 148))
    ran = run_command("{scarf} --stock R={yards}")
    printed = printout.read(ran.stdout)
    expect ran.exit_code == 0 and printed.says_stock_is_enough and not printed.is_short()
    expect printed.picks == picks
  })
}

test "a weft stays if its only move would make the yarn run short" with scenarios {
  with_tool(() => {
    scarf = "{reduced_scarf} --length 26 --epi 2 --stock K=74"
    ran = run_command("{scarf} --end-well")
    remark = "It would end well at 58 picks.\n"
    reason = "At 58 picks, K would be short by 9 yards."
    expect ran.exit_code == 0 and ran.stdout.contains("{remark}{reason}\n")
    expect without_lines(ran, [reason]) == run_command(scarf)
  })
}

test "a weft that the stock sends to the farther length says why" with scenarios {
  with_tool(() => {
    scarf = "{stewart_sett} --width 8 --length 60 --epi 8 --end-well"
    (yards, remarks) = each(
      (104, "48.5 inches.\nAt 492 picks, R would be short by 4 yards.\n"),
      (107, "48.5 inches.\nAt 492 picks, R would be short by 1 yard.\n"),
      (108, "61.5 inches.\n"),
    )
    ran = run_command("{scarf} --stock R={yards}")
    expect ran.exit_code == 0
    expect ran.stdout.contains(
      "\nThe weft was moved from 480 picks to end well. It's now {remarks}\n"
    )
  })
}

test "each yarn that keeps a weft from moving is named, before the word on the shuttle"
    with scenarios {
  with_tool(() => {
    scarf = "K4 R24 K24 Y4 --threads 92 --pairs --end-well --center first --length 8 --epi 10"
    ran = run_command("{scarf} --stock Y=5 --stock R=43 --stock K=59")
    expect ran.exit_code == 0
    expect ran.stdout.contains("""
      Weft: 80 picks, from top to bottom
      K1 Y2 K18 R18 K2 R18 K18 Y2 K1
      The weft ends poorly. It would end well at 90 picks.
      At 90 picks, K would be short by 5 yards.
      At 90 picks, R would be short by 2 yards.
      The first stripe is odd, so start its shuttle from the other side.


      """)
  })
}

test "a weft moves though the yarn is short, and a shortage is that of the new length"
    with scenarios {
  with_tool(() => {
    // This takes 150 yards as it's asked for, and 135 once it's moved.
    scarf = "K20 R4 -t 44 --center last --thinnest 20 --length 54 --epi 1"
    expect run_command("{scarf} --stock K=135").exit_code == 1

    short = run_command("{scarf} --stock K=134 --end-well")
    expect short.exit_code == 1 and short.stdout.ends_with("135    134  short by 1\n")

    enough = run_command("{scarf} --stock K=135 --end-well")
    expect enough.exit_code == 0 and enough.stdout.ends_with("135    135\n")
  })
}

test "a move to a shorter weft can end a shortage" with scenarios {
  with_tool(() => {
    scarf = "K40 R8 --threads 88 --end-well --thinnest 40 --center last"
    ran = run_command("{scarf} --length 10.8 --epi 10 --stock K=97")
    expect ran == CommandResult {
      stdout: """
        Sett, from the center out: R/8 K/40
        Yarn    Was  Now
        R         8    8
        K        40   40
        Repeat   48   48

        The scarf is 1.83 repeats wide, and its proportions are off by 0.0%.
        The edges fall in a broad stripe.
        The two sides match exactly.

        Warp: 88 threads, from left to right
        Yarn  Wind  Total
        K       40     40  pivot
        R        8     48  center
        K       40     88  pivot

        Weft: 88 picks, from top to bottom
        K40 R8 K40
        The weft was moved from 108 picks to end well. It's now 8.8 inches.

        Yarn, with 10% take-up and 24 inches of loom waste
        Yarn  Ends  Picks  Yards  Stock
        R        8      8     10      ?
        K       80     80     97     97

        """,
    }
  })
}

test "a move doesn't make a second yarn short" with scenarios {
  with_tool(() => {
    // K is short as it is. The nearer length is 869 picks, which takes 229 yards of R.
    scarf = "K4 R24 K24 Y4 --width 9 --length 72 --epi 12 --center first"
    ran = run_command("{scarf} --stock K=265 --stock R=227 --end-well")
    expect ran.exit_code == 1 and printout.read(ran.stdout).picks == 855
    expect ran.stdout.ends_with("""
      The weft was moved from 864 picks to end well. It's now 71.3 inches.
      At 869 picks, R would be short by 2 yards.

      Yarn, with 10% take-up and 24 inches of loom waste
      Yarn  Ends  Picks  Yards  Stock
      K       60    447    294    265  short by 29
      R       42    378    224    227
      Y        6     30     26      ?

      """)
  })
}

test "--end-well needs a length" with scenarios {
  with_tool(() => {
    expect run_command("K4 R24 K24 Y4 --threads 60 --epi 20 --end-well")
      == refusal("--end-well needs --length")
    expect run_command("K4 R6 -t 30 --length 60 --end-well") == refusal("--length needs --epi")
  })
}

test "the help shows --end-well, which takes no value" with scenarios {
  with_tool(() => {
    expect run_command("--help").stdout.contains("\n  --end-well          move the weft to ")
  })
}

type ExtraThreads = Int where 0 <= it <= 300

// The claims stop at the Plan, so this checks the spec's rules again on what the weaver reads.
// Each stripe has a yarn of its own, which says where it went.
test "the printed list keeps the spec's rules" (counts: SmallCounts, extra: ExtraThreads)
    with scenarios {
  yarns = List.filled_by(counts.size, at => "Z".repeat(at / 26) + "{Char(u8('A' + at % 26))}")
  words = List.filled_by(counts.size, at => "{yarns[at]}{counts[at]}")
  threads = 4 * counts.size + extra
  with_tool(() => {
    runs = printout.read(run_command("{words.join(" ")} -t {threads}").stdout).warp()
    expect runs.sum(run => run.threads) == threads
    for at in 1..runs.size { expect runs[at].yarn != runs[at - 1].yarn }

    var widths = List<Int>()
    for yarn in yarns {
      widths.push(runs.filter(run => run.yarn == yarn).map(run => run.threads).max() else 0)
    }

    for a in 0..counts.size {
      expect min(counts[a], 2) <= widths[a] <= counts[a]
      for b in 0..counts.size {
        if counts[a] > counts[b] { expect widths[a] >= widths[b] }
      }
    }
  })
}

test "the printed plan keeps the rules, whatever the options" (request: Request) with scenarios {
  with_tool(() => {
    ran = run_command(request.arguments())
    expect ran.exit_code == 0
    request.check(printout.read(ran.stdout))
  })
}

test "a thread or a pair too few is refused, whatever the options" (request: Request)
    with scenarios {
  fewest = request.fewest_threads()
  with_tool(() => {
    expect run_command(request.arguments_for(fewest - request.step()))
      == refusal("keeping every stripe takes at least {fewest} threads")
    expect run_command(request.arguments_for(fewest)).exit_code == 0
  })
}

test "a weft of the picks that were named ends well" (drawn: Request) with scenarios {
  request = drawn.with_longest_weft()
  with_tool(() => {
    first = printout.read(run_command(request.arguments()).stdout)
    expect first.picks == 144
    request.check(first)
    for picks in first.better_picks {
      no_length = Request { ..request, length: none }
      again = printout.read(run_command("{no_length.arguments()} --length {picks} --epi 1").stdout)
      expect again.changes == first.changes and again.picks == picks
      expect not again.says_weft_ends_poorly and again.picks_wanted is none
      expect again.weft == again.weft.reversed()
    }
  })
}

// Takes each of these lines out of what was printed, once.
fn without_lines(take ran: CommandResult, lines: [Text]) -> CommandResult {
  for line in lines {
    (above, some(below)) = ran.stdout.cut_text("\n{line}") else panic("it isn't there")
    ran.stdout = above + below
  }

  ran
}

// Runs the request with and without --end-well, and compares the two.
fn check_end_well(request: Request, surpluses: Surpluses) {
  stock = stock_near(printout.read(run_command(request.arguments()).stdout), surpluses)
  arguments = "{request.arguments()} {stock_arguments(stock)}"
  (plain, ran) = (run_command(arguments), run_command("{arguments} --end-well"))
  (asked, printed) = (printout.read(plain.stdout), printout.read(ran.stdout))
  request.check(asked, stock)

  expect printed.ruled_out == request.ruled_out_lines(asked)
  if request.moved_picks(asked) is some(picks) {
    request.check_moved(printed, picks, stock)
    expect before_weft(ran) == before_weft(plain)
    expect ran.exit_code == if printed.is_short() { 1 } else { 0 }
  } else {
    expect without_lines(ran, printed.ruled_out) == plain
  }
}

test "--end-well moves the weft to a length that was named, and keeps the sett and the warp" (
  drawn: Request,
  surpluses: Surpluses,
) with scenarios {
  with_tool(() => check_end_well(drawn.with_a_length(), surpluses))
}

// Few of those requests have stock that a move could outrun.
test "--end-well does so for a long weft, with no yarn to spare" (drawn: Request) with scenarios {
  with_tool(() => check_end_well(drawn.with_longest_weft(), [0, 0, 0, 0, 0]))
}

type YarnPlace = Int where 0 <= it <= 4

test "--end-well does so when one yarn is short already" (drawn: Request, short: YarnPlace)
    with scenarios {
  request = drawn.with_longest_weft()
  surpluses: Surpluses = List.filled_by(5, at => if at == short { -3 } else { 0 })
  with_tool(() => check_end_well(request, surpluses))
}
