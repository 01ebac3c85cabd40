// Runs the real main on a simulated machine. The tests here are of a whole plan, and those in
// command/ take one subject each, with the setts and helpers that are declared here.
import server/scenarios { CommandResult, read_file_bytes, run_command }
import ./printout
import ./requests { Request }
import ./samples { SmallCounts }

pub const stewart_sett = "R72 B8 K12 Y2 K4 W4 K4 G16 R8 K4 R4 W2"

// The sett fits this scarf as it is.
pub const unreduced_scarf = "K4 R24 K24 Y4 --threads 140 --center first"

// It has to be reduced for this one, to K/2 R11 K11 Y/2.
pub const reduced_scarf = "K4 R24 K24 Y4 --threads 60 --center first"

pub const changed_for_stock =
  "The best-looking layout needs more yarn than you have, so here is one that doesn't.\n"

pub fn with_tool(scene: fn()) { scenarios.run(main, autostart: false, scene) }

pub fn refusal(message: Str) -> CommandResult {
  CommandResult { exit_code: 2, stderr: "tartan: {message}\n" }
}

pub fn before_weft(ran: CommandResult) -> Str { ran.stdout.cut_text("\nWeft: ").0 }

test "a sett may be one argument or several" with scenarios {
  with_tool(() => {
    expected = CommandResult {
      stdout: """
        Sett, from the center out: K/4 R6 Y/2
        Yarn    Was  Now
        K         4    4
        R         6    6
        Y         2    2
        Repeat   18   18

        The scarf is 1.44 repeats wide, and its proportions are off by 0.0%.
        The edges fall in a broad stripe.
        The two sides match exactly.

        Warp: 26 threads, from left to right
        Yarn  Wind  Total
        R        3      3  cut from 6
        Y        2      5  pivot
        R        6     11
        K        4     15  center
        R        6     21
        Y        2     23  pivot
        R        3     26  cut from 6

        """,
    }

    expect run_command("K4 R6 Y2 -t 26") == expected
    expect run_command("'K4 R6 Y2' --threads 26") == expected
  })
}

test "a sett may have small letters and commas, and be reduced to single threads" with scenarios {
  with_tool(() => {
    ran = run_command("k/4,r24,db24,y/2 --threads 30 --thinnest 1 --center first")
    expect ran == CommandResult {
      stdout: """
        Sett, from the center out: K/1 R5 DB5 Y/1
        Yarn    Was  Now
        K         4    1
        R        24    5
        DB       24    5
        Y         2    1  thin line kept
        Repeat  102   22

        The scarf is 1.36 repeats wide, and its proportions are off by 3.2%.
        The edges fall in a broad stripe.
        The right side has one thread more than the left.

        Warp: 30 threads, from left to right
        Yarn  Wind  Total
        DB       3      3  cut from 5
        Y        1      4  pivot
        DB       5      9
        R        5     14
        K        1     15  center
        R        5     20
        DB       5     25
        Y        1     26  pivot
        DB       4     30  cut from 5

        """,
    }
  })
}

fn apart(word: Str, previous: Str) -> CommandResult {
  refusal("the sett's words must stand together, but {word} stands apart from {previous}")
}

test "a stray word after an option isn't taken for a stripe" with scenarios {
  with_tool(() => {
    expect run_command("K4 R24 K24 Y4 --width 9 --length 72 --epi 12 --stock R=500 K100")
      == apart("K100", "Y4")
  })
}

test "a stray word is named even if it wouldn't do as a stripe" with scenarios {
  with_tool(() => {
    (word, named) = each(("R100", "R100"), ("K=100", `"K=100"`), ("60", "60"), ("-3", "-3"))
    expect run_command("K4 R24 -t 60 {word}") == apart(named, "R24")
  })
}

test "-- isn't an option, and all that follows it is in the sett" with scenarios {
  with_tool(() => {
    expect run_command(each("-t 60 -- K4 R24", "-t 60 K4 -- R24")) == run_command("K4 R24 -t 60")
    expect run_command("K4 R24 -t 60 -- K100") == apart("K100", "R24")
    expect run_command("-t 60 -- K4 --pairs R24")
      == refusal("stripe 2 should be a yarn's letters and a count, such as R24")
  })
}

// Each option, with each way to join a value to it.
const option_uses: List<Text> = [
  "--threads 60", "--threads=60", "-t 60", "-t60", "--width 6", "--length 7", "--end-well",
  "--epi 12", "--stock R=500", "--stock=R=500", "--waste 0", "--waste -0", "--repeats 2",
  "--thinnest 3", "--center last", "--pairs", "--out a.ppm", "-o a.ppm", "-oa.ppm", "--zoom 1",
  "--color R=pink",
]

test "every option in the help has a use to try" with scenarios {
  with_tool(() => {
    for word in run_command("--help").stdout.words() {
      if word.starts_with("--") and word != "--help" {
        expect option_uses.any(use => use.cut(' ').0 == word)
      }
    }
  })
}

test "options may come before or after the sett's words, but never between them" with scenarios {
  (words, option) = (["K4", "R24", "B24", "Y4"], each(option_uses))
  rest = if option.starts_with("--width") {
    "--length 6 --epi 10"
  } else {
    "-t 60 --length 6 --epi 10"
  }

  // Each goes before the word at this position, or after the last.
  (option_at, rest_at) = (each(0..=4), each(0..=4))
  var line = List<Text>()
  for at in 0..=4 {
    if at == option_at { line.push(option) }
    if at == rest_at { line.push(rest) }
    if at < 4 { line.push(words[at]) }
  }

  with_tool(() => {
    ran = run_command(line.join(" "))
    if [option_at, rest_at].filter(at => 0 < at < 4).min() is some(gap) {
      expect ran == apart(words[gap], words[gap - 1]) and read_file_bytes("a.ppm") is none
    } else {
      options = if option_at <= rest_at { "{option} {rest}" } else { "{rest} {option}" }
      expect ran.exit_code == 0 and ran == run_command("{words.join(" ")} {options}")
    }
  })
}

test "a mistake in the sett is explained" with scenarios {
  with_tool(() => {
    expect run_command("K4 R0 -t 26") == refusal("stripe 2 should have from 1 to 100000 threads")
    expect run_command("K4 R -t 26")
      == refusal("stripe 2 should be a yarn's letters and a count, such as R24")
    expect run_command("K4 R/6 Y2 -t 26")
      == refusal("stripe 2 has a /, but only the first and last are pivots")
    expect run_command("K4 R6 R2 -t 26")
      == refusal("stripe 3 has the same yarn as the one before it")
    expect run_command("K4 R24 R8 Y4 --threads 60")
      == refusal("stripe 3 has the same yarn as the one before it")
    expect run_command("K4 -t 26") == refusal("a sett needs at least two stripes")
  })
}

test "a sett may be repeated, and centered on its last pivot" with scenarios {
  with_tool(() => {
    ran = run_command("K4 R24 K24 Y4 --threads 120 --repeats 2 --center last")
    expect ran == CommandResult {
      stdout: """
        Sett, from the center out: Y/2 K12 R12 K/2
        Yarn    Was  Now
        Y         4    2
        K        24   12
        R        24   12
        K         4    2
        Repeat  104   52

        The scarf is 2.31 repeats wide, and its proportions are off by 0.0%.
        The edges fall in a broad stripe.
        The two sides match exactly.

        Warp: 120 threads, from left to right
        Yarn  Wind  Total
        K        7      7  cut from 12
        Y        2      9  pivot
        K       12     21
        R       12     33
        K        2     35  pivot
        R       12     47
        K       12     59
        Y        2     61  center
        K       12     73
        R       12     85
        K        2     87  pivot
        R       12     99
        K       12    111
        Y        2    113  pivot
        K        7    120  cut from 12

        """,
    }
  })
}

test "a kept line and a poor edge are pointed out" with scenarios {
  with_tool(() => {
    narrow = run_command("K4 R24 K24 Y4 -t 14").stdout
    expect narrow.contains("K         4    2  thin line kept\nR        24    2\n")
    expect narrow.contains("An edge falls on a narrow stripe.")

    sliver = run_command("K20 R20 -t 63 --thinnest 20").stdout
    expect sliver.contains("An edge cuts a stripe to a sliver.")
    expect sliver.contains("The right side has one thread more than the left.")
  })
}

test "where the sides can't be equal, the right one has the extra thread" with scenarios {
  with_tool(() => {
    ran = run_command("K20 R20 --threads 63 --thinnest 20 --center first")
    expect ran == CommandResult {
      stdout: """
        Sett, from the center out: K/20 R/20
        Yarn    Was  Now
        K        20   20
        R        20   20
        Repeat   40   40

        The scarf is 1.57 repeats wide, and its proportions are off by 0.0%.
        An edge cuts a stripe to a sliver. Another width or number of repeats may avoid that.
        The right side has one thread more than the left.

        Warp: 63 threads, from left to right
        Yarn  Wind  Total
        K        1      1  cut from 20
        R       20     21  pivot
        K       20     41  center
        R       20     61  pivot
        K        2     63  cut from 20

        """,
    }
  })
}

test "a tartan isn't flattened to put its edges in a stripe that's no longer broad" with scenarios {
  with_tool(() => {
    gordon = run_command("B24 K4 B4 K4 B4 K24 G24 Y4 G24 K24 B24 K4 B4 -t 72").stdout
    expect gordon.contains(": B/4 K2 B2 K2 B2 K4 G4 Y2 G4 K4 B4 K2 B/2\n")
    expect gordon.contains("An edge falls on a narrow stripe.")

    stewart = run_command("R72 B8 K12 Y2 K4 W4 K4 G16 R8 K4 R4 W2 -t 100").stdout
    expect stewart.contains(": R/32 B4 K5 Y2 K2 W2 K2 G7 R4 K2 R2 W/2\n")
    expect stewart.contains("An edge falls on a narrow stripe.")
  })
}

test "a good edge isn't worth over five points of the proportions" with scenarios {
  with_tool(() => {
    stewart = run_command("{stewart_sett} --threads 104").stdout
    expect stewart.starts_with(
      "Sett, from the center out: R/34 B4 K6 Y2 K2 W2 K2 G7 R4 K2 R2 W/2\n"
    )
    expect stewart.contains("off by 3.4%.\nAn edge falls on a narrow stripe.")

    gordon = run_command("B24 K4 B4 K4 B4 K24 G24 Y4 G24 K24 B24 K4 B4 --threads 100").stdout
    expect gordon.starts_with(
      "Sett, from the center out: B/2 K2 B6 K6 G6 Y2 G6 K6 B2 K2 B2 K2 B/6\n"
    )
    expect gordon.contains("off by 11.8%.\nAn edge falls on a narrow stripe.")
  })
}

test "a good edge is still worth less than that" with scenarios {
  with_tool(() => {
    stewart = run_command("{stewart_sett} --threads 114").stdout
    expect stewart.starts_with(
      "Sett, from the center out: R/28 B3 K5 Y2 K2 W2 K2 G6 R3 K2 R2 W/2\n"
    )
    expect stewart.contains("off by 7.2%.\nThe edges fall in a broad stripe.")
  })
}

test "the distortion's floats decide a tie, and the last digit" with scenarios {
  with_tool(() => {
    // Either pivot is exactly as true in the center, and with no rounding the first would win.
    expect run_command("K6 R3 Y4 G11 --threads 14").stdout.contains(": G/2 Y2 R2 K/2\n")

    // This is exactly 28.75%.
    expect run_command("R63 LG17 --threads 4 --repeats 2 --thinnest 1").stdout
      .contains("its proportions are off by 28.7%.\n")
  })
}

test "a scarf that's too narrow is refused" with scenarios {
  with_tool(() => {
    expect run_command("K4 R24 K24 Y4 -t 13")
      == refusal("keeping every stripe takes at least 14 threads")
    expect run_command("K4 R24 K24 Y4 -t 13 --thinnest 1").exit_code == 0
  })
}

test "a width in inches is the same as its threads" with scenarios {
  with_tool(() => {
    in_threads = run_command("K4 R24 K24 Y4 -t 103")
    expect in_threads.exit_code == 0
    expect run_command("K4 R24 K24 Y4 --width 8.25 --epi 12.5") == in_threads
  })
}

test "a size that's missing, doubled or out of range is refused" with scenarios {
  with_tool(() => {
    expect run_command("K4 R6") == refusal("give either --threads or --width")
    expect run_command("K4 R6 -t 30 --width 3 --epi 10")
      == refusal("give either --threads or --width")
    expect run_command("K4 R6 --width 3") == refusal("--width needs --epi")
    expect run_command("K4 R6 -t 30 --length 60") == refusal("--length needs --epi")
    expect run_command("K4 R6 --width 0 --epi 10")
      == refusal("--width should come to between 1 and 100000 threads")
    expect run_command("K4 R6 -t 30 --length 10001 --epi 10")
      == refusal("--length should come to between 1 and 100000 threads")
    expect run_command("K4 R6 --width 3 --epi 0").exit_code == 2
    expect run_command("K4 R6 -t 0").exit_code == 2
  })
}

test "in pairs, an odd count grows by a thread, and is compared as it was entered" with scenarios {
  with_tool(() => {
    ran = run_command("W1 B25 G13 R3 --width 5.05 --pairs --center first --epi 20")
    expect ran.exit_code == 0
    expect ran.stdout.starts_with("""
      Sett, from the center out: W/2 B26 G14 R/4
      Yarn    Was  Now
      W         1    2
      B        25   26
      G        13   14
      R         3    4
      Repeat   80   86

      The scarf is 1.19 repeats wide, and its proportions are off by 2.0%.
      The edges fall in a broad stripe.
      The two sides match exactly.

      Warp: 102 threads, from left to right
      """)
  })
}

test "in pairs, a thin line is kept at an even count" with scenarios {
  with_tool(() => {
    expect run_command("B48 K4 G30 Y2 R8 --threads 90 --pairs --thinnest 3").stdout.starts_with("""
      Sett, from the center out: B/24 K4 G14 Y2 R/4
      Yarn    Was  Now
      B        48   24
      K         4    4  thin line kept
      G        30   14
      Y         2    2  thin line kept
      R         8    4
      Repeat  128   68

      The scarf is 1.32 repeats wide, and its proportions are off by 8.3%.
      """)
  })
}

test "odd edges are pointed out, but only in pairs" with scenarios {
  with_tool(() => {
    odd = run_command("K4 R24 K24 Y4 --threads 60 --pairs --center first")
    expect odd.exit_code == 0
    expect odd.stdout.starts_with("Sett, from the center out: K/2 R10 K10 Y/2\n")
    expect odd.stdout.contains("""
      The scarf is 1.36 repeats wide, and its proportions are off by 1.4%.
      The edges fall in a broad stripe.
      The two sides match exactly.
      Each edge has a single thread left over from the pairs.

      Warp: 60 threads, from left to right
      """)
    expect run_command("K4 R6 Y2 -t 26 --pairs --center first").stdout.contains("left over")
    expect not run_command("K4 R6 Y2 -t 26 --center first").stdout.contains("left over")
  })
}

test "in pairs, the winding list counts the trips" with scenarios {
  with_tool(() => {
    expect run_command("K4 R24 K24 Y4 --threads 60 --pairs --center first").stdout.ends_with("""
      Warp: 60 threads, from left to right
      Yarn  Wind  Pairs  Total
      K        7    3+1      7  cut from 10
      Y        2      1      9  pivot
      K       10      5     19
      R       10      5     29
      K        2      1     31  center
      R       10      5     41
      K       10      5     51
      Y        2      1     53  pivot
      K        7    3+1     60  cut from 10

      """)
  })
}

test "a stripe that wasn't reduced is still broad when a line grows level with it" with scenarios {
  with_tool(() => {
    level = run_command("K3 R1 K2 --threads 10 --thinnest 1 --pairs").stdout
    expect level.contains("K         3    2\nR         1    2  thin line kept\nK         2    2\n")
    expect level.contains("The edges fall in a broad stripe.")
  })
}

test "README's scarf has no odd stripe in pairs" with scenarios {
  with_tool(() => {
    stewart = run_command("{stewart_sett} --width 8 --pairs --epi 20").stdout
    expect stewart.starts_with(
      "Sett, from the center out: R/44 B4 K8 Y2 K2 W2 K2 G10 R4 K2 R2 W/2\n"
    )
    expect stewart.contains(
      "off by 5.4%.\nThe edges fall in a broad stripe.\nThe two sides match exactly.\n\nWarp: 160 "
    )
  })
}

test "in pairs, a width that's odd, too narrow or out of range is refused" with scenarios {
  with_tool(() => {
    expect run_command("K4 R24 K24 Y4 --threads {each(1, 101)} --pairs")
      == refusal("--threads must be even with --pairs")
    expect run_command("W1 B25 G13 R3 --threads 22 --pairs --thinnest 3")
      == refusal("keeping every stripe takes at least 24 threads")
    expect run_command("K4 R6 --width 0.099 --epi 10 --pairs")
      == refusal("--width should come to between 1 and 100000 threads")
  })
}

test "in pairs, the limits apply to the length once it's even" with scenarios {
  with_tool(() => {
    scarf = "K400 R600 -t 2000 --epi 10 --pairs"
    expect run_command("{scarf} --length 10000.099").stdout.contains("Weft: 100000 picks")
    expect run_command("{scarf} --length 0.1").stdout.contains("Weft: 2 picks")
    expect run_command("{scarf} --length {each("0.099", "10000.1")}")
      == refusal("--length should come to between 1 and 100000 threads")
  })
}

test "the help shows --pairs, which takes no value" with scenarios {
  with_tool(() => {
    expect run_command("--help").stdout.contains("\n  --pairs             plan in pairs of threads")
  })
}

test "the help shows --end-well, which takes no value" with scenarios {
  with_tool(() => {
    expect run_command("--help").stdout.contains("\n  --end-well          move the weft to ")
  })
}

type ExtraThreads = Int where 0 <= it <= 300

// The claims stop at the Plan, so this checks the spec's rules again on what the weaver reads.
// Each stripe has a yarn of its own, which says where it went.
test "the printed list keeps the spec's rules" (counts: SmallCounts, extra: ExtraThreads)
    with scenarios {
  yarns = List.filled_by(counts.size, at => "Z".repeat(at / 26) + "{Char(u8('A' + at % 26))}")
  words = List.filled_by(counts.size, at => "{yarns[at]}{counts[at]}")
  threads = 4 * counts.size + extra
  with_tool(() => {
    runs = printout.read(run_command("{words.join(" ")} -t {threads}").stdout).warp()
    expect runs.sum(run => run.threads) == threads
    for at in 1..runs.size { expect runs[at].yarn != runs[at - 1].yarn }

    var widths = List<Int>()
    for yarn in yarns {
      widths.push(runs.filter(run => run.yarn == yarn).map(run => run.threads).max() else 0)
    }

    for a in 0..counts.size {
      expect min(counts[a], 2) <= widths[a] <= counts[a]
      for b in 0..counts.size {
        if counts[a] > counts[b] { expect widths[a] >= widths[b] }
      }
    }
  })
}

test "the printed plan keeps the rules, whatever the options" (request: Request) with scenarios {
  with_tool(() => {
    ran = run_command(request.arguments())
    expect ran.exit_code == 0
    request.check(printout.read(ran.stdout))
  })
}

test "a thread or a pair too few is refused, whatever the options" (request: Request)
    with scenarios {
  fewest = request.fewest_threads()
  with_tool(() => {
    expect run_command(request.arguments_for(fewest - request.step()))
      == refusal("keeping every stripe takes at least {fewest} threads")
    expect run_command(request.arguments_for(fewest)).exit_code == 0
  })
}
