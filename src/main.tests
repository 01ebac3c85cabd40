// Runs the real main on a simulated machine. The tests here are of a whole plan, and those in
// command/ take one subject each, with the setts and helpers that are declared here.
import server/scenarios { CommandResult, read_file_bytes, run_command }
import ./printout
import ./requests { Request }
import ./samples { SmallCounts }

pub const stewart_sett = "R72 B8 K12 Y2 K4 W4 K4 G16 R8 K4 R4 W2"

// The sett fits this scarf as it is.
pub const unreduced_scarf = "K4 R24 K24 Y4 --threads 140 --center first"

// It has to be reduced for this one, to K/2 R11 K11 Y/2.
pub const reduced_scarf = "K4 R24 K24 Y4 --threads 60 --center first"

pub const changed_for_stock =
  "The best-looking layout needs more yarn than you have, so here is one that doesn't.\n"

pub fn with_tool(scene: fn()) { scenarios.run(main, autostart: false, scene) }

pub fn refusal(message: Str) -> CommandResult {
  CommandResult { exit_code: 2, stderr: "tartan: {message}\n" }
}

pub fn before_weft(ran: CommandResult) -> Str { ran.stdout.cut_text("\nWeft: ").0 }

test "README's scarf is planned and drawn as it's shown there" with scenarios {
  with_tool(() => {
    scarf = "K/4 R96 K96 Y/4 --width 8 --length 60 --epi 12"
    expect run_command("{scarf} --stock K=250 --stock R=200 --out scarf.ppm") == CommandResult {
      stdout: """
        Sett, from the center out: K/2 R19 K19 Y/2
        Yarn    Was  Now
        K         4    2  thin line kept
        R        96   19
        K        96   19
        Y         4    2  thin line kept
        Repeat  392   80

        The scarf is 1.20 repeats wide, and its proportions are off by 3.0%.
        The edges fall in a broad stripe.
        The two sides match exactly.

        Warp: 96 threads, from left to right
        Yarn  Wind  Total
        K        7      7  cut from 19
        Y        2      9  pivot
        K       19     28
        R       19     47
        K        2     49  center
        R       19     68
        K       19     87
        Y        2     89  pivot
        K        7     96  cut from 19

        Weft: 720 picks, from top to bottom
        Y1 K19 R19 K2 R19 K19 Y2 K19 R19 K2 R19 K19 Y2 K19 R19 K2 R19 K19 Y2 K19
        R19 K2 R19 K19 Y2 K19 R19 K2 R19 K19 Y2 K19 R19 K2 R19 K19 Y2 K19 R19 K2
        R19 K19 Y2 K19 R19 K2 R19 K19 Y2 K19 R19 K2 R19 K19 Y1
        The weft ends poorly. It would end well at 718 or 736 picks.

        Yarn, with 10% take-up and 24 inches of loom waste
        Yarn  Ends  Picks  Yards  Stock
        K       54    360    223    250
        R       38    342    179    200
        Y        4     18     15      ?

        """,
    }

    expect read_file_bytes("scarf.ppm") is some(picture) and picture.starts_with("P6\n384 2880\n")
  })
}

type ExtraThreads = Int where 0 <= it <= 300

// The claims stop at the Plan, so this checks the spec's rules again on what the weaver reads.
// Each stripe has a yarn of its own, which says where it went.
test "the printed list keeps the spec's rules" (counts: SmallCounts, extra: ExtraThreads)
    with scenarios {
  yarns = List.filled_by(counts.size, at => "Z".repeat(at / 26) + "{Char(u8('A' + at % 26))}")
  words = List.filled_by(counts.size, at => "{yarns[at]}{counts[at]}")
  threads = 4 * counts.size + extra
  with_tool(() => {
    runs = printout.read(run_command("{words.join(" ")} -t {threads}").stdout).warp()
    expect runs.sum(run => run.threads) == threads
    for at in 1..runs.size { expect runs[at].yarn != runs[at - 1].yarn }

    var widths = List<Int>()
    for yarn in yarns {
      widths.push(runs.filter(run => run.yarn == yarn).map(run => run.threads).max() else 0)
    }

    for a in 0..counts.size {
      expect min(counts[a], 2) <= widths[a] <= counts[a]
      for b in 0..counts.size {
        if counts[a] > counts[b] { expect widths[a] >= widths[b] }
      }
    }
  })
}

test "the printed plan keeps the rules, whatever the options" (request: Request) with scenarios {
  with_tool(() => {
    ran = run_command(request.arguments())
    expect ran.exit_code == 0
    request.check(printout.read(ran.stdout))
  })
}
