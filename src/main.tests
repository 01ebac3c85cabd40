// Runs the real main on a simulated machine. The tests here are of a whole plan, and those in
// command/ take one subject each, with the setts and helpers that are declared here.
import server/scenarios { CommandResult, run_command }
import ./printout
import ./requests { Request }
import ./samples { SmallCounts }

pub const stewart_sett = "R72 B8 K12 Y2 K4 W4 K4 G16 R8 K4 R4 W2"

// The sett fits this scarf as it is.
pub const unreduced_scarf = "K4 R24 K24 Y4 --threads 140 --center first"

// It has to be reduced for this one, to K/2 R11 K11 Y/2.
pub const reduced_scarf = "K4 R24 K24 Y4 --threads 60 --center first"

pub const changed_for_stock =
  "The best-looking layout needs more yarn than you have, so here is one that doesn't.\n"

pub fn with_tool(scene: fn()) { scenarios.run(main, autostart: false, scene) }

pub fn refusal(message: Str) -> CommandResult {
  CommandResult { exit_code: 2, stderr: "tartan: {message}\n" }
}

pub fn before_weft(ran: CommandResult) -> Str { ran.stdout.cut_text("\nWeft: ").0 }

type ExtraThreads = Int where 0 <= it <= 300

// The claims stop at the Plan, so this checks the spec's rules again on what the weaver reads.
// Each stripe has a yarn of its own, which says where it went.
test "the printed list keeps the spec's rules" (counts: SmallCounts, extra: ExtraThreads)
    with scenarios {
  yarns = List.filled_by(counts.size, at => "Z".repeat(at / 26) + "{Char(u8('A' + at % 26))}")
  words = List.filled_by(counts.size, at => "{yarns[at]}{counts[at]}")
  threads = 4 * counts.size + extra
  with_tool(() => {
    runs = printout.read(run_command("{words.join(" ")} -t {threads}").stdout).warp()
    expect runs.sum(run => run.threads) == threads
    for at in 1..runs.size { expect runs[at].yarn != runs[at - 1].yarn }

    var widths = List<Int>()
    for yarn in yarns {
      widths.push(runs.filter(run => run.yarn == yarn).map(run => run.threads).max() else 0)
    }

    for a in 0..counts.size {
      expect min(counts[a], 2) <= widths[a] <= counts[a]
      for b in 0..counts.size {
        if counts[a] > counts[b] { expect widths[a] >= widths[b] }
      }
    }
  })
}

test "the printed plan keeps the rules, whatever the options" (request: Request) with scenarios {
  with_tool(() => {
    ran = run_command(request.arguments())
    expect ran.exit_code == 0
    request.check(printout.read(ran.stdout))
  })
}
