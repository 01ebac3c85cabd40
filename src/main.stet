// The command line. This is the only module that reaches the outside world.
import cli
import io
import ./fit
import ./plan { Scarf }
import ./report
import ./sett

type Words = List<Text> where it.size > 0

// Fits a tartan to a scarf. SETT lists its stripes from pivot to pivot, as in K/4 R24 K24 Y/4.
data Options {
  sett: Words,
  threads: sett.Threads,         // the scarf's width, in warp threads
  repeats: sett.Threads = 1,     // fit at least N whole repeats across the scarf
  thinnest: sett.Threads = 2,    // reduce no stripe below N threads
  center: fit.Center = :either,  // the pivot to put in the middle
}

Options is cli.Cli {
  sett as "SETT", threads as "-t --threads N", center as "--center"
}

fn run(options: Options) {
  original = sett.parse(options.sett.join(" "))
  scarf = Scarf { threads: options.threads, repeats: options.repeats, thinnest: options.thinnest }

  io.write_stdout(report.describe(fit.fit(original, scarf, options.center)))
}

fn main() -> u8 {
  options = cli.read<Options>("tartan") catch e { return cli.report(e) }
  run(options) catch e {
    return match e {
      sett.SettError(mistake) => io.report(2, "tartan: {mistake}")
      fit.TooNarrow(reason) => io.report(2, "tartan: {reason}")
      io.Error(reason) => io.report(3, "tartan: {reason}")
    }
  }

  0
}
