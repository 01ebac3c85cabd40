// The command line. This is the only module that reaches the outside world.
import cli
import io
import ./report
import ./sett
import ./winding

type Words = List<Text> where it.size > 0

// Fits a tartan to a scarf. SETT lists its stripes from pivot to pivot, as in K/4 R24 K24 Y/4.
data Options {
  sett: Words,
  threads: sett.Threads,  // the scarf's width, in warp threads
}

Options is cli.Cli { sett as "SETT", threads as "-t --threads N" }

fn run(options: Options) {
  original = sett.parse(options.sett.join(" "))
  io.write_stdout(report.winding_list(original, winding.wind(original, options.threads)))
}

fn main() -> u8 {
  options = cli.read<Options>("tartan") catch e { return cli.report(e) }
  run(options) catch e {
    return match e {
      sett.SettError(mistake) => io.report(2, "tartan: {mistake}")
      io.Error(reason) => io.report(3, "tartan: {reason}")
    }
  }

  0
}
