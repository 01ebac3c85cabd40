// The command. This is the only module that reaches the outside world.
import cli
import colors { Color }
import io
import ./design
import ./fit
import ./options { Misuse, Options, by_yarn, check_picture_name, check_sett_is_together }
import ./palette
import ./plan { Plan }
import ./report
import ./sett
import ./weave

// The plan was printed, but the stock doesn't cover it.
data ShortOfYarn {}

fn save_picture(path: Path, chosen: Plan, dyes: Map<Text, Color>, zoom: weave.Zoom) {
  claim before weave.Cloth.draw(cloth, _, _) {
    any palette.stripe_colors(stripes, given) returned found {
      stripes == chosen.reduced
        and given == dyes
        and weave.is_wound(cloth.warp, chosen.warp, found)
        and weave.is_wound(cloth.weft, chosen.weft, found)
    }
  }

  // A picture is refused just if it's too large, and then no file is touched.
  claim before io.save_with(_, _) {
    weave.is_small_enough(chosen.warp.threads(), chosen.weft.threads(), zoom)
  }

  claim before weave.Cloth.draw(_, used, _) { used == zoom }
  claim if fails weave.TooLarge(_) {
    not weave.is_small_enough(chosen.warp.threads(), chosen.weft.threads(), zoom)
      and io.save_with never called
  }

  claim never uses files except [io.save_with]

  // It succeeds only if the file was saved.
  claim if succeeds { io.save_with returned _ }
  claim if succeeds { weave.Cloth.draw returned _ }

  stripe_colors = palette.stripe_colors(chosen.reduced, dyes)
  cloth = weave.Cloth {
    warp: weave.thread_colors(chosen.warp, stripe_colors),
    weft: weave.thread_colors(chosen.weft, stripe_colors),
  }

  cloth.check_size(zoom)
  io.save_with(path, add => cloth.draw(zoom, add))
}

fn run(options: Options) {
  // What's printed is the design for the sett and the options that were given. The claims of
  // Options.brief and design.choose say what that is.
  claim before report.describe(printed) {
    any sett.parse(_) returned read {
      any Options.brief(given, tartan) returned brief {
        identical(given, options) and tartan == read and any design.choose(asked) returned chosen {
          identical(asked, brief) and identical(printed, chosen)
        }
      }
    }
  }

  // The plan that's printed is the one that was drawn, and it's printed only once that's saved.
  claim before report.describe(printed) {
    options.out is none or (last save_picture(_, drawn, _, _) returned _ and drawn == printed.plan)
  }

  // It's drawn in the colors that were asked for.
  claim before save_picture(_, _, used, _) {
    any by_yarn<Color>(_, _, _) returned requested { identical(used, requested) }
  }

  // It's saved only under a name that says what it is.
  claim before save_picture(_, _, _, _) {
    options.out is some(file) and file.text().lower_ascii().ends_with(".ppm")
  }

  // A request that's refused prints no plan and touches no file.
  claim if fails and not (fails ShortOfYarn(_) or fails io.Error(_)) {
    io.write_stdout never called and io.save_with never called
  }

  claim never uses files except [save_picture]

  claim save_picture.calls.size <= 1 and report.describe.calls.size <= 1

  // It succeeds only if the stock covers the plan that it printed, and reports no false shortage.
  claim if succeeds { report.describe called }
  claim every report.describe(printed) returned _ {
    (if succeeds { printed.is_covered() })
      and (if fails ShortOfYarn(_) { not printed.is_covered() })
  }

  check_sett_is_together(Env.args().map(argument => "{argument}"))
  if options.out is some(file) { check_picture_name(file.text()) }
  tartan = sett.parse(options.sett.join(" "))
  dyes = by_yarn("--color", options.color, tartan)

  chosen = design.choose(options.brief(tartan))
  if options.out is some(file) { save_picture(file.path(), chosen.plan, dyes, options.zoom) }
  io.write_stdout(report.describe(chosen))
  if chosen.is_short() { fail ShortOfYarn {} }
}

fn main() -> u8 {
  options = cli.read<Options>("tartan") catch e { return cli.report(e) }
  run(options) catch e {
    return match e {
      ShortOfYarn(_) => io.report(1, "tartan: there isn't enough yarn in stock for this scarf")
      Misuse(misuse) => io.report(2, "tartan: {misuse.message}")
      sett.SettError(mistake) => io.report(2, "tartan: {mistake}")
      fit.TooNarrow(reason) => io.report(2, "tartan: {reason}")
      palette.NoColor(reason) => io.report(2, "tartan: {reason}")
      weave.TooLarge(reason) => io.report(2, "tartan: {reason}")
      io.Error(reason) => io.report(3, "tartan: {reason}")
    }
  }

  0
}
