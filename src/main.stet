// The command. This is the only module that reaches the outside world.
import cli
import colors { Color }
import io
import ./ending
import ./fit
import ./options {
  Misuse, Options, by_yarn, check_picture_name, check_sett_is_together, is_requested,
  requested_scarf, requested_supply,
}
import ./palette
import ./plan { Plan }
import ./report
import ./sett { Sett }
import ./weave
import ./yardage { Shortage, Supply }

// The plan was printed, but the stock doesn't cover it.
data ShortOfYarn {}

fn save_picture(path: Path, chosen: Plan, dyes: Map<Text, Color>, zoom: weave.Zoom) {
  claim before weave.Cloth.draw(cloth, _, _) {
    any palette.stripe_colors(stripes, given) returned found {
      stripes == chosen.reduced
        and given == dyes
        and weave.is_wound(cloth.warp, chosen.warp, found)
        and weave.is_wound(cloth.weft, chosen.weft, found)
    }
  }

  // A picture is refused just if it's too large, and then no file is touched.
  claim before io.save_with(_, _) {
    weave.is_small_enough(chosen.warp.threads(), chosen.weft.threads(), zoom)
  }

  claim before weave.Cloth.draw(_, used, _) { used == zoom }
  claim if fails weave.TooLarge(_) {
    not weave.is_small_enough(chosen.warp.threads(), chosen.weft.threads(), zoom)
      and io.save_with never called
  }

  claim never uses files except [io.save_with]

  // It succeeds only if the file was saved.
  claim if succeeds { io.save_with returned _ }
  claim if succeeds { weave.Cloth.draw returned _ }

  stripe_colors = palette.stripe_colors(chosen.reduced, dyes)
  cloth = weave.Cloth {
    warp: weave.thread_colors(chosen.warp, stripe_colors),
    weft: weave.thread_colors(chosen.weft, stripe_colors),
  }

  cloth.check_size(zoom)
  io.save_with(path, add => cloth.draw(zoom, add))
}

spec fn is_fitted(fitted: Plan, tartan: Sett, options: Options, supply: Supply?) -> Bool {
  is_requested(fitted.scarf, options)
    and fit.is_near_largest(fitted)
    and fit.answers(fitted, tartan, fitted.scarf, options.center)
    and fit.is_true_enough(fitted, tartan, options.center, supply)
}

// The weft is moved only on request, and the report is told just when it was, and from where.
spec fn is_printed_as(fitted: Plan, printed: Plan, move: report.Move?, options: Options) -> Bool {
  if move is some(made) {
    options.end_well
      and ending.is_moved(printed, fitted)
      and fitted.scarf.picks == made.from
      and options.epi == made.density
  } else {
    printed == fitted
  }
}

fn run(options: Options) {
  // A plan is fitted to the sett, the scarf and the stock that were asked for, and it's never over
  // five points less true than a layout that was tried and that the stock covers. That's the plan
  // that's printed, but for a weft that --end-well has moved, and a move makes no yarn short.
  claim before report.describe(printed, given, _, move, _) {
    any sett.parse(_) returned read {
      any fitted: Plan {
        is_fitted(fitted, read, options, given)
          and is_printed_as(fitted, printed, move, options)
          and (if given is some(known) { ending.makes_no_yarn_short(printed, fitted, known) })
      }
    }
  }

  claim before report.describe(_, given, _, _, _) {
    any requested_supply(_, _) returned requested { identical(given, requested) }
  }

  // The best-looking layout is found without the stock, and is printed whenever the stock covers
  // it. If another is printed, the report is told just what the best lacks, at the length asked
  // for.
  claim before report.describe(printed, given, passed_over, _, _) {
    any fit.fit(tartan, scarf, center) returned best {
      (any sett.parse(_) returned read { tartan == read })
        and center == options.center
        and is_requested(scarf, options)
        and if passed_over is some(shortage) {
          given is some(known)
            and not known.is_enough_for(best)
            and known.lacks(shortage.yards, best)
            and scarf.picks == shortage.picks
        } else {
          printed == best or ending.is_moved(printed, best)
        }
    }
  }

  // The plan that's printed is the one that was drawn, and it's printed only once that's saved.
  claim before report.describe(printed, _, _, _, _) {
    options.out is none or (last save_picture(_, drawn, _, _) returned _ and drawn == printed)
  }

  // It's drawn in the colors that were asked for.
  claim before save_picture(_, _, used, _) {
    any by_yarn<Color>(_, _, _) returned requested { identical(used, requested) }
  }

  // It's saved only under a name that says what it is.
  claim before save_picture(_, _, _, _) {
    options.out is some(file) and file.text().lower_ascii().ends_with(".ppm")
  }

  // A request that's refused prints no plan and touches no file.
  claim if fails and not (fails ShortOfYarn(_) or fails io.Error(_)) {
    io.write_stdout never called and io.save_with never called
  }

  claim never uses files except [save_picture]

  claim save_picture.calls.size <= 1 and report.describe.calls.size <= 1

  // It ends well only if the stock covers the plan that it printed, and reports no false shortage.
  claim if succeeds { report.describe called }
  claim every report.describe(printed, given, _, _, _) returned _ {
    if given is some(known) {
      (if succeeds { known.is_enough_for(printed) })
        and (if fails ShortOfYarn(_) { not known.is_enough_for(printed) })
    }
  }

  check_sett_is_together(Env.args().map(argument => "{argument}"))
  if options.out is some(file) { check_picture_name(file.text()) }
  tartan = sett.parse(options.sett.join(" "))
  dyes = by_yarn("--color", options.color, tartan)
  scarf = requested_scarf(options)
  supply = requested_supply(options, tartan)

  var chosen = fit.fit(tartan, scarf, options.center), passed_over: Shortage? = none
  if scarf.picks is some(asked) and supply is some(known) and not known.covers(chosen) {
    if fit.fit_to_stock(tartan, scarf, options.center, known) is some(thriftier) {
      passed_over = Shortage { picks: asked, yards: known.shortfalls(chosen) }
      chosen = thriftier
    }
  }

  var move: report.Move? = none, ruled_out: Shortage? = none
  if options.end_well and scarf.picks is some(asked) and supply is some(known) {
    ruled_out = ending.ruled_out(chosen, known)
    if ending.move_weft(chosen, known) is some(moved) {
      chosen = moved
      move = report.Move { from: asked, density: known.density }
    }
  }

  if options.out is some(file) { save_picture(file.path(), chosen, dyes, options.zoom) }
  io.write_stdout(report.describe(chosen, supply, passed_over, move, ruled_out))
  if supply is some(known) and not known.covers(chosen) { fail ShortOfYarn {} }
}

fn main() -> u8 {
  options = cli.read<Options>("tartan") catch e { return cli.report(e) }
  run(options) catch e {
    return match e {
      ShortOfYarn(_) => io.report(1, "tartan: there isn't enough yarn in stock for this scarf")
      Misuse(misuse) => io.report(2, "tartan: {misuse.message}")
      sett.SettError(mistake) => io.report(2, "tartan: {mistake}")
      fit.TooNarrow(reason) => io.report(2, "tartan: {reason}")
      palette.NoColor(reason) => io.report(2, "tartan: {reason}")
      weave.TooLarge(reason) => io.report(2, "tartan: {reason}")
      io.Error(reason) => io.report(3, "tartan: {reason}")
    }
  }

  0
}
