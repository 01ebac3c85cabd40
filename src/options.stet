// The options, and the checks that turn them into a brief and colors.
import cli
import colors { Color }
import ./design { Brief }
import ./fit
import ./measure { Density, Inches }
import ./plan { Scarf }
import ./sett { Sett, Threads, max_threads }
import ./unit { Unit }
import ./weave
import ./words
import ./yardage { Supply, Waste, Yards }

pub type Words = List<Text> where it.size > 0

// The options that take no value. List each new Bool of Options here too, or the word after it will
// be taken for its value, and a stray word there will be missed.
const flags: List<Text> = ["--end-well", "--pairs"]

// Fits a tartan to a scarf. SETT lists its stripes from pivot to pivot, as in K/4 R24 K24 Y/4.
pub data Options {
  sett: Words,
  threads: Threads?,             // the scarf's width, in warp threads
  width: Inches?,                // or its width on the loom
  length: Inches?,               // its woven length
  end_well: Bool,                // move the weft to the nearest length that ends well
  epi: Density?,                 // ends per inch, for --width and --length
  stock: List<(Text, Yards)>,    // how much of a yarn you have
  waste: Waste = 24,             // warp that isn't woven, with the fringe
  repeats: Threads = 1,          // fit at least N whole repeats across the scarf
  thinnest: Threads = 2,         // reduce no stripe below N threads
  center: fit.Center = :either,  // the pivot to put in the middle
  pairs: Bool,                   // plan in pairs of threads, so that stripes are even
  out: cli.File?,                // save a picture of the cloth, as PPM
  zoom: weave.Zoom = 4,          // pixels for each thread
  color: List<(Text, Color)>,    // a yarn's color, as in R=#b02030 or B=navy
}

pub Options is cli.Cli {
  sett as "SETT",
  threads as "-t --threads N",
  width as "--width INCHES",
  length as "--length INCHES",
  epi as "--epi N",
  stock as "--stock YARN=YARDS",
  waste as "--waste INCHES",
  center as "--center",
  out as "-o --out FILE",
  color as "--color YARN=COLOR"
}

// Options that can't be used as they were given.
pub data Misuse { message: LogLine }

// A word that stands apart is most likely a slip, and would be read as another stripe.
pub fn check_sett_is_together(arguments: [Text]) {
  gap = words.first_gap(arguments, flags) else return
  fail Misuse {
    message: "the sett's words must stand together, but {gap.after} stands apart from {gap.before}",
  }
}

// Other programs go by a file's name, so a PPM under another one would pass for what it isn't.
pub fn check_picture_name(name: Str) {
  if not name.lower_ascii().ends_with(".ppm") {
    fail Misuse { message: "the picture is a PPM, so its name must end in .ppm" }
  }
}

// The scarf has the size and the limits that the options give.
spec fn is_requested(scarf: Scarf, options: Options) -> Bool {
  (if options.threads is some(count) { scarf.threads == count })
    and (if options.width is some(width) {
      is_measured(scarf.threads, width, options.epi, scarf.unit)
    })
    and (scarf.picks is none) == (options.length is none)
    and (if options.length is some(length) {
      is_measured(scarf.picks, length, options.epi, scarf.unit)
    })
    and scarf.repeats == options.repeats
    and scarf.thinnest == options.thinnest
    and (scarf.unit == :pair) == options.pairs
}

spec fn is_measured(threads: Threads?, inches: Inches, epi: Density?, unit: Unit) -> Bool {
  threads is some(count)
    and epi is some(density)
    and measure.is_nearest(count, inches, density, unit)
}

pub fn Options.brief(self, tartan: Sett) -> Brief {
  claim if succeeds {
    result.sett == tartan
      and is_requested(result.scarf, self)
      and result.center == @center
      and result.end_well == @end_well
  }

  claim if succeeds {
    any requested_supply(_, _) returned requested { identical(result.supply, requested) }
  }

  claim if succeeds and result.supply is some(supply) { @epi == supply.density }

  scarf = requested_scarf(self)
  supply = requested_supply(self, tartan)
  Brief { sett: tartan, scarf, center: @center, supply, end_well: @end_well }
}

fn requested_scarf(options: Options) -> Scarf {
  unit: Unit = if options.pairs { :pair } else { :single }
  threads = match (options.threads, options.width) {
    (some(count), none) => count
    (none, some(width)) => to_threads("--width", width, options.epi, unit)
    else => fail Misuse { message: "give either --threads or --width" }
  }

  if unit.splits(threads) {
    fail Misuse { message: "--threads must be even with --pairs" }
  }

  var scarf = Scarf { threads, repeats: options.repeats, thinnest: options.thinnest, unit }
  if options.length is some(length) {
    scarf.picks = to_threads("--length", length, options.epi, unit)
  } else if options.end_well {
    fail Misuse { message: "--end-well needs --length" }
  }

  scarf
}

fn to_threads(option: Literal, inches: Inches, epi: Density?, unit: Unit) -> Threads {
  density = epi else fail Misuse { message: "{option} needs --epi" }
  measure.threads_in(inches, density, unit)
    else fail Misuse { message: "{option} should come to between 1 and {max_threads} threads" }
}

// Returns none if there's no length to work out the yardage from.
fn requested_supply(options: Options, tartan: Sett) -> Supply? {
  stock = by_yarn("--stock", options.stock, tartan)
  if options.length is not none and options.epi is some(density) {
    return Supply { density, waste: options.waste, stock }
  }

  if not stock.is_empty() { fail Misuse { message: "--stock needs --length and --epi" } }
  none
}

// Gathers an option such as --color. A yarn that isn't in the sett is most likely a slip, and
// ignoring it would leave the yarn that was meant without its value.
pub fn by_yarn<T: Copy>(option: Literal, pairs: [(Text, T)], tartan: Sett) -> Map<Text, T> {
  var values = Map<Text, T>()
  for (name, value) in pairs {
    yarn = name.upper_ascii()
    if not tartan.stripes.any(stripe => stripe.yarn == yarn) {
      fail Misuse { message: "{option} names {yarn}, which isn't in the sett" }
    }

    if values.has(yarn) { fail Misuse { message: "{option} names {yarn} twice" } }
    values[yarn] = value
  }

  values
}
