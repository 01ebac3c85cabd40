// Reads a printed plan back, as the weaver would. It uses none of the program's own code.

// A row of the stripe table.
pub data Change { yarn: Text, was: Int, now: Int, note: Text }

// Neighboring threads of one yarn.
pub data Band { yarn: Text, threads: Int }

// A row of the winding list. `pairs` is none if there's no such column.
pub data Step { band: Band, pairs: Text?, total: Int, note: Text }

// A row of the yarn table.
pub data Yarn { name: Text, ends: Int, picks: Int, yards: Int, stock: Int?, note: Text }

pub data Printout {
  preface: Text,               // all that comes before the sett
  says_stock_is_enough: Bool,  // it says that the layout was changed to one that the stock covers
  sett: List<Band>,
  changes: List<Change>,
  distortion: F64,  // in percent
  says_edges_are_good: Bool,
  says_sides_match: Bool,
  says_edges_are_odd: Bool,
  ends: Int,  // as the winding list's heading gives them
  steps: List<Step>,
  picks: Int?,
  weft: List<Band>,
  picks_wanted: Int?,  // what it says that every stripe takes, if the weft is too short
  says_weft_ends_poorly: Bool,
  better_picks: List<Int>,         // where it says that the weft would end well
  move: Text?,                     // what follows "The weft was moved"
  ruled_out: List<Text>,           // the "At N picks" lines
  says_first_stripe_is_odd: Bool,  // in the last line of the weft's section
  yarns: List<Yarn>,
}

pub fn read(stdout: Str) -> Printout {
  sett = section(stdout, "Sett, from the center out: ") else panic("there's no sett")
  percent = section(stdout, "proportions are off by ") else panic("there's no word on proportions")
  warp = section(stdout, "Warp: ") else panic("there's no winding list")
  has_pairs = cells(warp[1]).has("Pairs")
  weft = section(stdout, "Weft: ")
  (stripes, remarks) = split_weft(if weft is some(lines) { lines[1..] } else { [] })
  yarns = section(stdout, "Yarn, with ")
  Printout {
    preface: stdout.cut_text("Sett, from").0,
    says_stock_is_enough: stdout.contains("so here is one that doesn't"),
    sett: bands(sett[0]),
    changes: sett[2..sett.size - 1].map(line => change(line)),
    distortion: percent[0].cut('%').0.to_float() else panic("that isn't a percentage"),
    says_edges_are_good: stdout.contains("The edges fall in a broad stripe."),
    says_sides_match: stdout.contains("The two sides match exactly."),
    says_edges_are_odd: stdout.contains("exactly.\nEach edge has a single thread left over"),
    ends: number(cells(warp[0])[0]),
    steps: warp[2..].map(line => step(line, has_pairs)),
    picks: weft.map(lines => number(cells(lines[0])[0])),
    weft: stripes,
    picks_wanted: remarks.wanted.map(rest => number(cells(rest)[0])),
    says_weft_ends_poorly: remarks.poor_end is not none,
    better_picks: cells(remarks.poor_end else "").filter_map(word => word.to_int()),
    move: remarks.move,
    ruled_out: remarks.ruled_out,
    says_first_stripe_is_odd: stdout.contains("start its shuttle from the other side.\n\n"),
    yarns: if yarns is some(lines) { lines[2..].map(line => yarn(line)) } else { [] },
  }
}

pub fn Printout.warp(self) -> List<Band> { @steps.map(step => step.band) }

pub fn Printout.is_short(self) -> Bool {
  @yarns.any(yarn => yarn.stock is some(yards) and yards < yarn.yards)
}

// Returns the yarn of each thread.
pub fn threads_of(bands: [Band]) -> List<Text> {
  bands.flat_map(band => List.filled(band.threads, band.yarn))
}

// Returns the lines from the end of `heading` to the next blank one.
fn section(stdout: Str, heading: Str) -> List<Text>? {
  (_, rest) = stdout.cut_text(heading)
  (body, _) = (try rest).cut_text("\n\n")
  body.lines().map(line => "{line}")
}

// The first three are what follows a remark's opening words.
data WeftRemarks { wanted: Text?, poor_end: Text?, move: Text?, ruled_out: List<Text> }

// The weft's stripes come first. Each line after them has to be a remark, in its proper place.
fn split_weft(lines: [Text]) -> (List<Band>, WeftRemarks) {
  first_remark = lines.find_where(line => line.ends_with(".")) else lines.size
  var rest = copy lines[first_remark..]
  _ = take_remark(edit rest, "This weft is too short")
  wanted = take_remark(edit rest, "That takes ")
  poor_end = take_remark(edit rest, "The weft ends poorly.")
  move = take_remark(edit rest, "The weft was moved ")
  var ruled_out = List<Text>()
  while take_remark(edit rest, "At ") is some(reason) { ruled_out.push("At {reason}") }
  _ = take_remark(edit rest, "The first stripe is odd")
  expect rest == []

  (bands(lines[..first_remark].join(" ")), WeftRemarks { wanted, poor_end, move, ruled_out })
}

// If the first line has this opening, removes it and returns the rest of it.
fn take_remark(edit lines: List<Text>, opening: Str) -> Text? {
  rest: Text = try (try lines.first()).strip_prefix(opening)
  lines.remove(0)
  rest
}

fn cells(line: Str) -> List<Text> { line.words().map(word => "{word}") }

fn number(cell: Str) -> Int { cell.to_int() else panic("a cell isn't a number") }

// Reads words such as R24 or K/4.
fn bands(text: Str) -> List<Band> {
  cells(text.replace("/", "")).map(word => {
    at = word.bytes.find_where(byte => byte.is_digit()) else panic("a stripe has no count")
    Band { yarn: word[..at], threads: number(word[at..]) }
  })
}

fn change(line: Str) -> Change {
  row = cells(line)
  Change { yarn: row[0], was: number(row[1]), now: number(row[2]), note: row[3..].join(" ") }
}

fn step(line: Str, has_pairs: Bool) -> Step {
  var row = cells(line)
  pairs: Text? = if has_pairs { row.remove(2) } else { none }
  band = Band { yarn: row[0], threads: number(row[1]) }
  Step { band, pairs, total: number(row[2]), note: row[3..].join(" ") }
}

fn yarn(line: Str) -> Yarn {
  row = cells(line)
  Yarn {
    name: row[0],
    ends: number(row[1]),
    picks: number(row[2]),
    yards: number(row[3]),
    stock: if row[4] == "?" { none } else { number(row[4]) },
    note: row[5..].join(" "),
  }
}
