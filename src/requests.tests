// What a weaver might ask for, and the rules that the printed answer has to keep. The claims stop
// at the Plan, so these check the rules again on what she reads, without the program's own code.
import ./printout { Band, Change, Printout, threads_of }
import ./samples { SmallCount }

const longest = 12  // inches
const densest = 12  // ends per inch

type Counts = List<SmallCount> where 2 <= it.size <= 8
type YarnCount = Int where 2 <= it <= 5
type Spare = Int where 0 <= it <= 120
type Repeats = Int where 1 <= it <= 3
type Thinnest = Int where 1 <= it <= 4
type Center = either | first | last
type Length = Int where 1 <= it <= longest
type Epi = Int where 1 <= it <= densest
type Waste = Int where 0 <= it <= 40
type Tenths = Decimal(1)

pub data Request {
  counts: Counts,
  yarn_count: YarnCount = 5,  // the stripes take turns among this many
  spare: Spare,               // threads beyond the fewest that would do
  repeats: Repeats = 1,
  thinnest: Thinnest = 2,
  center: Center = :either,
  length: Length? = none,
  epi: Epi = 10,
  waste: Waste = 24,
  is_in_pairs: Bool = false,
}

// How many yards more than its need to stock of each yarn. Stock that's near the need is what
// makes the program change its layout.
type Surplus = Int where -3 <= it <= 3
pub type Surpluses = List<Surplus?> where it.size <= 5
pub type Stock = Map<Text, Int>

pub fn stock_near(printed: Printout, surpluses: Surpluses) -> Stock {
  var stock = Stock()
  for at, yarn in printed.yarns {
    if at < surpluses.size and surpluses[at] is some(yards) {
      stock[yarn.name] = max(yarn.yards + yards, 0)
    }
  }

  stock
}

pub fn stock_arguments(stock: Stock) -> Text {
  stock.map((yarn, yards) => "--stock {yarn}={yards}").join(" ")
}

const yarns: List<Text> = ["K", "R", "DB", "Y", "G"]

// A stock or --end-well needs a length, so a request that has none gets the longest.
pub fn Request.with_a_length(self) -> Request { Request { ..self, length: @length else longest } }

// Only a weft that holds every stripe can end poorly or be moved, and few generated ones are that
// long. This gives a request the most picks that it can have.
pub fn Request.with_longest_weft(self) -> Request {
  Request { ..self, length: longest, epi: densest }
}

fn Request.stripes(self) -> List<Band> {
  List.filled_by(@counts.size, at => Band { yarn: yarns[at % @yarn_count], threads: @counts[at] })
}

// The threads that are added or taken away at a time.
pub fn Request.step(self) -> Int {
  if @is_in_pairs { 2 } else { 1 }
}

fn Request.filled(self, threads: Int) -> Int { threads.round_up(@step()) }

// Returns the narrowest scarf that holds the repeats, and the outer pivot whole on both sides.
pub fn Request.fewest_threads(self) -> Int {
  thin = @counts.map(count => @filled(min(count, @thinnest)))
  (first, last) = (thin[0], thin[thin.size - 1])
  repeat = first + last + 2 * thin[1..thin.size - 1].sum()
  outer = match @center {
    :first => last
    :last => first
    :either => min(first, last)
  }

  max(repeat + outer, @repeats * repeat)
}

fn Request.threads(self) -> Int { @fewest_threads() + @filled(@spare) }

fn Request.picks(self) -> Int? { @length.map(inches => @filled(inches * @epi)) }

pub fn Request.arguments(self) -> Text { @arguments_for(@threads()) }

pub fn Request.arguments_for(self, threads: Int) -> Text {
  sett = @stripes().map(stripe => "{stripe.yarn}{stripe.threads}").join(" ")
  layout = "--repeats {@repeats} --thinnest {@thinnest} --center {@center.name}"
  length = if @length is some(inches) {
    "--length {inches} --epi {@epi} --waste {@waste}"
  } else {
    ""
  }

  pairs = if @is_in_pairs { "--pairs" } else { "" }
  "{sett} --threads {threads} {layout} {length} {pairs}"
}

pub fn Request.check(self, printed: Printout, stock: Stock = Map()) {
  @check_sett(printed)
  @check_warp(printed)
  @check_remarks(printed)
  @check_pairs(printed)

  expect printed.picks == @picks() and printed.move is none and printed.ruled_out == []
  if @picks() is some(picks) {
    check_mirrored(printed.weft, printed.sett, picks)
    check_weft_has_every_stripe(printed, picks)
    @check_weft_ends(printed, picks)
    @check_yarns(printed, stock)
  }
}

fn Request.check_sett(self, printed: Printout) {
  entered = printed.changes.map(row => Band { yarn: row.yarn, threads: row.was })
  expect (@center != :last and entered == @stripes())
    or (@center != :first and entered == @stripes().reversed())
  expect printed.sett == printed.changes.map(row => Band { yarn: row.yarn, threads: row.now })

  for row in printed.changes {
    expect @filled(min(row.was, @thinnest)) <= row.now <= @filled(row.was)
    expect printed.changes.all(other => row.was < other.was or row.now >= other.now)
  }

  @check_common_scale(printed.changes)
}

// Some scale has to round to each count, except that it gives a line that was kept less than that.
fn Request.check_common_scale(self, rows: [Change]) {
  for row in rows {
    is_kept = row.note == "thin line kept"
    if is_kept { expect row.now == @filled(min(row.was, @thinnest)) }

    // Shares are in half threads. This row's is below `limit`.
    limit = if is_kept { 2 * row.now - @step() } else { 2 * row.now + @step() }
    for other in rows {
      if other.note == "" {
        expect (2 * other.now - @step()) * row.was < limit * other.was
      }
    }
  }
}

// In pairs, only the two outermost stripes may be odd, and the weaver is told when they are.
fn Request.check_pairs(self, printed: Printout) {
  is_odd_at_edge = printed.warp()[0].threads % 2 == 1
  starts_odd = printed.weft.first() is some(first) and first.threads % 2 == 1
  expect printed.says_edges_are_odd == (@is_in_pairs and is_odd_at_edge)
  expect printed.says_first_stripe_is_odd == (@is_in_pairs and starts_odd)
  expect printed.steps.all(step => (step.pairs is not none) == @is_in_pairs)
  if not @is_in_pairs { return }

  expect printed.sett.all(stripe => stripe.threads % 2 == 0)
  for bands in [printed.warp(), printed.weft] {
    expect bands == bands.reversed()
    for at in 1..bands.size - 1 { expect bands[at].threads % 2 == 0 }
  }

  for step in printed.steps {
    (trips, left_over) = (step.band.threads / 2, "+1".repeat(step.band.threads % 2))
    expect step.pairs == "{trips}{left_over}"
  }
}

fn Request.check_warp(self, printed: Printout) {
  (sett, warp) = (printed.sett, printed.warp())
  expect printed.ends == @threads()
  check_mirrored(warp, sett, @threads())
  expect @repeats * one_repeat(sett).size <= @threads()
  for at, step in printed.steps {
    expect step.total == warp[..at + 1].sum(band => band.threads)
  }

  expect printed.steps.count(step => step.note == "center") == 1
  center = printed.steps.find_where(step => step.note == "center") else panic("there's one")
  expect warp[center..].first_items(sett.size) == sett
  expect warp[..center + 1].reversed().first_items(sett.size) == sett

  (left, right) = (threads_of(warp[..center]).reversed(), threads_of(warp[center + 1..]))
  expect right.first_items(left.size) == left and right.size - left.size <= 1
  expect printed.says_sides_match == (left == right)
}

// Either every stripe is in the weft, whole, on both sides, or the plan says what that would take.
fn check_weft_has_every_stripe(printed: Printout, picks: Int) {
  both_sides = threads_of(printed.sett[1..].reversed() + printed.sett)
  left = max(picks - both_sides.size, 0) / 2
  is_whole = threads_of(printed.weft)[left..].first_items(both_sides.size) == both_sides
  expect printed.picks_wanted == if is_whole { none } else { both_sides.size }
}

// A poor end is pointed out, with the nearest lengths that end well, unless the weft is too short.
fn Request.check_weft_ends(self, printed: Printout, picks: Int) {
  is_poor = printed.picks_wanted is none and not @ends_well(printed, picks)
  expect printed.says_weft_ends_poorly == is_poor
  if not is_poor { return }

  // The ends come round again after a repeat on each side, and the program looks no further.
  // This looks twice as far, so as not to rely on that.
  period = 2 * one_repeat(printed.sett).size
  fewest = threads_of(printed.sett[1..] + printed.sett).size
  var shorter: Int? = none, longer: Int? = none
  for other in fewest..=picks + 2 * period {
    (top, bottom) = weft_ends(printed, other)
    if top != bottom or not @ends_well(printed, other) { continue }
    if @is_in_pairs and top.kept % 2 == 1 { continue }
    if other < picks { shorter = other } else if longer is none { longer = other }
  }

  expect printed.better_picks == [shorter, longer].filter_map(nearest => nearest)
}

// Returns where --end-well should move the weft of the plan that was printed without it.
pub fn Request.moved_picks(self, asked: Printout) -> Int? {
  nearest_to(asked, asked.better_picks.filter(better => @new_shortages(better, asked).is_empty()))
}

// Returns what --end-well should say of the length that the weft would move to with no stock.
pub fn Request.ruled_out_lines(self, asked: Printout) -> List<Text> {
  wanted = nearest_to(asked, asked.better_picks) else return []
  @new_shortages(wanted, asked).map(((yarn, yards)) => "At {wanted} picks, {short_by(yarn, yards)}")
}

fn nearest_to(asked: Printout, lengths: [Int]) -> Int? {
  picks = try asked.picks
  lengths.min_by(length => ((length - picks).abs(), -length))
}

pub fn short_by(yarn: Str, yards: Int) -> Text {
  "{yarn} would be short by " + if yards == 1 { "1 yard." } else { "{yards} yards." }
}

// Returns each yarn that's enough for the plan but not for these picks, and the yards that it
// lacks.
fn Request.new_shortages(self, picks: Int, asked: Printout) -> List<(Text, Int)> {
  (warp, weft) = (threads_of(asked.warp()), mirrored(asked.sett, picks))
  asked.yarns.filter_map(yarn => {
    (stock, needed) = (try yarn.stock, @yards_of(yarn.name, warp, weft))
    if yarn.yards <= stock < needed { (yarn.name, needed - stock) } else { none }
  })
}

// The weft has to have these picks and end well, and the yards have to be those of that weft.
pub fn Request.check_moved(self, printed: Printout, picks: Int, stock: Stock) {
  expect printed.picks == picks and printed.picks_wanted is none
  check_mirrored(printed.weft, printed.sett, picks)
  check_weft_has_every_stripe(printed, picks)
  expect @ends_well(printed, picks) and printed.weft == printed.weft.reversed()
  expect not printed.says_weft_ends_poorly and not printed.says_first_stripe_is_odd
  @check_pairs(printed)
  @check_yarns(printed, stock)

  inches = Tenths.from_ratio(picks, @epi, :half_up) else panic("a scarf isn't that long")
  asked = @picks() else panic("there's no length")
  expect printed.move == "from {asked} picks to end well. It's now {inches} inches."
}

fn Request.ends_well(self, printed: Printout, picks: Int) -> Bool {
  (top, bottom) = weft_ends(printed, picks)
  [top, bottom].all(end => @is_good_edge(printed.changes[end.row], end.kept, printed.changes))
}

// Where a side stops: a row of the stripe table, and how many of its threads are woven.
data End { row: Int, kept: Int }

fn weft_ends(printed: Printout, picks: Int) -> (End, End) {
  sides = picks - printed.sett[0].threads
  (walk_out(printed.sett, sides / 2), walk_out(printed.sett, sides - sides / 2))
}

fn walk_out(sett: [Band], threads: Int) -> End {
  var row = 1, direction = 1, kept = threads
  while kept > sett[row].threads {
    kept -= sett[row].threads
    if row == 0 or row == sett.size - 1 { direction = -direction }
    row += direction
  }

  End { row, kept }
}

fn Request.is_good_edge(self, stripe: Change, kept: Int, rows: [Change]) -> Bool {
  is_broad = stripe.was * rows.size >= rows.sum(row => row.was)
    and stripe.now * rows.size >= rows.sum(row => row.now)
    and (stripe.now >= stripe.was or stripe.now > @filled(@thinnest))
  is_enough = (if kept < 4 { 2 } else { 3 }) * kept >= stripe.now
  is_broad and is_enough
}

// Measures the yarn from the printed warp and weft.
fn Request.check_yarns(self, printed: Printout, stock: Stock) {
  (warp, weft) = (threads_of(printed.warp()), threads_of(printed.weft))
  names = Set.of(@stripes().map(stripe => stripe.yarn)).keys()
  expect printed.yarns.map(yarn => yarn.name).sorted() == names.sorted()

  for yarn in printed.yarns {
    expect yarn.ends == warp.count(name => name == yarn.name)
    expect yarn.picks == weft.count(name => name == yarn.name)
    expect yarn.yards == @yards_of(yarn.name, warp, weft)
    expect yarn.stock == stock.get(yarn.name)

    missing = yarn.yards - (yarn.stock else yarn.yards)
    expect yarn.note == if missing > 0 { "short by {missing}" } else { "" }
  }
}

fn Request.yards_of(self, yarn: Str, warp: [Text], weft: [Text]) -> Int {
  // Lengths are in tenths of the distance between threads, so 11 for a crossing has its take-up.
  inch = 10 * @epi
  (end, pick) = (11 * weft.size + @waste * inch, 11 * warp.size)
  (ends, picks) = (warp.count(name => name == yarn), weft.count(name => name == yarn))
  (ends * end + picks * pick).ceil_div(36 * inch)
}

// The notes beside the list, and the remarks on its edges and proportions, have to be true of it.
fn Request.check_remarks(self, printed: Printout) {
  (rows, last) = (printed.changes, printed.changes.size - 1)
  ring = rows + rows[1..last].reversed()
  center = printed.steps.find_where(step => step.note == "center") else panic("there's no center")

  var has_good_edges = true
  for at, step in printed.steps {
    position = (at - center).floor_mod(ring.size)
    (stripe, kept) = (ring[position], step.band.threads)
    if kept < stripe.now {
      expect step.note == "cut from {stripe.now}"
    } else if at != center {
      expect step.note == if position == 0 or position == last { "pivot" } else { "" }
    }

    if at == 0 or at == printed.steps.size - 1 {
      if printed.says_edges_are_good { @check_stands_out(stripe, rows) }
      has_good_edges = has_good_edges and @is_good_edge(stripe, kept, rows)
    }
  }

  expect printed.says_edges_are_good == has_good_edges

  // This is what the stripes that grew have gained. It's printed to a tenth of a percent.
  (was, now) = (ring.sum(row => row.was), ring.sum(row => row.now))
  gained = ring.sum(row => max(row.now * was - row.was * now, 0))
  expect (printed.distortion - 100.0 * F64(gained) / F64(was * now)).abs() < 0.050001
}

// Whatever the rule for it, a stripe that's called broad can't have been lost among the thin lines.
// In pairs, a line that's one thread narrower may have had to grow level with it.
fn Request.check_stands_out(self, stripe: Change, rows: [Change]) {
  for line in rows {
    if line.note == "thin line kept" and @filled(line.was) < stripe.was {
      expect line.now < stripe.now
    }
  }
}

fn check_mirrored(bands: [Band], sett: [Band], threads: Int) {
  expect threads_of(bands) == mirrored(sett, threads)
  for at in 1..bands.size { expect bands[at].yarn != bands[at - 1].yarn }
}

// Returns the repeat, laid end to end, with its first stripe in the middle.
fn mirrored(sett: [Band], threads: Int) -> List<Text> {
  ring = one_repeat(sett)
  left = max(threads - sett[0].threads, 0) / 2
  List.filled_by(threads, at => ring[(at - left).floor_mod(ring.size)])
}

fn one_repeat(sett: [Band]) -> List<Text> {
  threads_of(sett) + threads_of(sett[1..sett.size - 1].reversed())
}
