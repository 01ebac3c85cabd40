// A sett is half of a tartan's repeat: its stripes from one pivot to the other.
import scan

// This is ten times the threads on the widest handloom, and it keeps all the arithmetic in range.
pub const max_threads = 100_000

pub type Threads = Int where 1 <= it <= max_threads

// `yarn` is a code in capitals, such as K or DB.
pub data Stripe { yarn: Text, threads: Threads }

// The first and last stripes are the pivots. Their counts are their whole widths.
pub data Sett { stripes: List<Stripe> } where stripes.size >= 2

// Stripes are numbered from 1, as the weaver would count them.
pub type SettError =
  | not_a_stripe(number: Int)
  | bad_count(number: Int)
  | misplaced_pivot(number: Int)
  | same_yarn_again(number: Int)
  | too_few_stripes

SettError is Shown {
  fn text(self) -> LogLine {
    match self {
      :not_a_stripe(number) => "stripe {number} should be a yarn's letters and a count, such as R24"
      :bad_count(number) => "stripe {number} should have from 1 to {max_threads} threads"
      :misplaced_pivot(number) => "stripe {number} has a /, but only the first and last are pivots"
      :same_yarn_again(number) => "stripe {number} has the same yarn as the one before it"
      :too_few_stripes => "a sett needs at least two stripes"
    }
  }
}

const separators = ascii_set(" ,\t\r\n")
const letters = ascii_set_where(c => c is 'a'..='z' | 'A'..='Z')
const digits = ascii_set_where(c => c is '0'..='9')

// Reads a thread count such as "K/4 R24 K24 Y/4". The slashes and the spaces are optional.
pub fn parse(text: Str) -> Sett {
  var scanner = scan.new(text), stripes = List<Stripe>()
  scanner.skip_while(separators)
  while not scanner.is_at_end() {
    number = stripes.size + 1
    yarn = scanner.eat_while(letters).upper_ascii()
    is_marked_pivot = scanner.eat("/")
    count = scanner.eat_while(digits)
    scanner.skip_while(separators)

    if yarn.is_empty() or count.is_empty() { fail SettError.not_a_stripe(number) }
    threads = read_threads(count) else fail SettError.bad_count(number)
    if is_marked_pivot and number > 1 and not scanner.is_at_end() {
      fail SettError.misplaced_pivot(number)
    }

    // Two such stripes would be one in the cloth, and reducing them apart would distort it.
    if stripes.last() is some(previous) and previous.yarn == yarn {
      fail SettError.same_yarn_again(number)
    }

    stripes.push(Stripe { yarn, threads })
  }

  if stripes.size < 2 { fail SettError.too_few_stripes }
  Sett { stripes }
}

fn read_threads(count: Str) -> Threads? { Threads.of(try count.to_int()) }

pub fn Sett.is_pivot(self, stripe: Int) -> Bool { stripe == 0 or stripe == @stripes.size - 1 }

pub spec fn Sett.is_in_pairs(self) -> Bool {
  every stripe in @stripes { stripe.threads % 2 == 0 }
}

// Returns each yarn once, in the order of its first stripe.
pub fn Sett.yarns(self) -> List<Text> { Set.of(@stripes.map(stripe => stripe.yarn)).keys() }

// Returns the same tartan, listed from its other pivot.
pub fn Sett.flipped(self) -> Sett { Sett { stripes: @stripes.reversed() } }

// Returns the threads in one whole repeat, which has each pivot once and every other stripe twice.
pub fn Sett.repeat(self) -> Int {
  2 * @stripes.sum(stripe => stripe.threads)
    - @stripes[0].threads
    - @stripes[@stripes.size - 1].threads
}

// Writes the sett as `parse` reads it.
pub fn Sett.notation(self) -> Text {
  var words = List<Text>()
  for at, stripe in @stripes {
    mark = if @is_pivot(at) { "/" } else { "" }
    words.push("{stripe.yarn}{mark}{stripe.threads}")
  }

  words.join(" ")
}
