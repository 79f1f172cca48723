// Amounts as they're shown: rounded, never negative, and adding up to exactly the whole.
import ./landscape { Product, Substance }

must not panic

// The amounts are shown to a tenth of a percent.
pub const tenths_in_all = 1000

const billion = 1_000_000_000

// How much of the flask is each product, from 0 to 1, before any rounding. The rest is reactant.
pub data Yields { a: F64, b: F64 }

pub fn Yields.pure(substance: Substance) -> Yields {
  Yields { a: if substance == :a { 1.0 } else { 0.0 }, b: if substance == :b { 1.0 } else { 0.0 } }
}

pub fn Yields.of(self, product: Product) -> F64 {
  if product == :a { @a } else { @b }
}

pub fn Yields.fraction(self, substance: Substance) -> F64 {
  exact = match substance {
    :a => @a
    :reactant => 1.0 - @a - @b
    :b => @b
  }

  exact.clamp(0.0, 1.0)
}

// Whether these are amounts that a flask could hold, allowing for a float's error.
pub fn Yields.are_possible(self) -> Bool {
  -1e-9 <= @a <= 1.0 + 1e-9 and -1e-9 <= @b <= 1.0 + 1e-9 and @a + @b <= 1.0 + 1e-9
}

pub type Whole = Int where 1 <= it <= 1000

// A whole, such as a hundred dots, shared among the three substances.
pub type Shares { pub readonly a: Int, pub readonly reactant: Int, pub readonly b: Int }
  claim @a >= 0 and @reactant >= 0 and @b >= 0

// This holds up even if the floats have drifted outside 0 to 1, or aren't numbers at all.
pub fn Shares.new(yields: Yields, whole: Whole) -> Shares {
  claim result.a + result.reactant + result.b == whole

  // The product that there's less of is never shown ahead, and a tie is shown as one.
  claim if yields.are_possible() and yields.a >= yields.b { result.a >= result.b }
  claim if yields.are_possible() and yields.b >= yields.a { result.b >= result.a }

  // These are the bounds of `divide`, with room for what's lost on the way to billionths.
  claim if yields.are_possible() {
    miss(result.a, yields.a, whole) <= 0.667
      and miss(result.b, yields.b, whole) <= 0.667
      and miss(result.reactant, 1.0 - yields.a - yields.b, whole) <= 1.001
  }

  (a, b) = (billionths(yields.a), billionths(yields.b))
  shares = divide(a, b, whole)
  proof {
    if yields.are_possible() {
      billionths_keep_order(yields.a, yields.b)
      billionths_keep_order(yields.b, yields.a)
      the_rest_in_billionths(a, b, yields.a, yields.b)
      miss_in_billionths(shares.a, a, yields.a, whole)
      miss_in_billionths(shares.b, b, yields.b, whole)
      miss_in_billionths(shares.reactant, billion - a - b, 1.0 - yields.a - yields.b, whole)
    }
  }

  shares
}

// How many units a share is from a fraction of the whole.
spec fn miss(share: Int, fraction: F64, whole: Whole) -> F64 {
  (F64(share) - fraction * F64(whole)).abs()
}

proof fn the_rest_in_billionths(a: Billionths, b: Billionths, x: F64, y: F64) {
  require -1e-9 <= x <= 1.0 + 1e-9, -1e-9 <= y <= 1.0 + 1e-9, x + y <= 1.0 + 1e-9
  require (F64(a) - x * 1e9).abs() <= 2.0, (F64(b) - y * 1e9).abs() <= 2.0

  claim a + b <= billion + 10 and -1.0 <= 1.0 - x - y <= 2.0
  claim (F64(billion - a - b) - (1.0 - x - y) * 1e9).abs() <= 10.0
}

proof fn miss_in_billionths(share: Int, count: Int, fraction: F64, whole: Whole) {
  require 0 <= share <= 1000, -10 <= count <= 2 * billion, -1.0 <= fraction <= 2.0
  require (F64(count) - fraction * 1e9).abs() <= 10.0

  spec error = (share * billion - count * whole).abs()
  claim if error <= 666_700_000 { miss(share, fraction, whole) <= 0.667 }
  claim if error <= 1_000_100_000 { miss(share, fraction, whole) <= 1.001 }
}

pub fn Shares.of(self, substance: Substance) -> Int {
  claim result == [@a, @reactant, @b][Int(substance)]

  match substance {
    :a => @a
    :reactant => @reactant
    :b => @b
  }
}

type Billionths = Int where 0 <= it <= billion

fn billionths(fraction: F64) -> Billionths {
  claim if -1e-9 <= fraction <= 1.0 + 1e-9 { (F64(result) - fraction * 1e9).abs() <= 2.0 }

  (fraction * F64(billion)).round().to_int_clamped(0, billion)
}

proof fn billionths_keep_order(x: F64, y: F64) {
  require -1.0 <= x <= 2.0, -1.0 <= y <= 2.0

  claim if x >= y { billionths(x) >= billionths(y) }

  if x >= y { rounding_keeps_order(x * 1e9, y * 1e9) }
}

proof fn rounding_keeps_order(x: F64, y: F64) {
  require -2e9 <= y <= x <= 3e9

  claim x.round().to_int_clamped(0, billion) >= y.round().to_int_clamped(0, billion)

  if x == y { prove x.round() == y.round() } else { prove x.round() >= y.round() }
}

// Rounds every share down, and hands out what's left over to the largest remainders.
fn divide(a: Billionths, b: Billionths, whole: Whole) -> Shares {
  claim result.a + result.reactant + result.b == whole

  // Rounding never puts the smaller product ahead, or splits a tie.
  claim if a >= b { result.a >= result.b }
  claim if b >= a { result.b >= result.a }

  // Products that overfill the flask are scaled down to fit it.
  spec flask = max(a + b, billion)
  spec error_a = (result.a * flask - a * whole).abs()
  spec error_r = (result.reactant * flask - (flask - a - b) * whole).abs()
  spec error_b = (result.b * flask - b * whole).abs()

  // Each amount is within two thirds of a unit of its true share. No rounding can do better, as
  // three thirds show.
  claim 3 * error_a <= 2 * flask and 3 * error_b <= 2 * flask
  claim if a != b { 3 * error_r <= 2 * flask }

  // Tied products go to the nearest unit, and the reactant takes up the error of both. So it's a
  // whole unit out only if they're exactly halfway.
  claim if a == b { 2 * error_a <= flask and error_r == 2 * error_a }

  total = max(a + b, billion)
  (floor_a, rest_a) = split(a * whole, total)
  (floor_r, rest_r) = split((total - a - b) * whole, total)
  (floor_b, rest_b) = split(b * whole, total)
  spare = whole - floor_a - floor_r - floor_b

  // Tied products are rounded up together, if there's a unit for each. Otherwise, of two equal
  // remainders, the larger product's comes first.
  (is_a_up, is_b_up) = if a == b {
    (spare == 2, spare == 2)
  } else {
    is_a_first = rest_a > rest_b or (rest_a == rest_b and a > b)
    (
      one_if(not is_a_first) + one_if(rest_r > rest_a) < spare,
      one_if(is_a_first) + one_if(rest_r > rest_b) < spare,
    )
  }

  (share_a, share_b) = (floor_a + one_if(is_a_up), floor_b + one_if(is_b_up))
  Shares { a: share_a, reactant: whole - share_a - share_b, b: share_b }
}

fn split(dividend: Int, divisor: Int) -> (Int, Int) {
  proved require dividend >= 0 and divisor > 0

  (dividend / divisor, dividend % divisor)
}

fn one_if(condition: Bool) -> Int {
  if condition { 1 } else { 0 }
}

// What's in the flask, in tenths of a percent.
pub type Mixture { pub readonly tenths: Shares }
  claim @tenths.a + @tenths.reactant + @tenths.b == tenths_in_all

pub fn Mixture.new(yields: Yields) -> Mixture {
  claim result.tenths == Shares(yields, 1000)

  Mixture { tenths: Shares(yields, tenths_in_all) }
}

pub fn Mixture.percent(self, substance: Substance) -> Text {
  claim read_tenths(result) == @tenths.of(substance)

  tenths = @tenths.of(substance)
  "{tenths / 10}.{tenths % 10}%"
}

// A percentage as someone reads it, in tenths. It has to be digits, a point, one digit and "%", so
// it's none if there's a minus sign.
spec fn read_tenths(figure: Str) -> Int? {
  (units, some(decimal)) = (try figure.strip_suffix("%")).cut('.') else return none
  if decimal.size != 1 { return none }
  10 * (try units.parse_digits(10)) + (try decimal.parse_digits(10))
}

// The views print a figure for each of `Substance.all`.
pub proof fn the_printed_amounts_total_100(mixture: Mixture) {
  claim every substance in Substance.all {
    read_tenths(mixture.percent(substance)) is some(tenths) and tenths >= 0
  }

  claim Substance.all.sum(substance => read_tenths(mixture.percent(substance)) else 0) == 1000
}
