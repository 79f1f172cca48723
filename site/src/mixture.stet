// Amounts as they're shown: rounded, never negative, and adding up to exactly the whole.
import ./landscape { Product, Substance }

must not panic

// The amounts are shown to a tenth of a percent.
pub const tenths_in_all = 1000

const billion = 1_000_000_000

// How much of the flask is each product, from 0 to 1, before any rounding. The rest is reactant.
pub data Yields { a: F64, b: F64 }

pub fn Yields.of(self, product: Product) -> F64 {
  if product == :a { @a } else { @b }
}

pub fn Yields.fraction(self, substance: Substance) -> F64 {
  exact = match substance {
    :a => @a
    :reactant => 1.0 - @a - @b
    :b => @b
  }

  exact.clamp(0.0, 1.0)
}

pub type Whole = Int where 1 <= it <= 1000

// A whole, such as a hundred dots, shared among the three substances.
pub type Shares { pub readonly a: Int, pub readonly reactant: Int, pub readonly b: Int }
  claim @a >= 0 and @reactant >= 0 and @b >= 0

// This holds up even if the floats have drifted outside 0 to 1, or aren't numbers at all.
pub fn Shares.new(yields: Yields, whole: Whole) -> Shares {
  claim result.a + result.reactant + result.b == whole

  divide(billionths(yields.a), billionths(yields.b), whole)
}

pub fn Shares.of(self, substance: Substance) -> Int {
  match substance {
    :a => @a
    :reactant => @reactant
    :b => @b
  }
}

type Billionths = Int where 0 <= it <= billion

fn billionths(fraction: F64) -> Billionths {
  (fraction * F64(billion)).round().to_int_clamped(0, billion)
}

// Rounds each product by itself, and gives the reactant what's left. Handing out remainders, as is
// usual, could show one of two equal products as the larger.
fn divide(a: Billionths, b: Billionths, whole: Whole) -> Shares {
  claim result.a + result.reactant + result.b == whole
  claim if a >= b { result.a >= result.b }
  claim if b >= a { result.b >= result.a }

  // Each product is within half a unit of its true share.
  claim if a + b <= billion { 2 * (result.a * billion - a * whole).abs() <= billion }
  claim if a + b <= billion { 2 * (result.b * billion - b * whole).abs() <= billion }

  total = max(a + b, billion)
  (share_a, share_b) = (nearest(a * whole, total), nearest(b * whole, total))
  Shares { a: share_a, reactant: whole - share_a - share_b, b: share_b }
}

// A half is rounded down, so that two shares can't overfill the whole between them.
fn nearest(dividend: Int, divisor: Int) -> Int {
  proved require 0 <= dividend <= 1000 * billion and 0 < divisor <= 2 * billion

  (2 * dividend + divisor - 1) / (2 * divisor)
}

// What's in the flask, in tenths of a percent.
pub type Mixture { pub readonly tenths: Shares }
  claim @tenths.a + @tenths.reactant + @tenths.b == tenths_in_all

pub fn Mixture.new(yields: Yields) -> Mixture { Mixture { tenths: Shares(yields, tenths_in_all) } }

pub fn Mixture.percent(self, substance: Substance) -> Text {
  tenths = @tenths.of(substance)
  "{tenths / 10}.{tenths % 10}%"
}
