// Numbers as the page prints them. Rates and times span dozens of powers of ten, so they're given
// to two significant figures.

// A whole number with a proper minus sign.
pub fn signed(number: Int) -> Text {
  if number < 0 { "−{-number}" } else { "{number}" }
}

// A positive number that's been rounded to `digits` tenths of ten to the `power`.
type Rounded { digits: Int, power: Int }

fn rounded(number: F64) -> Rounded {
  power = number.log10().floor().to_int() else panic("only positive numbers are printed")
  digits = (number / 10.0.powi(power - 1)).round().to_int_clamped(10, 100)
  if digits == 100 { Rounded { digits: 10, power: power + 1 } } else { Rounded { digits, power } }
}

pub fn two_figures(number: F64) -> Text {
  Rounded { digits, power } = rounded(number)
  mantissa = "{digits / 10}.{digits % 10}"
  match power {
    -3..=-1 => "0.{"0".repeat(-power - 1)}{digits}"
    0 => mantissa
    1..=4 => (digits * 10.pow(power - 1)).with_commas()
    else => "{mantissa}×10{superscript(power)}"
  }
}

const raised_digits: List<Text> = ["⁰", "¹", "²", "³", "⁴", "⁵", "⁶", "⁷", "⁸", "⁹"]

pub fn superscript(number: Int) -> Text {
  if number < 0 { return "⁻{superscript(-number)}" }
  if number < 10 { return raised_digits[number] }
  superscript(number / 10) + raised_digits[number % 10]
}

pub const year = 31_557_600.0

// These are in order of size. Links hold the names of those that a stage's length can be in.
pub table TimeUnit | in_seconds: F64 | singular: Str    | plural: Str {
  attoseconds      | 1e-18           | "as"             | "as"
  femtoseconds     | 1e-15           | "fs"             | "fs"
  picoseconds      | 1e-12           | "ps"             | "ps"
  nanoseconds      | 1e-9            | "ns"             | "ns"
  microseconds     | 1e-6            | "µs"             | "µs"
  ms               | 1e-3            | "ms"             | "ms"
  seconds          | 1.0             | "second"         | "seconds"
  minutes          | 60.0            | "minute"         | "minutes"
  hours            | 3600.0          | "hour"           | "hours"
  days             | 86_400.0        | "day"            | "days"
  years            | year            | "year"           | "years"
  thousand_years   | year * 1e3      | "thousand years" | "thousand years"
  million_years    | year * 1e6      | "million years"  | "million years"
  billion_years    | year * 1e9      | "billion years"  | "billion years"
}

pub fn TimeUnit.word_for(self, count: Int) -> Text {
  if count == 1 { @singular } else { @plural }
}

pub fn duration(seconds: F64) -> Text {
  if rounded(seconds / year).power >= 12 { return "{two_figures(seconds / year)} years" }
  unit =
    TimeUnit.all.last_where(it => rounded(seconds / it.in_seconds).power >= 0) else :attoseconds
  count = two_figures(seconds / unit.in_seconds)
  if count == "1.0" { "1 {unit.singular}" } else { "{count} {unit.plural}" }
}
