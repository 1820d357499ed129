// Rounds numbers for a reader.

// A number as it's written in decimal, such as 125 to 2 places for 1.25, or 12 to -3 for 12,000.
pub data Written { digits: Int, places: Int }

// The shortest form that reads back as `number`, if that's finite.
pub fn written(number: F64) -> Written? {
  (digits, exponent) = try number.decimal_digits()
  Written { digits, places: -exponent }
}

// How many places it takes to show `count` significant digits.
pub fn Written.places_for(self, count: Int) -> Int {
  shown = if @digits == 0 { 1 } else { @digits.abs().ilog10() + 1 }
  @places - shown + count
}

// Rounds to at most that many places, with halves going away from zero.
pub fn Written.to_places(self, places: Int) -> F64 {
  dropped = max(@places - places, 0)
  unit = Int(10).pow(dropped)
  F64.from_decimal(@digits.sign() * ((@digits.abs() + unit / 2) / unit), dropped - @places)
}

// Writes `number` to the place where `scale` has three significant digits. Rounding by the
// standard error, say, keeps 1000000.3 apart from 1000000.5, and works in any units.
// It adds digits if rounding would carry the number onto or over one of `lines`, or to infinity.
pub fn rounded_to_scale(number: F64, scale: F64, lines: [F64] = []) -> Text {
  full = written(number) else return "{number}"
  unit = written(scale) else return "{number}"
  if scale == 0.0 { return "{number}" }

  // A float has at most 17 digits, so dropping more leaves zero, as dropping 18 does.
  for places in max(unit.places_for(3), full.places - 18)..full.places {
    near = full.to_places(places)
    if is_faithful(near, number, lines) { return "{near}" }
  }

  "{number}"
}

// Writes three significant digits, or more if that takes them all to reach the decimal point.
pub fn rounded(number: F64) -> Text { rounded_to_scale(number, min(number.abs(), 100.0)) }

// The fewest significant digits, from four up, that carry none of `judged` onto or over one of
// `lines`, and neither them nor `center` to infinity. Numbers that share them stay in order.
pub fn shared_precision(center: F64, judged: [F64], lines: [F64]) -> Int {
  for precision in 4..17 {
    if to_significant(center, precision).is_finite()
        and judged.all(number => is_faithful(to_significant(number, precision), number, lines)) {
      return precision
    }
  }

  17  // That's every digit of a float.
}

pub fn to_significant(number: F64, precision: Int) -> F64 {
  full = written(number) else return number
  full.to_places(full.places_for(precision))
}

// Whether `near` is finite, and is on the same side of each line as the number that it stands for.
fn is_faithful(near: F64, number: F64, lines: [F64]) -> Bool {
  near.is_finite()
    and lines.all(line => (near < line) == (number < line) and (near > line) == (number > line))
}
