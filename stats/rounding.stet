// Rounds numbers for a reader.

// Writes `number` to the place of the third significant digit of `scale`. Rounding by the standard
// error, say, keeps 1000000.3 apart from 1000000.5, and works in any units.
pub fn rounded_to_scale(number: F64, scale: F64) -> Text {
  (digits, exponent) = number.decimal_digits() else return "{number}"
  (scale_digits, scale_exponent) = scale.decimal_digits() else return "{number}"
  place = scale_exponent + "{scale_digits.abs()}".size - 3
  dropped = place - exponent
  if scale == 0.0 or dropped <= 0 { return "{number}" }

  // A float has at most 17 digits.
  if dropped > 17 { return "0" }
  unit = Int(10).pow(dropped)
  "{F64.from_decimal(digits.sign() * ((digits.abs() + unit / 2) / unit), place)}"
}

// Writes three significant digits, or more if that takes them all to reach the decimal point.
pub fn rounded(number: F64) -> Text { rounded_to_scale(number, min(number.abs(), 100.0)) }

// Writes "p = 0.0159". A p that has underflowed isn't passed off as zero.
pub fn p_clause(p: F64) -> Text {
  if p < 1e-100 { "p < 1e-100" } else { "p = {rounded(p)}" }
}
