// Rounds numbers for a reader.

// Writes `number` to the place where `scale` has `precision` significant digits. Rounding by the
// standard error, say, keeps 1000000.3 apart from 1000000.5, and works in any units.
// It adds digits if rounding would carry the number onto or over one of `lines`, or to infinity.
pub fn rounded_to_scale(number: F64, scale: F64, lines: [F64] = [], precision: Int = 3) -> Text {
  (digits, exponent) = number.decimal_digits() else return "{number}"
  (scale_digits, scale_exponent) = scale.decimal_digits() else return "{number}"
  if scale == 0.0 { return "{number}" }

  coarsest = scale_exponent + "{scale_digits.abs()}".size - precision

  // A float has at most 17 digits, so dropping more leaves zero, as dropping 18 does.
  for dropped in reverse 1..=min(coarsest - exponent, 18) {
    unit = Int(10).pow(dropped)
    near = F64.from_decimal(digits.sign() * ((digits.abs() + unit / 2) / unit), exponent + dropped)
    keeps_sides =
      lines.all(line => (near < line) == (number < line) and (near > line) == (number > line))
    if keeps_sides and near.is_finite() { return "{near}" }
  }

  "{number}"
}

// Writes three significant digits, or more if that takes them all to reach the decimal point.
pub fn rounded(number: F64) -> Text { rounded_to_scale(number, min(number.abs(), 100.0)) }

// Writes four significant digits, or more to stay on the same side of each of `lines`.
pub fn four_digits(number: F64, lines: [F64] = []) -> Text {
  rounded_to_scale(number, number, lines, precision: 4)
}

// Writes "p = 0.0159", on the right side of the `level` that it's judged by. A p that has
// underflowed isn't passed off as zero.
pub fn p_clause(p: F64, level: F64) -> Text {
  if p < 1e-100 { return "p < 1e-100" }

  // A reader takes 1 - 0.95 to be 0.05, though as a float it's a little more.
  "p = {rounded_to_scale(p, p, [level.round_to(15)])}"
}
