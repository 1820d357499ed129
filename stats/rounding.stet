// Rounds numbers for a reader.

// Writes `number` to the place where `scale` has three significant digits. Rounding by the
// standard error, say, keeps 1000000.3 apart from 1000000.5, and works in any units.
// It adds digits if rounding would carry the number onto or over one of `lines`, or to infinity.
pub fn rounded_to_scale(number: F64, scale: F64, lines: [F64] = []) -> Text {
  (digits, exponent) = number.decimal_digits() else return "{number}"
  (scale_digits, scale_exponent) = scale.decimal_digits() else return "{number}"
  if scale == 0.0 { return "{number}" }

  coarsest = scale_exponent + "{scale_digits.abs()}".size - 3

  // A float has at most 17 digits, so dropping more leaves zero, as dropping 18 does.
  for dropped in reverse 1..=min(coarsest - exponent, 18) {
    near = drop_digits(digits, exponent, dropped)
    if keeps_sides(number, near, lines) and near.is_finite() { return "{near}" }
  }

  "{number}"
}

// Rounds off the last of a number's `decimal_digits`.
fn drop_digits(digits: Int, exponent: Int, dropped: Int) -> F64 {
  unit = Int(10).pow(dropped)
  F64.from_decimal(digits.sign() * ((digits.abs() + unit / 2) / unit), exponent + dropped)
}

fn keeps_sides(number: F64, near: F64, lines: [F64]) -> Bool {
  lines.all(line => (near < line) == (number < line) and (near > line) == (number > line))
}

// Writes three significant digits, or more if that takes them all to reach the decimal point.
pub fn rounded(number: F64) -> Text { rounded_to_scale(number, min(number.abs(), 100.0)) }

// Writes `center` and then each of `judged`, all to the same number of significant digits, which
// keeps them in order. That's the fewest, from four up, that carry none of `judged` onto or over
// one of `lines`, and no number to infinity.
pub fn rounded_alike(center: F64, judged: [F64], lines: [F64]) -> List<Text> {
  var numbers: List<F64> = [center]
  numbers.extend(judged)
  for precision in 4..17 {
    near = numbers.map(number => to_significant(number, precision))
    is_faithful =
      judged.all(number => keeps_sides(number, to_significant(number, precision), lines))
    if is_faithful and near.all(number => number.is_finite()) {
      return near.map(number => "{number}")
    }
  }

  numbers.map(number => "{number}")
}

fn to_significant(number: F64, precision: Int) -> F64 {
  (digits, exponent) = number.decimal_digits() else return number
  drop_digits(digits, exponent, max("{digits.abs()}".size - precision, 0))
}

// Writes "p = 0.0159", on the right side of the `level` that it's judged by. A p that has
// underflowed isn't passed off as zero.
pub fn p_clause(p: F64, level: F64) -> Text {
  // A reader takes 1 - 0.95 to be 0.05, though as a float it's a little more.
  p_beside(p, level.round_to(15))
}

// Writes "p = 0.0363 (equivalence needs under 0.025)".
pub fn equivalence_clause(p: F64, confidence: F64, is_equivalent: Bool) -> Text {
  bar = equivalence_bar(confidence)

  // The interval decides. If its end is on the margin, p is on the bar, and the noise in p's last
  // digits mustn't put it on the other side from the verdict.
  shown = if is_equivalent { min(p, bar.nextafter(0.0)) } else { max(p, bar) }
  "{p_beside(shown, bar)} (equivalence needs under {bar})"
}

fn p_beside(p: F64, line: F64) -> Text {
  if p < 1e-100 { "p < 1e-100" } else { "p = {rounded_to_scale(p, p, [line])}" }
}

// Half of 1 - confidence, worked out in decimal digits, since floats would add noise.
fn equivalence_bar(confidence: F64) -> F64 {
  (digits, exponent) = confidence.decimal_digits() else panic("a confidence is finite")
  (half, places) = (5 * (Int(10).pow(-exponent) - digits), 1 - exponent)

  // A confidence with over fifteen places may have noise of its own, as 1 - 0.07 does. Its bar is
  // rounded to fifteen, but keeps three digits.
  noisy = if exponent < -15 { min(places - 15, max("{half}".size - 3, 0)) } else { 0 }
  drop_digits(half, -places, noisy)
}
