// The digits that a comparison by ratio prints.

import groupmeans { Margin, Method }
import random
import ./by_eye { number_in, printed_interval, verdict_by_eye }
import ./calls { finding, run_paired, run_t_test, run_unpaired }
import ./samples { Row, rows }

test "a ratio near 1 is printed inside its interval" {
  records =
    rows("a", [1.0003, 2.0005, 3.0008, 4.0011, 5.0013]) + rows("b", [1.0, 2.0, 3.0, 4.0, 5.0])
  found = finding(run_paired(records, scale: :ratio))
  expect found.verdict == :different
  expect found.difference_text() == "a / b = 1.0003, 95% CI [1.0002, 1.0003]"
}

test "a ratio near the margin is printed inside its interval" {
  records = rows("a", [12.4981, 24.9963, 37.4942, 49.9925]) + rows("b", [10.0, 20.0, 30.0, 40.0])
  found = finding(run_paired(records, 1.25, scale: :ratio))
  expect found.verdict == :equivalent
  expect found.difference_text() == "a / b = 1.2498, 95% CI [1.2498, 1.2498]"
}

test "groups that barely vary aren't printed as constant and alike" {
  records =
    rows("a", [100.01, 100.02, 100.015, 100.012]) + rows("b", [100.03, 100.035, 100.028, 100.04])
  expect "{run_unpaired(records, scale: :ratio)}".starts_with("""
    Welch's t test: different
      a: n = 4, geometric mean 100.014, geometric SD 1.00004
      b: n = 4, geometric mean 100.03, geometric SD 1.0001
      a / b = 0.9998, 95% CI [0.9997, 0.9999]
    """)
}

// Groups whose ratio is close to `ratio`. Their noise, and how far they're off, are each of any
// size from about a tenth down to a trillionth.
fn close_to(ratio: F64, seed: u32) -> List<Row> {
  var rng = random.new(seed)
  (noise, miss) = (F64(0.1).powi(1 + rng.below(12)), F64(0.1).powi(1 + rng.below(12)))
  (count, level) = (3 + rng.below(6), 1000.0 * (1.0 - rng.float()))
  factor = ratio * (1.0 + miss * (rng.float() - 0.5))
  rows("a", List.filled_by(count, at => factor * level * (1.0 + noise * (F64(at) + rng.float()))))
    + rows("b", List.filled_by(count, at => level * (1.0 + noise * (F64(at) + rng.float()))))
}

// Rounds the digits that a number prints as, one at a time and with halves going up.
fn plain_round(number: F64, precision: Int) -> F64 {
  (all, power) = number.decimal_digits() else panic("the number is finite")
  var digits = all, exponent = power, dropped = 0
  while "{digits}".size > precision {
    dropped = digits % 10
    digits /= 10
    exponent += 1
  }

  F64.from_decimal(if dropped >= 5 { digits + 1 } else { digits }, exponent)
}

fn reaches(number: F64, precision: Int, line: F64) -> Bool {
  near = plain_round(number, precision)
  near != number and min(near, number) <= line <= max(near, number)
}

test "a printed ratio is inside its printed interval, which bears out the verdict" (seed: u32) {
  (method, margin) = (each(Method.all), each(none, Margin.of(1.25), Margin.of(1.1)))
  factor = margin else 2.0
  found = finding(
    run_t_test(method, close_to(each(1.0, factor, 1.0 / factor), seed), margin, scale: :ratio)
  )
  text = found.difference_text()
  (ratio, printed) = (number_in(text, " = ", ","), printed_interval(text))
  expect printed.low <= ratio <= printed.high
  expect verdict_by_eye(text, margin, :ratio) == found.verdict

  // All three have the same number of digits, and no more than the ends need.
  ends = found.ratio_interval else panic("a comparison by ratio has the ratio's interval")
  lines: List<F64> = if margin is none { [1.0] } else { [1.0, factor, 1.0 / factor] }
  var precision = 4
  while lines.any(
    line => reaches(ends.low, precision, line) or reaches(ends.high, precision, line)
  ) {
    precision += 1
  }

  expect found.ratio is some(full) and ratio == plain_round(full, precision)
  expect printed.low == plain_round(ends.low, precision)
  expect printed.high == plain_round(ends.high, precision)
}

test "a group that varies never prints an SD of 1, and its mean has as many digits" (seed: u32) {
  group = finding(run_unpaired(close_to(1.0, seed), scale: :ratio)).first
  text = "{group}\n"
  (mean, deviation) = (number_in(text, "mean ", ","), number_in(text, "SD ", "\n"))
  expect deviation > 1.0

  var precision = 4
  while reaches(group.standard_deviation.exp(), precision, 1.0) { precision += 1 }
  expect mean == plain_round(group.mean.exp(), precision)
  expect deviation == plain_round(group.standard_deviation.exp(), precision)
}
