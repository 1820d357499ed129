import ./helpers { is_close }
import ./summaries { summarize }

fn compared(
  difference: F64,
  error: F64,
  margin: Margin? = none,
  scale: Scale = :difference,
) -> Comparison {
  group = summarize("a", [1.0, 2.0], scale)
  estimate = Estimate {
    method: :student,
    difference,
    error: Spread { value: error, degrees: 10.0 },
    deviation: Spread { value: 4.0, degrees: 10.0 },
  }

  compare(group, group, estimate, Criteria { confidence: 0.95, margin })
}

test "the interval reaches the critical value's worth of standard errors each way" {
  comparison = compared(3.0, 2.0)
  expect is_close(comparison.interval.low, 3.0 - 2.0 * 2.228138851986275)
  expect is_close(comparison.interval.high, 3.0 + 2.0 * 2.228138851986275)
  expect comparison.t == 1.5 and comparison.verdict == :inconclusive
  expect comparison.cohens_d == 0.75 and is_close(comparison.hedges_g, 0.75 * 12.0 / 13.0)
  expect comparison.equivalence_p_value is none
  expect comparison.ratio is none and comparison.ratio_interval is none
}

test "the p values agree with the verdict" (difference: i8, margin: u8) {
  comparison = compared(F64(difference), 7.0, F64(margin) + 1.0)
  is_equivalent = comparison.equivalence_p_value is some(p) and p < 0.025
  expect (comparison.verdict == :equivalent) == is_equivalent
  expect (comparison.verdict == :different) == (comparison.p_value < 0.05 and not is_equivalent)
}

test "an interval that floating point can't hold gets no verdict" {
  expect compared(1e308, 1e308) fails :out_of_range
  expect compared(each(F64.infinity(), F64.nan()), 1.0) fails :out_of_range
  expect compared(0.0, each(0.0, 1e-320, F64.nan())) fails :out_of_range
}

test "a ratio and its interval are e to the power of the difference and of its ends" {
  comparison = compared(3.0, 2.0, scale: :ratio)
  expect comparison.interval == compared(3.0, 2.0).interval
  expect comparison.ratio is some(ratio) and is_close(ratio, 20.085536923187668)
  expect comparison.difference_text() == "a / a = 20.09, 95% CI [0.2331, 1731]"
}

test "by ratio, the p values agree with the verdict" (difference: i8, margin: u8) {
  comparison = compared(F64(difference) / 100.0, 0.07, 1.01 + F64(margin) / 100.0, :ratio)
  is_equivalent = comparison.equivalence_p_value is some(p) and p < 0.025
  expect (comparison.verdict == :equivalent) == is_equivalent
  expect (comparison.verdict == :different) == (comparison.p_value < 0.05 and not is_equivalent)
}

// The largest float is e to the power of 709.78.
test "a ratio gets no verdict if floating point can't hold its interval either way up" {
  sign = each(1.0, -1.0)
  expect compared(sign * 707.5, 1.0, scale: :ratio).verdict == :different
  expect compared(sign * each(707.6, 720.0, 800.0), 1.0, scale: :ratio) fails :ratio_out_of_range
}

test "a confidence level is at least a half and less than 1" {
  expect Confidence.of(each(0.05, 1.0, 95.0, F64.nan())) is none
}
