// The F tests of one-way analysis of variance, which ask whether all the means could be equal.

import math { exact_sum }
import ./distributions { f_tail }
import ./explanations { Explanation }
import ./independent { Groups }
import ./summaries { Summary }

pub data FTest {
  f: F64,
  numerator_degrees: F64,
  denominator_degrees: F64,
  p_value: F64,

  // The share of the values' variance that the groups account for.
  eta_squared: F64,

  // The same, corrected for what chance alone would account for. It can be below zero.
  omega_squared: F64,
}

// Welch's test, or Fisher's if the variances are equal. The effect sizes are the same for both.
pub fn f_test(groups: Groups) -> FTest {
  claim if succeeds { result.f.is_finite() }

  // Both sums of squares are in units of the pooled variance, so that neither can overflow.
  between = squares_between(
    groups.summaries,
    groups.summaries.map(group => groups.pooled.value / F64(group.size).sqrt()),
  )
  within = groups.pooled.degrees

  numerator_degrees = F64(groups.summaries.size - 1)
  (f, denominator_degrees) = match groups.variances {
    :equal => (between / numerator_degrees, within)
    :unequal => welch_f(groups.summaries)
  }

  if not (f.is_finite() and between.is_finite()) { fail Explanation.out_of_range }
  FTest {
    f,
    numerator_degrees,
    denominator_degrees,
    p_value: f_tail(f, numerator_degrees, denominator_degrees),
    eta_squared: between / (between + within),
    omega_squared: (between - numerator_degrees) / (between + within + 1.0),
  }
}

// Returns Welch's (1951) statistic and its denominator's degrees of freedom.
fn welch_f(groups: [Summary]) -> (F64, F64) {
  errors = groups.map(group => group.standard_error())
  shares = precision_shares(errors)
  imbalance =
    exact_sum(List.filled_by(groups.size, at => (1.0 - shares[at]).powi(2) / groups[at].degrees()))
  k = F64(groups.size)
  correction = 1.0 + 2.0 * (k - 2.0) * imbalance / (k * k - 1.0)
  (squares_between(groups, errors) / (k - 1.0) / correction, (k * k - 1.0) / (3.0 * imbalance))
}

// Adds up the squared distance of each mean from the weighted mean of all, in its standard errors.
fn squares_between(groups: [Summary], errors: [F64]) -> F64 {
  // Measuring from the most precise mean keeps the digits that the smallest error can resolve.
  origin = errors.find_min_by(error => error) else panic("there are at least two groups")
  offsets = groups.map(group => group.minus(groups[origin]))
  center = math.exact_dot(precision_shares(errors), offsets)
  exact_sum(List.filled_by(groups.size, at => ((offsets[at] - center) / errors[at]).powi(2)))
}

// Weights that add up to 1, in proportion to 1 / error^2.
fn precision_shares(errors: [F64]) -> List<F64> {
  smallest = errors.min_by(error => error) else panic("there are at least two groups")
  if smallest < F64.smallest_normal() { fail Explanation.out_of_range }
  weights = errors.map(error => (smallest / error).powi(2))
  total = exact_sum(weights)
  weights.map(weight => weight / total)
}
