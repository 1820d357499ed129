// The F tests of analysis of variance, which ask whether all the means could be equal.

import math { exact_sum }
import ./conditions { Conditions }
import ./distributions { f_tail }
import ./explanations { Explanation }
import ./independent { Groups }
import ./summaries { Summary }

pub data FTest {
  f: F64,
  numerator_degrees: F64,
  denominator_degrees: F64,
  p_value: F64,

  // The share of the values' variance that the groups account for.
  eta_squared: F64,

  // The same, corrected for what chance alone would account for. It can be below zero.
  omega_squared: F64,
}

// Welch's test, or Fisher's if the variances are equal. The effect sizes are the same for both.
pub fn f_test(groups: Groups) -> FTest {
  claim if succeeds { result.f.is_finite() }

  // Both sums of squares are in units of the pooled variance, so that neither can overflow.
  between = squares_between(
    groups.summaries,
    groups.summaries.map(group => groups.pooled.value / F64(group.size).sqrt()),
  )
  within = groups.pooled.degrees

  numerator_degrees = F64(groups.summaries.size - 1)
  (f, denominator_degrees) = match groups.variances {
    :equal => (between / numerator_degrees, within)
    :unequal => welch_f(groups.summaries)
  }

  if not (f.is_finite() and between.is_finite()) { fail Explanation.out_of_range }
  FTest {
    f,
    numerator_degrees,
    denominator_degrees,
    p_value: f_tail(f, numerator_degrees, denominator_degrees),
    eta_squared: between / (between + within),
    omega_squared: (between - numerator_degrees) / (between + within + 1.0),
  }
}

// Returns Welch's (1951) statistic and its denominator's degrees of freedom.
fn welch_f(groups: [Summary]) -> (F64, F64) {
  errors = groups.map(group => group.standard_error())
  shares = precision_shares(errors)
  imbalance =
    exact_sum(List.filled_by(groups.size, at => (1.0 - shares[at]).powi(2) / groups[at].degrees()))
  k = F64(groups.size)
  correction = 1.0 + 2.0 * (k - 2.0) * imbalance / (k * k - 1.0)
  (squares_between(groups, errors) / (k - 1.0) / correction, (k * k - 1.0) / (3.0 * imbalance))
}

pub data RepeatedFTest {
  f: F64,

  // Both are already multiplied by `epsilon`, and the p value follows from them.
  numerator_degrees: F64,
  denominator_degrees: F64,
  p_value: F64,

  // Greenhouse and Geisser's correction. It's 1 if the differences of all pairs vary equally.
  epsilon: F64,

  // The share of the values' variance that the groups account for.
  eta_squared: F64,

  // Their share of what's left once the variance between subjects is taken out.
  partial_eta_squared: F64,

  // Eta squared, corrected for what chance alone would account for. It can be below zero.
  omega_squared: F64,
}

// The noise is found from the pairs' differences. Subtracting the subjects' sum of squares from the
// total would lose all its digits if the subjects are far apart.
pub fn repeated_f_test(conditions: Conditions) -> RepeatedFTest {
  claim if succeeds { result.f.is_finite() }

  groups = conditions.summaries
  (k, n) = (F64(groups.size), F64(conditions.subject_count()))

  // Every square is in units of the largest variance of a pair, so that none can overflow.
  unit = conditions.largest_deviation()
  averages = List.filled_by(groups.size, at => exact_sum(pair_variances(conditions, at, unit)) / k)
  noise = exact_sum(averages) / (2.0 * (k - 1.0))
  residual = noise * (k - 1.0) * (n - 1.0)
  between = squares_between(groups, List.filled(groups.size, unit / n.sqrt()))
  within = (n - 1.0) * exact_sum(groups.map(group => (group.standard_deviation / unit).powi(2)))
  subjects = within - residual
  total = between + within

  f = between / (k - 1.0) / noise
  if not f.is_finite() { fail Explanation.out_of_range }
  epsilon = greenhouse_geisser(conditions, averages, unit)
  numerator_degrees = epsilon * (k - 1.0)
  denominator_degrees = numerator_degrees * (n - 1.0)
  RepeatedFTest {
    f,
    numerator_degrees,
    denominator_degrees,
    p_value: f_tail(f, numerator_degrees, denominator_degrees),
    epsilon,
    eta_squared: between / total,
    partial_eta_squared: between / (between + residual),
    omega_squared: (between - (k - 1.0) * noise) / (total + subjects / (n - 1.0)),
  }
}

// The variance of one group's differences from each group, itself included.
fn pair_variances(conditions: Conditions, group: Size, unit: F64) -> List<F64> {
  List.filled_by(
    conditions.summaries.size,
    other => (conditions.deviation(group, other) / unit).powi(2),
  )
}

// Epsilon is trace(C)² / ((k - 1) trace(C²)), where C is the groups' covariance matrix with its
// rows and columns centered. Centering the pairs' variances gives -2C, and the factor cancels.
// `averages` has the mean of each group's `pair_variances`.
fn greenhouse_geisser(conditions: Conditions, averages: [F64], unit: F64) -> F64 {
  k = F64(averages.size)
  trace = exact_sum(averages)
  var squares = math.ExactSum.new()
  for row, average in averages {
    for column, variance in pair_variances(conditions, row, unit) {
      squares.add((variance - (average + averages[column]) + trace / k).powi(2))
    }
  }

  // Only rounding can take it past these bounds.
  (trace * trace / ((k - 1.0) * squares.value())).clamp(1.0 / (k - 1.0), 1.0)
}

// Adds up the squared distance of each mean from the weighted mean of all, in its standard errors.
fn squares_between(groups: [Summary], errors: [F64]) -> F64 {
  // Measuring from the most precise mean keeps the digits that the smallest error can resolve.
  origin = errors.find_min_by(error => error) else panic("there are at least two groups")
  offsets = groups.map(group => group.minus(groups[origin]))
  center = math.exact_dot(precision_shares(errors), offsets)
  exact_sum(List.filled_by(groups.size, at => ((offsets[at] - center) / errors[at]).powi(2)))
}

// Weights that add up to 1, in proportion to 1 / error^2.
fn precision_shares(errors: [F64]) -> List<F64> {
  smallest = errors.min_by(error => error) else panic("there are at least two groups")
  if smallest < F64.smallest_normal() { fail Explanation.out_of_range }
  weights = errors.map(error => (smallest / error).powi(2))
  total = exact_sum(weights)
  weights.map(weight => weight / total)
}
