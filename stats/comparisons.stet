// Turns an estimated difference into its interval, p values, effect sizes and verdict. Every
// interval that a caller sees is made here.

import ./distributions { t_critical, t_two_tails, t_upper_tail }
import ./explanations { Explanation }
import ./rounding { p_clause, rounded, rounded_to_scale }
import ./summaries { Summary }
import ./verdicts { Interval, Margin, Verdict, verdict_text }

// Levels under a half are refused because 0.05 is surely a significance level passed by mistake,
// and its narrow interval would lie inside almost any margin.
pub type Confidence = F64 where 0.5 <= it < 1.0

// `family_size` is how many intervals have to hold at once. They share the risk equally
// (Bonferroni).
pub data Criteria { confidence: Confidence, margin: Margin?, family_size: Int = 1 }

pub table Method | title: Str {
  welch          | "Welch's t test"
  student        | "Student's t test"
  paired         | "Paired t test"
}

// A standard deviation or a standard error, with the degrees of freedom it was estimated on.
pub data Spread { value: F64, degrees: F64 }

// `error` is the difference's standard error, and `deviation` is the unit of its effect size.
pub data Estimate { method: Method, difference: F64, error: Spread, deviation: Spread }

pub type Comparison {
  pub readonly method: Method,
  pub readonly first: Summary,
  pub readonly second: Summary,

  // The first group's mean minus the second's.
  pub readonly difference: F64,
  pub readonly interval: Interval,
  pub readonly confidence: Confidence,
  pub readonly margin: Margin?,
  pub readonly verdict: Verdict,

  // How many pairs of groups the interval and the p values are adjusted for. It's 1 in a t test.
  pub readonly family_size: Int,

  pub readonly standard_error: F64,
  pub readonly t: F64,
  pub readonly degrees_of_freedom: F64,

  // Two-sided, against there being no difference.
  pub readonly p_value: F64,

  // The larger p of the two one-sided tests against the margin's ends, if there's a margin.
  pub readonly equivalence_p_value: F64?,

  pub readonly cohens_d: F64,

  // Cohen's d, corrected for its upward bias in small groups.
  pub readonly hedges_g: F64,
}
  claim (@verdict == :equivalent)
    == (@margin is some(margin) and -margin < @interval.low and @interval.high < margin)
  claim (@verdict == :inconclusive)
    == (@verdict != :equivalent and @interval.low <= 0.0 <= @interval.high)
  claim @interval.low <= @difference <= @interval.high
  claim @interval.low.is_finite() and @interval.high.is_finite()

  // What a caller relies on when they treat equivalent groups as interchangeable.
  claim if @verdict == :equivalent { @margin is some(margin) and @difference.abs() < margin }

internal spec fn Comparison.follows(self, criteria: Criteria) -> Bool {
  @margin == criteria.margin
    and @confidence == criteria.confidence
    and @family_size == criteria.family_size
}

pub fn compare(
  first: Summary,
  second: Summary,
  estimate: Estimate,
  criteria: Criteria,
) -> Comparison {
  claim if succeeds {
    result.follows(criteria) and identical(result.first, first) and identical(result.second, second)
  }

  difference = estimate.difference
  error = estimate.error

  // A smaller error has lost digits to underflow.
  if not (F64.smallest_normal() <= error.value <= F64.max_value()) { fail Explanation.out_of_range }
  family_size = F64(criteria.family_size)
  reach = t_critical((1.0 - criteria.confidence) / family_size, error.degrees) * error.value
  low = difference - reach
  high = difference + reach
  if not (low.is_finite() and high.is_finite()) { fail Explanation.out_of_range }

  interval = Interval { low, high }
  t = difference / error.value
  cohens_d = difference / estimate.deviation.value
  Comparison {
    method: estimate.method,
    first,
    second,
    difference,
    interval,
    confidence: criteria.confidence,
    margin: criteria.margin,
    verdict: interval.verdict(criteria.margin),
    family_size: criteria.family_size,
    standard_error: error.value,
    t,
    degrees_of_freedom: error.degrees,
    p_value: min(1.0, family_size * t_two_tails(t, error.degrees)),
    equivalence_p_value: criteria.margin.map(
      margin => min(
        1.0,
        family_size * t_upper_tail((margin - difference.abs()) / error.value, error.degrees),
      )
    ),
    cohens_d,
    hedges_g: cohens_d * (1.0 - 3.0 / (4.0 * estimate.deviation.degrees - 1.0)),
  }
}

// Such as "a - b = -1.58, 95% CI [-2.46, -0.7]".
pub fn Comparison.difference_text(self) -> Text {
  difference = rounded_to_scale(@difference, @standard_error)
  lines: List<F64> = if @margin is some(margin) { [-margin, 0.0, margin] } else { [0.0] }
  low = rounded_to_scale(@interval.low, @standard_error, lines)
  high = rounded_to_scale(@interval.high, @standard_error, lines)

  // Twelve places hide the rounding in a confidence such as 1 - 0.07.
  percent = rounded_to_scale(@confidence * 100.0, 1e-10, [100.0])
  adjustment: Text = if @family_size > 1 { ", adjusted for {@family_size} pairs" } else { "" }
  "{@first.name} - {@second.name} = {difference}, {percent}% CI [{low}, {high}]{adjustment}"
}

pub Comparison is Shown {
  fn text(self) -> Text {
    level = 1.0 - @confidence
    var lines: List<Text> = [
      "{@method.title}: {verdict_text(@verdict, @margin)}",
      "{@first}",
      "{@second}",
      @difference_text(),
      "t({rounded(@degrees_of_freedom)}) = {rounded(@t)}, {p_clause(@p_value, level)}",
      "Cohen's d = {rounded(@cohens_d)}, Hedges' g = {rounded(@hedges_g)}",
    ]

    if @equivalence_p_value is some(p) {
      lines.push("two one-sided tests: {p_clause(p, level / 2.0)}")
    }

    lines.join("\n  ")
  }
}
