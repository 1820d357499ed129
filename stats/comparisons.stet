// Turns an estimated difference into its interval, p values, effect sizes and verdict. Every
// interval that a caller sees is made here.

import ./distributions { t_critical, t_two_tails, t_upper_tail }
import ./explanations { Explanation, past_floats }
import ./levels { equivalence_clause, p_clause, percent_text }
import ./rounding { rounded, rounded_to_scale, shared_precision, to_significant }
import ./scales { Scale }
import ./summaries { Summary }
import ./verdicts { Interval, Margin, Verdict, verdict_text }

// Levels under a half are refused because 0.05 is surely a significance level passed by mistake,
// and its narrow interval would lie inside almost any margin.
pub type Confidence = F64 where 0.5 <= it < 1.0

// `family_size` is how many intervals have to hold at once. They share the risk equally
// (Bonferroni).
pub data Criteria { confidence: Confidence, margin: Margin?, family_size: Int = 1 }

pub table Method | title: Str {
  welch          | "Welch's t test"
  student        | "Student's t test"
  paired         | "Paired t test"
}

// A standard deviation or a standard error, with the degrees of freedom it was estimated on.
pub data Spread { value: F64, degrees: F64 }

// `error` is the difference's standard error, and `deviation` is the unit of its effect size.
pub data Estimate { method: Method, difference: F64, error: Spread, deviation: Spread }

pub type Comparison {
  pub readonly method: Method,

  // By ratio, all the numbers but the ratio, its interval and the margin are of the logarithms.
  pub readonly scale: Scale,
  pub readonly first: Summary,
  pub readonly second: Summary,

  // The first group's mean minus the second's.
  pub readonly difference: F64,
  pub readonly interval: Interval,

  // The first group's geometric mean over the second's, if the comparison is by ratio.
  pub readonly ratio: F64?,
  pub readonly ratio_interval: Interval?,

  pub readonly confidence: Confidence,
  pub readonly margin: Margin?,
  pub readonly verdict: Verdict,

  // How many pairs of groups the interval and the p values are adjusted for. It's 1 in a t test.
  pub readonly family_size: Int,

  pub readonly standard_error: F64,
  pub readonly t: F64,
  pub readonly degrees_of_freedom: F64,

  // Two-sided, against there being no difference.
  pub readonly p_value: F64,

  // The larger p of the two one-sided tests against the margin's ends, if there's a margin.
  pub readonly equivalence_p_value: F64?,

  pub readonly cohens_d: F64,

  // Cohen's d, corrected for its upward bias in small groups.
  pub readonly hedges_g: F64,
}
  claim @first.scale == @scale and @second.scale == @scale
  claim (@ratio is not none) == (@scale == :ratio)
  claim (@ratio_interval is not none) == (@scale == :ratio)
  claim (@verdict == :equivalent)
    == (@margin is some(margin) and match @ratio_interval {
      some(ends) => 1.0 / margin < ends.low and ends.high < margin
      none => -margin < @interval.low and @interval.high < margin
    })
  claim (@verdict == :inconclusive)
    == (@verdict != :equivalent and match @ratio_interval {
      some(ends) => ends.low <= 1.0 <= ends.high
      none => @interval.low <= 0.0 <= @interval.high
    })
  claim @interval.low <= @difference <= @interval.high
  claim @interval.low.is_finite() and @interval.high.is_finite()
  claim if @ratio is some(ratio) and @ratio_interval is some(ends) {
    ratio == @difference.exp()
      and ends.low == @interval.low.exp()
      and ends.high == @interval.high.exp()
      and 0.0 < ends.low <= ratio <= ends.high <= F64.max_value()
  }

  // What a caller relies on when they treat equivalent groups as interchangeable.
  claim if @verdict == :equivalent {
    @margin is some(margin) and match @ratio {
      some(ratio) => 1.0 / margin < ratio < margin
      none => @difference.abs() < margin
    }
  }

internal spec fn Comparison.follows(self, criteria: Criteria) -> Bool {
  @margin == criteria.margin
    and @confidence == criteria.confidence
    and @family_size == criteria.family_size
}

// The scale is the one that the groups were summarized on.
pub fn compare(
  first: Summary,
  second: Summary,
  estimate: Estimate,
  criteria: Criteria,
) -> Comparison {
  require first.scale == second.scale

  claim if succeeds {
    result.follows(criteria) and identical(result.first, first) and identical(result.second, second)
  }

  claim if fails Explanation(why) { why == past_floats(first.scale) }

  difference = estimate.difference
  error = estimate.error
  scale = first.scale

  // A smaller error has lost digits to underflow.
  if not (F64.smallest_normal() <= error.value <= F64.max_value()) { fail past_floats(scale) }
  family_size = F64(criteria.family_size)
  reach = t_critical((1.0 - criteria.confidence) / family_size, error.degrees) * error.value
  low = difference - reach
  high = difference + reach
  if not (low.is_finite() and high.is_finite()) { fail past_floats(scale) }

  interval = Interval { low, high }
  var ratio: F64? = none, ratio_interval: Interval? = none
  if scale == :ratio {
    check_ratios(first, second, difference, interval)
    ratio = difference.exp()
    ratio_interval = Interval { low: low.exp(), high: high.exp() }
  }

  // The ratio's own interval decides, since its logarithms could round to the other side of a
  // limit.
  verdict = (ratio_interval else interval).verdict_by(scale, criteria.margin)
  t = difference / error.value
  cohens_d = difference / estimate.deviation.value
  Comparison {
    method: estimate.method,
    scale,
    first,
    second,
    difference,
    interval,
    ratio,
    ratio_interval,
    confidence: criteria.confidence,
    margin: criteria.margin,
    verdict,
    family_size: criteria.family_size,
    standard_error: error.value,
    t,
    degrees_of_freedom: error.degrees,
    p_value: min(1.0, family_size * t_two_tails(t, error.degrees)),
    equivalence_p_value: criteria.margin
      .map(margin => scale.transform(margin))
      .map(
        limit => min(
          1.0,
          family_size * t_upper_tail((limit - difference.abs()) / error.value, error.degrees),
        )
      ),
    cohens_d,
    hedges_g: cohens_d * (1.0 - 3.0 / (4.0 * estimate.deviation.degrees - 1.0)),
  }
}

// Fails unless floating point can hold what these logarithms stand for. It has to hold their
// reciprocals too, or swapping the groups could gain or lose a verdict.
fn check_ratios(first: Summary, second: Summary, difference: F64, interval: Interval) {
  powers = [-interval.low, interval.high, first.standard_deviation, second.standard_deviation]
  is_ordered = 0.0 < interval.low.exp() <= difference.exp() <= interval.high.exp()
  if not (is_ordered and powers.all(power => power.exp().is_finite())) {
    fail Explanation.ratio_out_of_range
  }
}

// The difference or the ratio, and the ends of its interval, as they're printed.
data Figures { estimate: Text, low: Text, high: Text }

fn Comparison.figures(self) -> Figures {
  var lines: List<F64> = [@scale.parity()]
  if @margin is some(margin) { lines.extend([@scale.lower_limit(margin), margin]) }
  if @ratio is some(ratio) and @ratio_interval is some(ends) {
    precision = shared_precision(ratio, [ends.low, ends.high], lines)
    return Figures {
      estimate: "{to_significant(ratio, precision)}",
      low: "{to_significant(ends.low, precision)}",
      high: "{to_significant(ends.high, precision)}",
    }
  }

  Figures {
    estimate: rounded_to_scale(@difference, @standard_error),
    low: rounded_to_scale(@interval.low, @standard_error, lines),
    high: rounded_to_scale(@interval.high, @standard_error, lines),
  }
}

// Such as "a - b = -1.58, 95% CI [-2.46, -0.7]", or "a / b = 7.614, 95% CI [2.292, 25.29]".
pub fn Comparison.difference_text(self) -> Text {
  operator = if @scale == :ratio { "/" } else { "-" }
  figures = @figures()
  estimate = "{@first.name} {operator} {@second.name} = {figures.estimate}"
  adjustment: Text = if @family_size > 1 { ", adjusted for {@family_size} pairs" } else { "" }
  "{estimate}, {percent_text(@confidence)} CI [{figures.low}, {figures.high}]{adjustment}"
}

pub Comparison is Shown {
  fn text(self) -> Text {
    var lines: List<Text> = [
      "{@method.title}: {verdict_text(@verdict, @margin, @scale)}",
      "{@first}",
      "{@second}",
      @difference_text(),
      "t({rounded(@degrees_of_freedom)}) = {rounded(@t)}, {p_clause(@p_value, @confidence)}",
      "Cohen's d = {rounded(@cohens_d)}, Hedges' g = {rounded(@hedges_g)}",
    ]

    if @equivalence_p_value is some(p) {
      clause = equivalence_clause(p, @confidence, @verdict == :equivalent)
      lines.push("two one-sided tests: {clause}")
    }

    lines.join("\n  ")
  }
}
