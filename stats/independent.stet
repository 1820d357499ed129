// Groups whose records have nothing to do with each other's.

import math
import ./comparisons { Comparison, Criteria, Estimate, Spread, compare }
import ./explanations { Explanation, past_floats }
import ./families { Comparable }
import ./rules {
  exceeds_rounding, is_past_welch_limit, smaller_values_round_less, varies, varies_beyond_rounding,
}
import ./screening { Screening, count_used, values_by_group, values_in }
import ./summaries { Summary, summarize }
import ./welch_limit { are_too_small }

// Whether the groups are assumed to vary equally. Welch's tests don't assume so.
pub type Variances = unequal | equal

// Groups that each have enough values to test, and their summaries.
pub type Samples { values: ProofOnly<List<List<F64>>>, summaries: List<Summary> }
  claim @summaries.size == @values.size >= 2
  claim every at, group in @summaries { group.describes(@values[at]) }

pub fn Samples.new(screening: Screening) -> Samples {
  claim if succeeds {
    result.values.map(group => group.size) == screening.sizes()
      and result.summaries.sum(group => group.size) == count_used(screening.fates)
      and every at, group in result.summaries {
        identical(result.values[at], values_in(screening.fates, at))
          and group.name == screening.names[at]
          and group.scale == screening.scale
      }
  }

  claim if fails Explanation(why) {
    why is :too_few_groups(_) | :too_few_values(_, _) or why == past_floats(screening.scale)
  }

  names = screening.names
  if names.size < 2 { fail Explanation.too_few_groups(names.size) }
  values = values_by_group(screening.fates, names.size)
  var summaries = List<Summary>()
  for at, name in names { summaries.push(summarize(name, values[at], screening.scale)) }
  Samples { values: proof_only(values), summaries }
}

// Groups that are large enough, and vary enough, to test.
pub type Groups {
  pub readonly summaries: List<Summary>,
  pub readonly variances: Variances,
  pub readonly pooled: Spread,
}
  claim @summaries.size >= 2
  claim any varying in @summaries {
    every group in @summaries {
      exceeds_rounding(varying.standard_deviation, group.magnitude)
    }
  }

  // Welch's tests measure each group's own noise, so a constant group would seem to have none.
  claim if @variances == :unequal {
    every group in @summaries { exceeds_rounding(group.standard_deviation, group.magnitude) }
  }

  claim if @variances == :unequal { not is_past_welch_limit(@summaries.map(group => group.size)) }

spec fn stands_out(summary: Summary, own: [F64], all: [List<F64>]) -> Bool {
  varies(own) and every group in all {
    every value in group { exceeds_rounding(summary.standard_deviation, value) }
  }
}

pub fn Groups.new(take samples: Samples, variances: Variances) -> Groups {
  spec values = (old samples).values

  claim if succeeds {
    result.summaries.map(group => group.size) == values.map(group => group.size)
  }

  claim if succeeds {
    result.variances == variances and identical(result.summaries, (old samples).summaries)
  }

  // Some group varies by more than rounding does in any of the values.
  claim if succeeds {
    any at in 0..values.size { stands_out(result.summaries[at], values[at], values) }
  }

  claim if succeeds and variances == :unequal {
    every at, group in result.summaries {
      varies_beyond_rounding(values[at], group.standard_deviation)
    }
  }

  claim if fails Explanation.groups_too_small(count) {
    variances == :unequal
      and is_past_welch_limit(values.map(group => group.size))
      and count == values.size
  }

  claim if fails Explanation(why) {
    why is :constant_groups | :constant_group(_) | :groups_too_small(_)
  }

  summaries = take samples.summaries
  var magnitude = 0.0
  for at, summary in summaries {
    invariant 0.0 <= magnitude <= F64.max_value()
    invariant every group in summaries[..at] { group.magnitude <= magnitude }

    magnitude = max(magnitude, summary.magnitude)
  }

  if summaries.all(group => group.is_constant_beside(magnitude)) {
    fail Explanation.constant_groups
  }

  if variances == :unequal {
    check_for_welch(summaries)
    prove every at, group in summaries {
      every value in values[at] { exceeds_rounding(group.standard_deviation, value) }
    } by {
      smaller_values_round_less(group.standard_deviation, group.magnitude, value)
    }
  }

  prove every at in 0..values.size {
    if not summaries[at].is_constant_beside(magnitude) {
      stands_out(summaries[at], values[at], values)
    }
  } by {
    prove every group in values {
      every value in group { exceeds_rounding(summaries[at].standard_deviation, value) }
    } by {
      smaller_values_round_less(summaries[at].standard_deviation, magnitude, value)
    }
  }

  Groups { summaries, variances, pooled: pool(summaries) }
}

fn check_for_welch(groups: [Summary]) {
  if groups.first_where(group => group.is_constant_beside(group.magnitude)) is some(constant) {
    fail Explanation.constant_group(constant.name)
  }

  if are_too_small(groups.map(group => group.size)) {
    fail Explanation.groups_too_small(groups.size)
  }
}

pub Groups is Comparable {
  fn groups(self) -> [Summary] { @summaries }

  fn compare(self, first_at: Size, second_at: Size, criteria: Criteria) -> Comparison {
    claim if fails Explanation(why) { why == past_floats(@summaries[first_at].scale) }

    first = @summaries[first_at]
    second = @summaries[second_at]
    difference = first.minus(second)
    estimate = match @variances {
      :unequal => Estimate {
        method: :welch,
        difference,
        error: welch_error(first, second),
        deviation: pool([first, second]),
      }
      :equal => Estimate {
        method: :student,
        difference,
        error: student_error(first, second, @pooled),
        deviation: @pooled,
      }
    }

    compare(first, second, estimate, criteria)
  }
}

fn student_error(first: Summary, second: Summary, pooled: Spread) -> Spread {
  Spread { ..pooled, value: pooled.value * (1.0 / F64(first.size) + 1.0 / F64(second.size)).sqrt() }
}

// The Welch-Satterthwaite formula, in shares of the variance so that nothing overflows.
fn welch_error(first: Summary, second: Summary) -> Spread {
  value = first.standard_error().hypot(second.standard_error())
  terms = [first, second].map(group => (group.standard_error() / value).powi(4) / group.degrees())
  Spread { value, degrees: 1.0 / terms.sum() }
}

// The standard deviation that the groups would have in common.
fn pool(groups: [Summary]) -> Spread {
  var largest = 0.0
  for group in groups { largest = max(largest, group.standard_deviation) }

  degrees = groups.sum(group => group.degrees())
  squares = groups.map(group => group.degrees() * (group.standard_deviation / largest).powi(2))
  Spread { value: largest * (math.exact_sum(squares) / degrees).sqrt(), degrees }
}
