// The paired t test, which asks whether the differences within pairs average zero.

import math
import ./comparisons { Comparison, Criteria, Estimate, Spread, compare }
import ./explanations { Explanation, constant_changes }
import ./pairing { Matching }
import ./rules { changes_vary, exceeds_rounding, smaller_values_round_less, suits_scale }
import ./screening { Fate, Screening }
import ./summaries { Summary, summarize }

pub fn check_enough_pairs(screening: Screening, matching: Matching) {
  if screening.names.size < 2 { fail Explanation.too_few_groups(screening.names.size) }
  if matching.pairs.size < 2 { fail Explanation.too_few_pairs(matching.pairs.size) }
}

pub fn compare_pairs(screening: Screening, matching: Matching, criteria: Criteria) -> Comparison {
  require screening.names.size >= 2, matching.pairs.size >= 2

  claim if succeeds {
    result.follows(criteria)
      and result.scale == screening.scale
      and result.first.size == result.second.size == matching.pairs.size
  }

  // Pairs that all differ by the same amount never get a verdict.
  claim if succeeds { matching.changes_vary() }

  // The standard error comes from a deviation that's more than the rounding of either group.
  claim if succeeds {
    any deviation: F64 {
      result.standard_error == deviation / F64(matching.pairs.size).sqrt()
        and exceeds_rounding(deviation, result.first.magnitude)
        and exceeds_rounding(deviation, result.second.magnitude)
    }
  }

  claim if fails Explanation(why) {
    why is not :too_many_not_positive(_, _, _) and suits_scale(why, screening.scale)
  }

  pairs = matching.pairs
  scale = screening.scale
  firsts = pairs.map(pair => value_of(matching.fates[pair.first]))
  seconds = pairs.map(pair => value_of(matching.fates[pair.second]))
  first = summarize(screening.names[0], firsts, scale)
  second = summarize(screening.names[1], seconds, scale)
  deviation = deviation_of_changes(first, second, firsts, seconds) else fail constant_changes(scale)
  spec magnitude = max(first.magnitude, second.magnitude)

  // A deviation that exceeds the rounding of the larger group exceeds that of each.
  proof {
    smaller_values_round_less(deviation, magnitude, first.magnitude)
    smaller_values_round_less(deviation, magnitude, second.magnitude)
  }

  compare(first, second, paired_estimate(first, second, deviation), criteria)
}

// The standard deviation of each first value minus its second, or none if those changes are
// constant. `first` and `second` are the summaries of the two lists.
pub fn deviation_of_changes(
  first: Summary,
  second: Summary,
  firsts: [F64],
  seconds: [F64],
) -> F64? {
  require firsts.size == seconds.size >= 2

  claim if succeeds and result is some(deviation) {
    changes_vary(firsts, seconds)
      and exceeds_rounding(deviation, max(first.magnitude, second.magnitude))
  }

  rough = List.filled_by(firsts.size, at => firsts[at] - seconds[at])

  // Only the changes' spread is needed. Measuring them from near their own size keeps the digits
  // that a subtraction rounds away if one group's values are far larger than the other's.
  origin = nearest_zero(rough)
  shifted = List.filled_by(firsts.size, at => sum_of_three(firsts[at], -seconds[at], -origin))
  changes = summarize("changes", shifted, first.scale)

  // A change carries the rounding of the two values that it came from, however small it is itself.
  // That covers equal changes too, but a proof can't follow the sums.
  magnitude = max(first.magnitude, second.magnitude)
  is_flat = rough.all(value => value == rough[0])
  if is_flat or changes.is_constant_beside(magnitude) { none } else { changes.standard_deviation }
}

// `deviation` is that of the changes between the two groups.
pub fn paired_estimate(first: Summary, second: Summary, deviation: F64) -> Estimate {
  Estimate {
    method: :paired,
    difference: first.minus(second),
    error: Spread { value: deviation / F64(first.size).sqrt(), degrees: first.degrees() },
    deviation: Spread { value: deviation, degrees: first.degrees() },
  }
}

// The same as `math.exact_sum`, but many times faster unless the sizes are extremely far apart. Ten
// groups make 45 pairs, so this is most of the arithmetic in `repeated`.
fn sum_of_three(a: F64, b: F64, c: F64) -> F64 {
  (partial, first_error) = two_sum(a, b)
  (rough, second_error) = two_sum(partial, c)
  (error, lost) = two_sum(first_error, second_error)

  // After an overflow, `lost` is NaN.
  if lost == 0.0 { rough + error } else { math.exact_sum([a, b, c]) }
}

// Returns the rounded sum, and exactly what rounding took from it (Knuth's TwoSum).
fn two_sum(a: F64, b: F64) -> (F64, F64) {
  sum = a + b
  from_b = sum - a
  (sum, (a - (sum - from_b)) + (b - from_b))
}

// The point of the values' range that's nearest zero. No value's distance from it can overflow.
fn nearest_zero(values: [F64]) -> F64 {
  var low = values[0], high = values[0]
  for value in values {
    low = min(low, value)
    high = max(high, value)
  }

  F64(0.0).clamp(low, high)
}

fn value_of(fate: Fate) -> F64 {
  :used(reading) = fate else panic("both records of a pair are used")
  reading.value
}
