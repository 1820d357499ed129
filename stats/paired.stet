// The paired t test, which asks whether the differences within pairs average zero.

import ./comparisons { Comparison, Criteria, Estimate, Spread, compare }
import ./explanations { Explanation }
import ./pairing { Matching }
import ./screening { Fate }
import ./summaries { summarize }

pub fn compare_pairs(names: [Text], matching: Matching, criteria: Criteria) -> Comparison {
  if names.size < 2 { fail Explanation.too_few_groups(names.size) }
  pairs = matching.pairs
  if pairs.size < 2 { fail Explanation.too_few_pairs(pairs.size) }

  firsts = pairs.map(pair => value_of(matching.fates[pair.first]))
  seconds = pairs.map(pair => value_of(matching.fates[pair.second]))
  first = summarize(names[0], firsts)
  second = summarize(names[1], seconds)
  changes = summarize("changes", List.filled_by(pairs.size, at => firsts[at] - seconds[at]))

  // A change carries the rounding of the two values that it came from, however small it is itself.
  if changes.is_constant_beside(max(first.magnitude, second.magnitude)) {
    fail Explanation.constant_differences
  }

  estimate = Estimate {
    method: :paired,
    difference: first.minus(second),
    error: Spread { value: changes.standard_error(), degrees: changes.degrees() },
    deviation: Spread { value: changes.standard_deviation, degrees: changes.degrees() },
  }

  compare(first, second, estimate, criteria)
}

fn value_of(fate: Fate) -> F64 {
  :used(reading) = fate else panic("both records of a pair are used")
  reading.value
}
