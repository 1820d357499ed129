// Groups that each have one value from every one of the same subjects.

import ./comparisons { Comparison, Criteria, compare }
import ./explanations { Explanation }
import ./families { Comparable }
import ./paired { deviation_of_changes, paired_estimate }
import ./rules { changes_vary, exceeds_rounding }
import ./summaries { Summary, summarize }

// Groups that have enough subjects, and whose differences vary enough, to test.
pub type Conditions {
  pub readonly summaries: List<Summary>,

  // For each group, the standard deviation of its differences from each later one.
  deviations: List<List<F64>>,
}
  claim @summaries.size >= 2 and @deviations.size == @summaries.size
  claim every first, row in @deviations { exceed_rounding(row, first, @summaries) }

// Whether `first` has a deviation for each later group, which is more than the rounding of either.
spec fn exceed_rounding(deviations: [F64], first: Int, groups: [Summary]) -> Bool {
  0 <= first and first + 1 + deviations.size == groups.size and every at, deviation in deviations {
    exceeds_rounding(deviation, max(groups[first].magnitude, groups[first + 1 + at].magnitude))
  }
}

// Whether these are the groups' values, and no two groups differ by the same amount throughout.
pub spec fn Conditions.describes(self, values: [List<F64>]) -> Bool {
  values.size == @summaries.size and every first, group in @summaries {
    group.describes(values[first])
      and every second in first + 1..values.size { changes_vary(values[first], values[second]) }
  }
}

// Each group's values have to be in the same order of subjects.
pub fn Conditions.new(names: [Text], values: [List<F64>]) -> Conditions {
  require names.size == values.size

  claim if succeeds { result.describes(values) }
  claim if succeeds {
    result.summaries.size == names.size >= 2
      and every group in result.summaries { group.size == values[0].size >= 2 }
  }

  if names.size < 2 { fail Explanation.too_few_groups(names.size) }
  if values[0].size < 2 {
    fail Explanation.too_few_subjects(values[0].size, names.size)
  }

  var summaries = List<Summary>()
  for at, name in names { summaries.push(summarize(name, values[at], :difference)) }

  var deviations = List<List<F64>>()
  for first in 0..names.size { deviations.push(deviations_from(first, summaries, values)) }

  Conditions { summaries, deviations }
}

fn deviations_from(first: Size, groups: [Summary], values: [List<F64>]) -> List<F64> {
  require first < groups.size == values.size

  claim if succeeds {
    exceed_rounding(result, first, groups)
      and every second in first + 1..values.size { changes_vary(values[first], values[second]) }
  }

  var deviations = List<F64>()
  for second in first + 1..groups.size {
    deviation = deviation_of_changes(groups[first], groups[second], values[first], values[second])
      else fail Explanation.constant_pair(groups[first].name, groups[second].name)

    deviations.push(deviation)
  }

  deviations
}

pub fn Conditions.subject_count(self) -> Size { @summaries[0].size }

// The standard deviation of the differences between two groups, in either order.
pub fn Conditions.deviation(self, first: Size, second: Size) -> F64 {
  if first == second { 0.0 } else { @deviations[min(first, second)][(first - second).abs() - 1] }
}

pub fn Conditions.largest_deviation(self) -> F64 {
  var largest = 0.0
  for row in @deviations {
    for deviation in row { largest = max(largest, deviation) }
  }

  largest
}

pub Conditions is Comparable {
  fn groups(self) -> [Summary] { @summaries }

  fn compare(self, first_at: Size, second_at: Size, criteria: Criteria) -> Comparison {
    first = @summaries[first_at]
    second = @summaries[second_at]
    compare(
      first,
      second,
      paired_estimate(first, second, @deviation(first_at, second_at)),
      criteria,
    )
  }
}
