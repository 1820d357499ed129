// Where "too constant" ends: at a standard deviation of ten machine epsilons of the largest value.

import groupmeans { Explanation, Variances }
import ./calls { explanation, finding, run_anova, run_paired, run_repeated, run_unpaired }
import ./samples { Row, numbered, rows }

// Powers of two, so that scaling by them rounds nothing.
const units = [1.0, -1.0, F64(1.0).ldexp(-600), F64(-1.0).ldexp(600)]

// Three values around `center`, whose standard deviation is exactly that many machine epsilons.
fn jitter(center: F64, epsilons: F64, unit: F64) -> List<F64> {
  [-1.0, 0.0, 1.0].map(step => (center + step * epsilons * F64.epsilon()) * unit)
}

test "an unpaired test draws the line by the largest value of either group" {
  (large, small) = each(("a", "b"), ("b", "a"))
  (unit, variances) = (each(units), each(Variances.all))
  flat = rows(large, jitter(1.0, 0.0, unit))
  on_line = flat + rows(small, jitter(0.0, 10.0, unit))
  expect explanation(run_unpaired(on_line, variances: variances)) == :constant_groups

  past_line = flat + rows(small, jitter(0.0, 10.001, unit))
  why = explanation(run_unpaired(past_line, variances: variances))
  expect if variances == :equal { why is none } else { why == :constant_group(large) }
}

test "Welch's t test needs each group to vary beside its own largest value" {
  (steady, other) = each(("a", "b"), ("b", "a"))
  (unit, scale) = (each(units), each(1e-3, 1e20))
  varying = rows(other, [scale * unit, 2.0 * scale * unit])
  expect explanation(run_unpaired(varying + rows(steady, jitter(1.0, 10.0, unit))))
    == :constant_group(steady)
  expect explanation(run_unpaired(varying + rows(steady, jitter(1.0, 11.0, unit)))) is none
}

test "a paired test draws the line by the largest value of either group" {
  (large, small) = each(("a", "b"), ("b", "a"))
  unit = each(units)
  flat = rows(large, jitter(1.0, 0.0, unit))
  expect explanation(run_paired(flat + rows(small, jitter(0.0, 10.0, unit))))
    == :constant_differences
  expect explanation(run_paired(flat + rows(small, jitter(0.0, 11.0, unit)))) is none
}

test "a repeated-measures analysis draws the line for each pair by its own two groups" {
  (large, small) = each(("a", "b"), ("b", "a"))
  unit = each(units)
  others = rows("huge", [1e20 * unit, 0.0, 3e20 * unit]) + rows(large, jitter(1.0, 0.0, unit))
  for (epsilons, is_constant) in [(10.0, true), (11.0, false)] {
    all = others + rows(small, jitter(0.0, epsilons, unit))
    records = all.sorted_by(row => row.group != "a")
    why = explanation(run_repeated(records))
    expect if is_constant { why == :constant_pair("a", "b") } else { why is none }
  }
}

test "the largest value counts wherever it stands, and however small its difference is" {
  at = each(0..3)
  var base = [0.0, 0.0, 0.0]
  base[at] = each(1.0, -1.0)
  for (epsilons, is_constant) in [(9.0, true), (11.0, false)] {
    moved = List.filled_by(3, i => base[i] + jitter(0.0, epsilons, 1.0)[i])
    expect (explanation(run_paired(rows("a", base) + rows("b", moved))) == :constant_differences)
      == is_constant
  }
}

test "Fisher's analysis needs one group that varies beside the largest value of all" {
  (large, varying) = (each(0..4), each(0..4))
  if large == varying { return }

  for (epsilons, is_constant) in [(10.0, true), (10.001, false)] {
    records = numbered(List.filled_by(4, at => {
      center = if at == large { 1.0 } else { 0.0 }
      jitter(center, if at == varying { epsilons } else { 0.0 }, 1.0)
    }))

    why = explanation(run_anova(records, variances: :equal))
    expect if is_constant { why == :constant_groups } else { why is none }
  }
}

test "Welch's analysis needs each group to vary beside its own largest value" {
  (unit, place) = (each(units), each(0..3))
  for (epsilons, is_constant) in [(10.0, true), (11.0, false)] {
    var groups: List<List<Row>> = [
      rows("huge", [1e20 * unit, 2e20 * unit]),
      rows("tiny", [1e-20 * unit, 0.0]),
    ]
    groups.insert(place, rows("steady", jitter(1.0, epsilons, unit)))
    why = explanation(run_anova(groups.flat_map(group => group), variances: :unequal))
    expect if is_constant { why == :constant_group("steady") } else { why is none }
  }
}

test "a huge value that's excluded doesn't make the others look constant" {
  records = rows("a", [1.0, 2.0]) + rows("b", [1.0, 4.0])
  expect explanation(run_unpaired(records + rows("c", [1e300]), variances: each(Variances.all)))
    is none
  expect explanation(run_paired(records + [Row { value: 1e300, group: "a", key: 9 }])) is none
}

test "groups that each repeat one value never get a verdict" (
  a: F64,
  b: F64,
  extra_a: u8,
  extra_b: u8,
  variances: Variances,
) {
  if not (a.is_finite() and b.is_finite()) { return }
  records =
    rows("a", List.filled(2 + Int(extra_a), a)) + rows("b", List.filled(2 + Int(extra_b), b))
  expect explanation(run_unpaired(records, variances: variances)) == :constant_groups
  expect explanation(run_anova(records, variances: variances)) == :constant_groups

  expected: Explanation = if (a - b).is_finite() { :constant_differences } else { :out_of_range }
  expect explanation(run_paired(records)) == expected
}

// Group b always varies, and a is spread over a few of its own last digits, or over many.
test "values that do vary are only refused with the real reason" (start: i8, gap: u8, power: u8) {
  (epsilons, variances) = (each(1.0, 9.0, 1000.0), each(Variances.all))
  records = rows("a", jitter(1.0, epsilons, F64(2.0).powi(Int(power))))
    + rows("b", [F64(start), F64(start) + 1.0 + F64(gap), F64(start)])
  for refusal in [
    explanation(run_unpaired(records, variances: variances)),
    explanation(run_paired(records)),
    explanation(run_anova(records, variances: variances)),
  ] {
    why = refusal else continue
    expect epsilons < 10.0
    expect "{why}".contains("rounding") and "{why}".contains("largest value")
  }
}

fn two_alike_readings() -> List<Row> {
  rows("a", [5.0, 5.0]) + rows("b", [4.0, 5.0, 6.0, 5.0, 4.0, 6.0, 5.0, 5.0, 4.0, 6.0])
}

test "Welch's tests don't call two readings that round alike equivalent to another group" {
  (first, second) = each(("a", "b"), ("b", "a"))
  report = run_unpaired(two_alike_readings(), 1.0, first: first, second: second)
  expect explanation(report) == :constant_group("a") and report.used == 12

  analysis = run_anova(two_alike_readings(), 1.0)
  expect explanation(analysis) == :constant_group("a") and analysis.used == 12
}

test "Student's test accepts a constant group" {
  records = two_alike_readings()
  found = finding(run_unpaired(records, 1.0, variances: :equal))
  expect found.verdict == :inconclusive and found.difference == 0.0
  expect found.interval.low.is_near(-1.337, 5e-4) and found.interval.high.is_near(1.337, 5e-4)
}

test "a paired test accepts a constant group" {
  records = rows("a", [5.0, 5.0, 5.0]) + rows("b", [1.0, 2.0, 3.0])
  found = finding(run_paired(records))
  expect found.verdict == :different and found.difference == 3.0
  expect found.interval.low.is_near(0.5159, 5e-5) and found.interval.high.is_near(5.484, 5e-4)
}

test "Welch's t test accepts a group that only looks constant beside the other" {
  records = rows("a", [1e20, 2e20, 3e20]) + rows("b", [1.0, 2.0, 3.0])
  found = finding(run_unpaired(records))
  expect found.verdict == :inconclusive and found.degrees_of_freedom == 2.0
  expect found.t.is_near(3.464, 5e-4) and found.p_value.is_near(0.07418, 5e-6)
}
