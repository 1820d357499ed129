// What has to hold of every comparison by ratio.

import groupmeans { Comparison, Margin, Method }
import random
import ./by_eye { verdict_by_eye }
import ./calls { explanation, finding, run_paired, run_t_test, run_unpaired }
import ./plain { Request, agree }
import ./samples { Row, normal_values, rows }

fn records_of(subjects: [(u8, u8)], unit: F64 = 1.0) -> List<Row> {
  rows("a", subjects.map(subject => F64(subject.0) * unit))
    + rows("b", subjects.map(subject => F64(subject.1) * unit))
}

// The ratio, and then the low and high ends of its interval.
fn ratios(found: Comparison) -> List<F64> {
  ends = found.ratio_interval else panic("a comparison by ratio has the ratio's interval")
  [found.ratio else panic("a comparison by ratio has a ratio"), ends.low, ends.high]
}

fn expect_reciprocal_if_swapped(method: Method, records: [Row], margin: Margin?) {
  forward = run_t_test(method, records, margin, scale: :ratio)
  backward = run_t_test(method, records, margin, scale: :ratio, first: "b", second: "a")
  expect backward.excluded == forward.excluded
  expect (backward.outcome is :tested(_)) == (forward.outcome is :tested(_))

  (:tested(found), :tested(swapped)) = (forward.outcome, backward.outcome) else return
  expect swapped.verdict == found.verdict and agree(swapped.p_value, found.p_value)
  expect agree(swapped.equivalence_p_value else 0.0, found.equivalence_p_value else 0.0)
  for (at, opposite) in [(0, 0), (1, 2), (2, 1)] {
    expect agree(ratios(found)[at] * ratios(swapped)[opposite], 1.0)
  }
}

test "swapping the groups gives the reciprocal ratio, and the same verdict and p" (
  subjects: List<(u8, u8)>,
  request: Request,
) {
  expect_reciprocal_if_swapped(each(Method.all), records_of(subjects), request.margin(:ratio))
}

test "order and units don't matter by ratio" (subjects: List<(u8, u8)>, seed: u32) {
  method = each(Method.all)
  var records = records_of(subjects, each(1.0, 2.54, 1e-100, 1e100)), rng = random.new(seed)
  rng.shuffle(edit records)

  (expected, actual) = (
    run_t_test(method, records_of(subjects), scale: :ratio),
    run_t_test(method, records, scale: :ratio),
  )
  expect actual.used == expected.used and explanation(actual) == explanation(expected)
  (:tested(before), :tested(after)) = (expected.outcome, actual.outcome) else return
  expect agree(after.difference, before.difference) and agree(after.p_value, before.p_value)
}

test "values that differ only by rounding are constant, even where their logarithms are near 0" {
  unit = each(1.0, 0.3, 1e-200, 1e200)
  flat = [unit, unit.nextafter(0.0), unit.nextafter(F64.infinity())]
  records = rows("a", flat) + rows("b", flat.reversed())
  expect explanation(run_t_test(each(Method.welch, Method.student), records, scale: :ratio))
    == :constant_groups

  beside_varying = rows("a", flat) + rows("b", [unit, 2.0 * unit, 4.0 * unit])
  expect explanation(run_unpaired(beside_varying, scale: :ratio)) == :constant_group("a")
}

test "pairs that all differ by one factor get no verdict" {
  (unit, factor) = (each(1.0, 1e-200, 1e200), each(1.0001, 1.1, 3.0, 1e50))
  values = [1.0001, 0.9998, 1.0003, 0.9999].map(value => value * unit)
  records = rows("a", values.map(value => value * factor)) + rows("b", values)
  expect explanation(run_paired(records, scale: :ratio)) == :constant_ratios
}

fn expect_sound_or_explained(method: Method, records: [Row], margin: Margin?) {
  expect_reciprocal_if_swapped(method, records, margin)
  report = run_t_test(method, records, margin, scale: :ratio)
  expect not "{report}".contains("differences") and not "{report}".contains("other units")

  :tested(found) = report.outcome else return
  expect ratios(found).all(ratio => 0.0 < ratio <= F64.max_value())
  expect [found.t, found.cohens_d, found.hedges_g].all(number => number.is_finite())
  expect 0.0 <= found.p_value <= 1.0 and 0.0 <= (found.equivalence_p_value else 0.0) <= 1.0
  expect not "{found}".contains("NaN") and not "{found}".lower_ascii().contains("inf")
}

test "by ratio, any floats give sound numbers or an explanation" (
  a: List<F64>,
  b: List<F64>,
  drawn: Margin,
) {
  margin: Margin? = if drawn > 1.0 { drawn } else { none }
  expect_sound_or_explained(each(Method.all), rows("a", a) + rows("b", b), margin)
}

test "by ratio, the ends of floating point give sound numbers or an explanation" {
  top = F64.max_value()
  (method, margin) = (each(Method.all), each(F64(1.0).nextafter(2.0), 1.25, top))
  groups: List<List<F64>> = [
    [5e-324, 5e-324],
    [5e-324, 1e-323, 2e-323],
    [1.0, 2.0, 4.0],
    [1e-300, 1e300],
    [2e-300, 3e300],
    [top, top],
    [top, top * 0.999999],
    [5e-324, top],
  ]

  for a in groups {
    for b in groups {
      expect_sound_or_explained(method, rows("a", a) + rows("b", b), margin)
    }
  }
}

// Each margin is a hair to one side of an end of the interval, or of its reciprocal.
test "the printed interval bears out the verdict" (subjects: List<(u8, u8)>) {
  (method, records) = (each(Method.all), records_of(subjects))
  :tested(plain) = run_t_test(method, records, scale: :ratio).outcome else return
  reach = max(1.0 / ratios(plain)[1], ratios(plain)[2])
  margin = reach * each(1.0 - 1e-6, 1.0, 1.0 + 1e-6)

  found = finding(run_t_test(method, records, margin, scale: :ratio))
  expect verdict_by_eye(found.difference_text(), margin, :ratio) == found.verdict
}

// The true ratio is on a limit of the margin, so every verdict of equivalence is a mistake. Each
// bound is about three standard deviations from the count that's expected.
test "in 2,000 trials by ratio, mistakes are as rare as the confidence says" {
  (method, truth) = (each(Method.all), each(0.8, 1.25))
  var rng = random.new(1987), missed = 0, falsely_equivalent = 0
  for _ in 0..2000 {
    a = normal_values(edit rng, 12, 6.0, 0.1).map(power => truth * power.exp())
    b = normal_values(edit rng, 12, 6.0, 0.1).map(power => power.exp())
    found = finding(run_t_test(method, rows("a", a) + rows("b", b), 1.25, scale: :ratio))
    if not (ratios(found)[1] <= truth <= ratios(found)[2]) { missed += 1 }
    if found.verdict == :equivalent { falsely_equivalent += 1 }
  }

  expect 70 <= missed <= 130 and 29 <= falsely_equivalent <= 71
}
