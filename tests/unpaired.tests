// The reference values were worked out from the textbook's formulas with mpmath.

import groupmeans { Variances, unpaired }
import /stats/helpers { is_close }
import ./calls { explanation, finding, run_unpaired }
import ./plain { Request, expect_plain, plain_unpaired, plain_variance }
import ./samples { Row, rows, sleep }

test "Welch's test is the default" {
  report = run_unpaired(sleep())
  found = finding(report)
  expect report.used == 20 and report.excluded.is_empty()
  expect found.method == :welch and found.verdict == :inconclusive
  expect found.first.name == "a" and is_close(found.first.mean, 0.75)
  expect is_close(found.difference, -1.58) and is_close(found.t, -1.86081346748685)
  expect is_close(found.degrees_of_freedom, 17.7764735161785)
  expect is_close(found.p_value, 0.0793941401873581)
  expect is_close(found.interval.low, -3.36548323071171)
  expect is_close(found.interval.high, 0.205483230711711)
  expect is_close(found.cohens_d, -0.83218108134954)
  expect is_close(found.hedges_g, -0.83218108134954 * 68.0 / 71.0)
}

test "Welch's and Student's tests part ways on groups of different sizes" {
  welch = finding(run_unpaired(sleep()[..14]))
  expect is_close(welch.degrees_of_freedom, 11.8246361582929)
  expect is_close(welch.p_value, 0.745626037676009)
  expect is_close(welch.cohens_d, -0.141194928648141)

  student = finding(run_unpaired(sleep()[..14], variances: :equal))
  expect student.method == :student and student.degrees_of_freedom == 12.0
  expect is_close(student.p_value, 0.815393982699241)
  expect is_close(student.interval.high, 1.82908005630056)
  expect is_close(student.cohens_d, -0.141194928648141)
}

test "equivalence is judged by the interval at the chosen confidence" {
  at_90 = finding(run_unpaired(sleep(), 3.2, 0.90))
  expect at_90.verdict == :equivalent and is_close(at_90.interval.low, -3.05338149733161)
  expect at_90.equivalence_p_value is some(p) and is_close(p, 0.0363437352805123)

  at_95 = finding(run_unpaired(sleep(), 3.2))
  expect at_95.verdict == :inconclusive
}

test "unusable records are listed, and don't move the result" {
  unusable = [
    Row { value: none, group: "a" },
    Row { value: F64.nan(), group: "b" },
    Row { value: 1.0, group: "c" },
    Row { value: 1.0, group: none },
  ]

  report = run_unpaired(copy unusable[..] + sleep())
  expect report.used == 20 and report.outcome == run_unpaired(sleep()).outcome
  expect report.excluded.map(item => (item.index, item.reason))
    == [(0, :no_value), (1, :not_finite), (2, :other_group), (3, :no_group)]
}

test "groups that are too small get an explanation" {
  variances = each(Variances.all)
  expect explanation(run_unpaired([], variances: variances)) == :too_few_values("a", 0)
  expect explanation(run_unpaired(sleep()[..10], variances: variances)) == :too_few_values("b", 0)
  expect explanation(run_unpaired(sleep()[..11], variances: variances)) == :too_few_values("b", 1)
  expect explanation(run_unpaired(sleep()[..12], variances: variances)) is none
}

test "groups that are too constant get an explanation" {
  variances = each(Variances.all)
  steady = rows("a", [0.3, F64(0.3).nextafter(1.0), 0.3])
  expect explanation(run_unpaired(steady + rows("b", [0.0, 0.0]), variances: variances))
    == :constant_groups
  expect explanation(run_unpaired(steady + rows("b", [1e-30, 2e-30]), variances: variances))
    == :constant_groups

  why = explanation(run_unpaired(steady + rows("b", [1.0, 2.0]), variances: variances))
  expect if variances == :equal { why is none } else { why == :constant_group("a") }
}

test "a group can't be compared with itself" {
  report = run_unpaired(sleep(), first: "a", second: "a")
  expect explanation(report) == :too_few_groups(1)
}

type Arm = drug | placebo
data Patient { arm: Arm, score: F64 }

test "records and groups can be of any type, and needn't be optional" {
  patients = List.filled_by(6, at => Patient { arm: Arm.all[at % 2], score: F64(at) })
  found = finding(unpaired(patients, p => p.score, p => p.arm, Arm.placebo, Arm.drug))
  expect found.first.name == "placebo" and found.difference == 1.0
}

test "of a group that overflows and one that's too small, the first is explained" {
  (vast, lone) = ([-1.7e308, 1.7e308], [1.0])
  expect explanation(run_unpaired(rows("a", vast) + rows("b", lone))) == :out_of_range
  expect explanation(run_unpaired(rows("a", lone) + rows("b", vast))) == :too_few_values("a", 1)
}

test "a caller can judge an interval by another margin, which is a difference unless they say" {
  ends = finding(run_unpaired(sleep())).interval
  expect ends.is_inside(3.4) and not ends.is_inside(3.3)
  expect ends.verdict(3.4) == :equivalent and ends.verdict(none) == :inconclusive

  ratios = groupmeans.Interval { low: 0.7, high: 0.9 }
  expect ratios.is_inside(1.5, :ratio) and not ratios.is_inside(1.25, :ratio)
  expect ratios.verdict(1.25, :ratio) == :different and ratios.verdict(1.25) == :equivalent
}

test "unpaired tests agree with the plain formulas" (
  first: List<i8>,
  second: List<i8>,
  variances: Variances,
  request: Request,
) {
  (a, b) = (first.map(n => F64(n)), second.map(n => F64(n)))
  records = rows("a", a) + rows("b", b)
  outcome = run_unpaired(records, request.margin(), request.confidence(), variances).outcome
  must_vary = if variances == :equal { 1 } else { 2 }
  is_testable =
    min(a.size, b.size) >= 2 and [a, b].count(values => plain_variance(values) > 0.0) >= must_vary
  expect (outcome is :tested(_)) == is_testable

  :tested(found) = outcome else return
  expect_plain(found, plain_unpaired([a, b], 0, 1, variances), request)
}
