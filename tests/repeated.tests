// Repeated-measures analysis, on worked examples and at the edges of its rules. The reference
// values are rounded to five digits.

import groupmeans { Comparison, Margin, Reason, RepeatedAnalysis, Report, repeated }
import ./calls { explanation, finding, run_anova, run_repeated }
import ./samples { Row, later_visits, rows, sleep, visits }

fn rounds_to(actual: F64, expected: F64) -> Bool {
  actual.is_near(expected, 0.5e-4 * F64(10.0).pow(expected.abs().log10().floor()))
}

fn expect_different(found: RepeatedAnalysis, degrees: (F64, F64), f: F64, p: F64) {
  expect found.verdict == :different
  expect rounds_to(found.f_test.numerator_degrees, degrees.0)
  expect rounds_to(found.f_test.denominator_degrees, degrees.1)
  expect rounds_to(found.f_test.f, f) and rounds_to(found.f_test.p_value, p)
}

fn label(pair: Comparison) -> Text { "{pair.first.name} - {pair.second.name}" }

fn expect_interval(pair: Comparison, name: Str, low: F64, high: F64) {
  expect label(pair) == name
  expect rounds_to(pair.interval.low, low) and rounds_to(pair.interval.high, high)
}

fn excluded_as(report: Report<RepeatedAnalysis>, reason: Reason) -> List<Int> {
  report.excluded.filter(item => item.reason == reason).map(item => item.index)
}

test "following each patient finds the fall that anova misses" {
  blind = finding(run_anova(visits()))
  expect blind.verdict == :inconclusive and blind.f_test.p_value.is_near(0.5270, 5e-5)

  report = run_repeated(visits())
  found = finding(report)
  expect report.used == 18 and report.excluded.is_empty()
  expect_different(found, (1.4390, 7.1951), 27.805, 0.00063889)
  expect rounds_to(found.f_test.epsilon, 0.71951)
  expect label(found.widest) == "a - c"
  expect rounds_to(found.widest.p_value, 0.0035583) and rounds_to(found.widest.cohens_d, 2.7015)
}

test "one missing value takes its subject out of every group and pair" {
  var records = visits()
  records[15].value = none
  report = run_repeated(records)
  expect excluded_as(report, :incomplete_subject) == [3, 9]
  expect excluded_as(report, :no_value) == [15] and report.used == 15

  found = finding(report)
  expect_different(found, (1.0727, 4.2909), 26.641, 0.0053012)
  expect found.groups()[0].mean == 142.0 and found.pairs()[0].difference == 3.0
  expect_interval(found.pairs()[0], "a - b", -2.6014, 8.6014)
}

test "each stray record gets the first reason that applies" {
  report = run_repeated(
    visits() + [
      Row { group: "b", key: 0, value: 141.0 },
      Row { group: "b", key: 1, value: none },
      Row { group: "a", key: none, value: 150.0 },
      Row { group: none, key: 2, value: 150.0 },
      Row { group: "a", key: 6, value: 150.0 },
      Row { group: "a", key: 6, value: 151.0 },
      Row { group: "a", key: 7, value: 150.0 },
      Row { group: "b", key: 7, value: 149.0 },
      Row { group: "c", key: 7, value: F64.nan() },
    ]
  )

  expect excluded_as(report, :ambiguous_key) == [0, 6, 12, 18, 22, 23]
  expect excluded_as(report, :no_value) == [19] and excluded_as(report, :no_key) == [20]
  expect excluded_as(report, :no_group) == [21] and excluded_as(report, :not_finite) == [26]
  expect excluded_as(report, :incomplete_subject) == [24, 25] and report.used == 15
  expect_different(finding(report), (1.4419, 5.7675), 19.082, 0.0037680)
}

test "equivalence needs every pair inside the margin, and not just the widest" {
  records = rows("a", [10.0, 20.0, 30.0, 40.0, 50.0])
    + rows("b", [10.7, 19.5, 30.4, 39.7, 50.2])
    + rows("c", [10.3, 20.2, 30.4, 40.3, 50.2])
  expect finding(run_repeated(records, 1.0)).verdict == :equivalent

  found = finding(run_repeated(records, 0.8))
  expect found.verdict == :inconclusive and rounds_to(found.f_test.p_value, 0.31836)
  expect found.widest.verdict == :equivalent
  expect_interval(found.widest, "c - a", 0.13180, 0.42820)
  expect_interval(found.pairs()[2], "b - c", -0.99558, 0.63558)

  touching = -found.pairs()[2].interval.low
  expect finding(run_repeated(records, touching)).verdict == :inconclusive
  expect finding(run_repeated(records, touching.nextafter(2.0))).verdict == :equivalent
}

test "two groups give the paired test's answer" {
  found = finding(run_repeated(sleep()))
  expect_different(found, (1.0, 9.0), 16.501, 0.0028329)
  expect found.f_test.epsilon == 1.0 and found.pairs().size == 1
  expect_interval(found.pairs()[0], "a - b", -2.4599, -0.70011)
}

test "one pair with constant differences stops the analysis" {
  report = run_repeated(
    rows("a", [1.0, 2.0, 4.0]) + rows("b", [3.0, 1.0, 9.0]) + rows("c", [5.0, 3.0, 11.0])
  )
  expect explanation(report) == :constant_pair("b", "c") and report.used == 9
}

test "a constant group is fine, and the F test decides even if no pair differs" {
  records =
    rows("a", [100.0, 100.0, 100.0]) + rows("b", [93.0, 97.0, 90.0]) + rows("c", [88.0, 85.0, 80.0])
  found = finding(run_repeated(records))
  expect_different(found, (1.9385, 3.8769), 26.704, 0.0054704)
  expect found.pairs().all(pair => pair.verdict == :inconclusive)
}

test "a group that few subjects have is never dropped" {
  one = run_repeated(visits() + [Row { group: "d", key: 0, value: 130.0 }])
  expect explanation(one) == :too_few_subjects(1, 4) and one.used == 4 and one.excluded.size == 15

  empty = run_repeated(visits() + [Row { group: "d", key: 0, value: none }])
  expect explanation(empty) == :too_few_subjects(0, 4) and empty.used == 0
}

test "one group, or none, gets an explanation" {
  alone = run_repeated(visits()[..6])
  expect explanation(alone) == :too_few_groups(1) and alone.used == 6
  expect explanation(run_repeated([])) == :too_few_groups(0)
}

test "six visits make 15 pairs" {
  found = finding(run_repeated(visits() + later_visits()))
  expect_different(found, (2.1181, 10.590), 37.242, 0.000014081)
  expect rounds_to(found.f_test.epsilon, 0.42362) and found.pairs().size == 15
}

test "of tied groups, the widest gap takes the one that varies most, and then the first by name" {
  records = rows("d", [1.0, 2.0, 3.0])
    + rows("c", [3.0, 1.0, 2.0])
    + rows("a", [9.0, 9.0, 9.0])
    + rows("b", [5.0, 13.0, 9.0])
  expect label(finding(run_repeated(each(records, records.reversed()))).widest) == "b - c"
}

test "a pair that overflows gets an explanation, even if it isn't the widest" {
  records = rows("a", [0.0, -1.0]) + rows("b", [-5e307, 5e307]) + rows("c", [1.0, 3.0])
  expect explanation(run_repeated(records, each(none, Margin.of(1.0)))) == :out_of_range
}

data Line { group: Str, key: Str, value: F64 }

test "groups and subjects can be text that the records borrow" {
  lines = ["a x 1", "a y 5", "b y 2", "b x 0"].map(line => {
    words = line.words().list()
    Line { group: words[0], key: words[1], value: words[2].to_float() else panic("not a number") }
  })

  found = finding(repeated(lines, line => line.value, line => line.group, line => line.key))
  expect rounds_to(found.f_test.f, 4.0)
}
