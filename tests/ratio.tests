// Comparing by ratio. The reference values were worked out from the textbook's formulas with
// mpmath.

import groupmeans { Comparison, Method }
import sim
import tasks
import /stats/helpers { is_close }
import ./calls { explanation, finding, run_paired, run_t_test, run_unpaired }
import ./samples { Row, rows }

fn doses(a: [F64] = [412.0, 198.0, 655.0, 305.0, 1240.0, 520.0, 88.0, 760.0]) -> List<Row> {
  rows("a", a) + rows("b", [380.0, 221.0, 590.0, 342.0, 1105.0, 468.0, 97.0, 690.0])
}

fn titres() -> List<Row> {
  rows("a", [160.0, 320.0, 80.0, 1280.0, 640.0, 320.0, 2560.0])
    + rows("b", [40.0, 80.0, 20.0, 160.0, 40.0, 80.0])
}

fn expect_ratio(found: Comparison, ratio: F64, low: F64, high: F64) {
  expect found.ratio is some(actual) and is_close(actual, ratio)
  expect found.ratio_interval is some(ends)
    and is_close(ends.low, low)
    and is_close(ends.high, high)
}

test "a comparison by ratio has the ratio, and its other numbers are the logarithms'" {
  found = finding(run_paired(doses(), 1.25, 0.90, scale: :ratio))
  expect_ratio(found, 1.02286363044084, 0.951431606933241, 1.09965866054315)
  expect found.scale == :ratio and found.margin == 1.25
  expect is_close(found.difference, 0.0226061745068902)
  expect is_close(found.interval.low, -0.0497874740377318)
  expect is_close(found.interval.high, 0.0949998230515122)
  expect is_close(found.first.mean, 6.00019851377748)
  expect is_close(found.first.standard_deviation, 0.833662856875059)
}

test "a comparison by ratio prints in the values' own units" {
  expect "{run_paired(doses(), 1.25, 0.90, scale: :ratio)}" == """
    Paired t test: equivalent within a factor of 1.25
      a: n = 8, geometric mean 403.5, geometric SD 2.302
      b: n = 8, geometric mean 394.5, geometric SD 2.107
      a / b = 1.023, 90% CI [0.9514, 1.1]
      t(7) = 0.592, p = 0.573
      Cohen's d = 0.209, Hedges' g = 0.186
      two one-sided tests: p = 0.000594 (equivalence needs under 0.05)
      16 records used, 0 excluded
    """
}

test "if an end would round onto the margin, the ratio and both ends get another digit" {
  found = finding(run_paired(doses(), 1.1, 0.90, scale: :ratio))
  expect found.verdict == :equivalent
  expect found.difference_text() == "a / b = 1.0229, 90% CI [0.95143, 1.0997]"
}

test "a factor that doesn't hold the interval is printed too" {
  expect "{run_paired(doses(), 1.05, 0.90, scale: :ratio)}".lines()[0]
    == "Paired t test: inconclusive (not shown to be within a factor of 1.05)"
}

test "b against a has the reciprocal ratio" {
  report = run_paired(doses(), 1.25, 0.90, :ratio, first: "b", second: "a")
  found = finding(report)
  expect found.verdict == :equivalent and is_close(found.p_value, 0.572710663302337)
  expect_ratio(found, 0.977647430448779, 0.909373095380411, 1.05104769771451)
}

test "a factor of 1.25 reaches down to 0.8, and not to 0.75" {
  records = doses([338.0, 162.0, 537.0, 250.0, 1017.0, 426.0, 72.0, 623.0])
  found = finding(run_paired(records, 1.25, 0.90, scale: :ratio))
  expect_ratio(found, 0.838159689518629, 0.779249549162354, 0.901523351395098)
  expect found.verdict == :different and is_close(found.p_value, 0.00251480968997873)
  expect found.equivalence_p_value is some(p) and is_close(p, 0.132527729314768)
}

test "Welch's test finds a ratio where it misses the difference" {
  found = finding(run_unpaired(titres(), scale: :ratio))
  expect found.verdict == :different and is_close(found.p_value, 0.0036497560973157)
  expect is_close(found.degrees_of_freedom, 10.0672210295992)
  expect "{found}".contains("a / b = 7.614, 95% CI [2.292, 25.29]")

  plain = finding(run_unpaired(titres()))
  expect plain.verdict == :inconclusive and plain.p_value.is_near(0.083732, 5e-7)
  expect plain.ratio is none and plain.ratio_interval is none
}

test "Student's test compares by ratio too" {
  found = finding(run_unpaired(titres(), variances: :equal, scale: :ratio))
  expect_ratio(found, 7.61356122408496, 2.21867183019537, 26.126583356758)
  expect is_close(found.p_value, 0.00400193156622586)
}

test "values of zero or less are excluded, and make no key ambiguous" {
  records = doses([412.0, 198.0, 655.0, 305.0, 1240.0, 520.0, 0.0, 760.0]) + [
    Row { group: "b", key: 1, value: -5.0 },
    Row { group: "a", key: none, value: 0.0 },
    Row { group: "a", key: 9, value: -F64.infinity() },
    Row { group: "c", key: 1, value: 0.0 },
  ]

  report = run_paired(records, scale: :ratio)
  expect report.excluded.map(item => (item.index, item.reason)) == [
    (6, :not_positive),
    (14, :no_partner),
    (16, :not_positive),
    (17, :not_positive),
    (18, :not_finite),
    (19, :other_group),
  ]
  expect "{report}".contains("infinite or NaN\n    3 because the value is zero or negative\n")
  expect report.used == 14 and finding(report).verdict == :inconclusive
  expect_ratio(finding(report), 1.04054667373254, 0.944834095572366, 1.14595502563861)
}

test "a group with one positive value is too small" {
  report = run_unpaired(rows("a", [0.0, -1.0, 3.0]) + rows("b", [2.0, 4.0, 5.0]), scale: :ratio)
  expect explanation(report) == :too_few_values("a", 1) and report.used == 4
  expect "{report}".ends_with("2 because the value is zero or negative")
}

test "pairs that share one factor are said to have constant ratios" {
  records = rows("a", [40.0, 80.0, 160.0, 320.0]) + rows("b", [10.0, 20.0, 40.0, 80.0])
  report = run_paired(records, scale: :ratio)
  expect explanation(report) == :constant_ratios
  expect "{report}".lines()[0]
    == "No verdict: the pairs' ratios don't vary by more than rounding, so the noise can't be measured"
}

test "a ratio that overflows isn't blamed on the units" {
  report =
    run_paired(rows("a", [10.0, 2000.0]) + rows("b", [50.0, 6.0]), confidence: 0.999, scale: :ratio)
  expect explanation(report) == :ratio_out_of_range
  expect "{report}".lines()[0]
    == "No verdict: the results would be too large or too small for floating point, in any units"
}

test "a factor of 1 or less is a panic, even with nothing to test" {
  margin = each(0.8, 1.0)
  records = copy doses().first_items(each(16, 0))
  sim.allow_panics(2)
  for method in [Method.paired, Method.welch] {
    expect tasks.isolated(
      () => run_t_test(method, records, margin, scale: :ratio).used
    ) fails tasks.StopReport { .. }
  }
}

test "any factor over 1 is accepted, and so is a smaller margin by difference" {
  expect finding(run_paired(doses(), F64(1.0).nextafter(2.0), scale: :ratio)).verdict
    == :inconclusive

  margin = each(0.8, 1.0)
  expect finding(run_unpaired(doses(), margin)).margin == margin
  matched = run_paired(doses(), margin)
  expect finding(matched).margin == margin
}

test "Student's test accepts a constant group by ratio, and prints its geometric SD as 1" {
  records = rows("a", [10.0, 10.0, 10.0]) + rows("b", [10.0, 20.0, 40.0])
  expect "{run_unpaired(records, variances: :equal, scale: :ratio)}" == """
    Student's t test: inconclusive
      a: n = 3, geometric mean 10, geometric SD 1
      b: n = 3, geometric mean 20, geometric SD 2
      a / b = 0.5, 95% CI [0.1646, 1.519]
      t(4) = -1.73, p = 0.158
      Cohen's d = -1.41, Hedges' g = -1.13
      6 records used, 0 excluded
    """
}
