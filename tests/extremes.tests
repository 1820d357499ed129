// Extreme floats and confidences give sound numbers or an explanation, and never a panic.

import groupmeans { Comparison, Margin, Variances }
import /stats/distributions { t_two_tails }
import ./calls { finding, run_anova, run_paired, run_repeated, run_unpaired }
import ./plain { agree }
import ./properties { expect_repeated_is_paired }
import ./samples { Row, numbered, rows }

fn expect_sound(found: Comparison) {
  numbers = [
    found.first.mean,
    found.second.mean,
    found.standard_error,
    found.t,
    found.degrees_of_freedom,
    found.cohens_d,
    found.hedges_g,
  ]

  expect numbers.all(number => number.is_finite())
  expect not "{found}".contains("NaN")
  expect 0.0 <= found.p_value <= 1.0
  expect found.equivalence_p_value is some(p) and 0.0 <= p <= 1.0
}

fn expect_sound_if_repeated(records: [Row], margin: Margin) {
  report = run_repeated(records, margin)
  :tested(found) = report.outcome else return
  overall = found.f_test
  shares = [overall.p_value, overall.epsilon, overall.eta_squared, overall.partial_eta_squared]
  expect shares.all(share => 0.0 <= share <= 1.0) and overall.omega_squared.is_finite()
  for pair in found.pairs() + [found.widest] { expect_sound(pair) }
}

fn expect_sound_or_explained(groups: [List<F64>], variances: Variances, margin: Margin) {
  records = rows("a", groups[0]) + rows("b", groups[1]) + rows("c", groups[2])
  if run_unpaired(records, margin, variances: variances).outcome is :tested(found) {
    expect_sound(found)
  }

  if run_paired(records, margin).outcome is :tested(found) { expect_sound(found) }
  expect_sound_if_repeated(records, margin)
  if groups[0].size > 0 and groups[1].size > 0 {
    expect_repeated_is_paired(rows("a", groups[0]) + rows("b", groups[1]), margin)
  }

  report = run_anova(records, margin, variances: variances)
  :tested(analysis) = report.outcome else return
  expect 0.0 <= analysis.f_test.p_value <= 1.0 and 0.0 <= analysis.f_test.eta_squared <= 1.0
  expect analysis.f_test.omega_squared.is_finite()
  expect_sound(analysis.widest)
  pairs = analysis.pairs() catch :out_of_range { return }
  for pair in pairs { expect_sound(pair) }
}

test "any floats give sound numbers or an explanation" (
  a: List<F64>,
  b: List<F64>,
  c: List<F64>,
  variances: Variances,
  margin: Margin,
) {
  expect_sound_or_explained([a, b, c], variances, margin)
}

test "the ends of floating point give sound numbers or an explanation" {
  variances = each(Variances.all)
  margin = each(1e-300, 1e300)
  top = F64.max_value()
  groups: List<List<F64>> = [
    [0.0, 0.0],
    [0.0, 5e-324, 0.0, 0.0, 0.0, 0.0],
    [1e-307, 9e-307],
    [1.0, 2.0, 4.0],
    [1e300, -1e300],
    [top, top],
    [top, top * 0.999999],
    [-top, -top * 0.999999],
    [0.0, top],
    [-top, top],
  ]

  for a in groups {
    for b in groups {
      for c in groups { expect_sound_or_explained([a, b, c], variances, margin) }
    }
  }
}

// The tails that these intervals leave are as small as 1e-21, on as little as one degree of
// freedom.
test "the ends of confidence give sound intervals, however many groups share it" {
  (variances, count) = (each(Variances.all), each(2, 3, 500))
  confidence = each(0.5, F64(1.0).nextafter(0.0))

  // Welch's analysis only takes 500 groups if the others are this large.
  size = if variances == :unequal and count == 500 { 45 } else { 2 }
  others = List.filled_by(count - 1, at => List.filled_by(size, i => F64(at + 1 + i % 2)))
  records = rows("wide", [-1e6, 3e6]) + numbered(others)
  report = run_anova(records, 1.0, confidence, variances)
  widest = finding(report).widest
  expect_sound(widest)

  t = (widest.interval.high - widest.difference) / widest.standard_error
  tails = t_two_tails(t, widest.degrees_of_freedom) * F64(count * (count - 1) / 2)
  expect agree(tails / (1.0 - confidence), 1.0)
}
