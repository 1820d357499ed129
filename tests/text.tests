import groupmeans { Confidence, Explanation, Margin, Scale }
import random
import ./by_eye { number_in, verdict_by_eye }
import ./calls { finding, run_anova, run_paired, run_repeated, run_unpaired }
import ./plain { Request }
import ./samples { Row, later_visits, normal_values, plants, rows, sleep, visits }

test "a comparison prints its verdict, its evidence and what became of the records" {
  records = sleep() + [Row { value: none, group: "a" }, Row { value: 1.0, group: "b", key: 99 }]
  report = run_paired(records, 2.5)
  expect "{report}" == """
    Paired t test: equivalent within ±2.5
      a: n = 10, mean 0.75, SD 1.79
      b: n = 10, mean 2.33, SD 2
      a - b = -1.58, 95% CI [-2.46, -0.7]
      t(9) = -4.06, p = 0.00283
      Cohen's d = -1.28, Hedges' g = -1.17
      two one-sided tests: p = 0.0211 (equivalence needs under 0.025)
      20 records used, 2 excluded
        1 because the value is missing
        1 because no usable record in the other group has the same key
    """
}

test "the equivalence test's p is printed with the bar that it's judged by" {
  strict = finding(run_unpaired(sleep(), 3.2))
  expect strict.verdict == :inconclusive
  expect "{strict}".ends_with("two one-sided tests: p = 0.0363 (equivalence needs under 0.025)")

  customary = finding(run_unpaired(sleep(), 3.2, 0.90))
  expect customary.verdict == :equivalent
  expect "{customary}".ends_with("two one-sided tests: p = 0.0363 (equivalence needs under 0.05)")
}

test "an analysis prints its groups and its widest gap" {
  expect "{run_anova(plants(), 0.5)}" == """
    Welch's analysis of variance: different (not shown to be within ±0.5)
      control: n = 10, mean 5.032, SD 0.583
      one: n = 10, mean 4.661, SD 0.794
      two: n = 10, mean 5.526, SD 0.443
      widest gap: two - one = 0.865, 95% CI [0.085, 1.645], adjusted for 3 pairs
      F(2, 17.1) = 5.18, p = 0.0174
      eta² = 0.264, omega² = 0.204
      30 records used, 0 excluded
    """
}

test "a repeated-measures analysis prints each pair with its own verdict" {
  expect "{run_repeated(visits())}" == """
    Repeated-measures analysis of variance: different
      a: n = 6, mean 146.17, SD 13.9
      b: n = 6, mean 142.5, SD 11.1
      c: n = 6, mean 137.67, SD 10.9
      a - b = 3.67, 95% CI [-1.05, 8.38], adjusted for 3 pairs: inconclusive
      a - c = 8.5, 95% CI [3.96, 13.04], adjusted for 3 pairs: different
      b - c = 4.833, 95% CI [2.348, 7.318], adjusted for 3 pairs: different
      F(1.44, 7.2) = 27.8, p = 0.000639, Greenhouse-Geisser epsilon = 0.72
      eta² = 0.0909, partial eta² = 0.848, omega² = 0.0743
      18 records used, 0 excluded
    """
}

test "five groups print every pair, and six only the widest gap" {
  five = "{run_repeated(visits() + copy later_visits()[..12])}"
  expect five.count("adjusted for 10 pairs: ") == 10 and not five.contains("widest")

  six = "{run_repeated(visits() + later_visits())}"
  expect six.lines().filter(line => line.contains(" CI "))
    == ["  widest gap: a - f = 13.5, 95% CI [4.04, 22.96], adjusted for 15 pairs"]
}

test "the margin is printed once, and incomplete subjects are counted" {
  text = "{run_repeated(visits() + [Row { value: 150.0, group: "a", key: 99 }], 10.0)}"
  lines = text.lines()
  expect lines[0].ends_with("variance: different (not shown to be within ±10)")
  expect lines[4].ends_with("pairs: equivalent") and lines[5].ends_with("pairs: different")
  expect lines[10] == "    1 because another group has no usable record with the same key"
}

test "an explanation is printed in place of the verdict" {
  expect "{run_unpaired(sleep()[..11])}" == """
    No verdict: b has 1 usable value, and a test needs at least 2
      11 records used, 0 excluded
    """
}

test "Fisher's analysis is named, and no margin is mentioned if there's none" {
  text = "{run_anova(plants(), variances: :equal)}"
  expect text.lines()[0] == "Fisher's analysis of variance: different"
}

fn worded(why: Explanation) -> Text { "{why}" }

test worded {
  :too_few_groups(1)       => "found 1 group, and a test needs at least 2"
  :too_few_pairs(0)        => "found 0 complete pairs, and a test needs at least 2"
  :constant_groups         => "no group varies by more than rounding in the largest value, so the noise can't be measured"
  :constant_group("b")     => "b doesn't vary by more than rounding in its largest value, and Welch's test needs every group to"
  :constant_differences    => "the pairs' differences don't vary by more than rounding in the largest value, so the noise can't be measured"
  :out_of_range            => "the results would be too large or too small for floating point, so use other units"
  :too_few_subjects(1, 4)  => "found 1 subject with one value in each of the 4 groups, and a test needs at least 2"
  :too_few_subjects(0, 4)  => "found 0 subjects with one value in each of the 4 groups, and a test needs at least 2"
  :constant_pair("b", "c") => "the differences between b and c don't vary by more than rounding in their largest value, so the noise can't be measured"
}

test "pairs that one huge value makes constant aren't just said to be the same" {
  records = rows("a", [1e20, 1.0, 2.0, 3.0]) + rows("b", [1e20, 50.0, 300.0, 7.0])
  report = run_paired(records)
  expect "{report}".contains("rounding") and "{report}".contains("largest value")
}

test "a confidence level is printed with all of its digits" {
  report = run_unpaired(sleep(), confidence: 0.999)
  expect "{report}".contains(" 99.9% CI ")
}

test "a confidence just under 1 isn't printed as 100%" {
  report = run_unpaired(sleep(), confidence: 0.999999999999999)
  expect "{report}".contains(" 99.9999999999999% CI ")
}

// The interval reaches 2.306004 each way.
fn shifted_text(shift: F64, margin: Margin?) -> Text {
  values = [1.0, 2.0, 3.0, 4.0, 5.0]
  records = rows("a", values.map(value => value + shift)) + rows("b", values)
  "{run_unpaired(records, margin)}"
}

test "the printed interval of equivalent groups is inside the margin" {
  text = shifted_text(0.0, 2.308)
  expect text.contains("equivalent within ±2.308") and text.contains("CI [-2.306, 2.306]")
}

test "the printed interval and p of different groups are clear of 0 and 0.05" {
  text = shifted_text(2.3061, none)
  expect text.contains("different") and text.contains("CI [0.0001, 4.61]")
  expect text.contains("p = 0.04999")
}

test "the printed confidence is the one that was given, and is under 100%" (step: u16) {
  confidence = 1.0 - F64(0.5).powi(each(2..=53)) * (1.0 + F64(step) / 65536.0)
  report = run_unpaired(sleep(), confidence: confidence)
  percent = number_in(finding(report).difference_text(), ", ", "% CI")
  expect percent < 100.0 and percent.is_near(100.0 * confidence, 1e-12)
}

fn bar_of(text: Str) -> F64 { number_in(text, "(equivalence needs under ", ")") }

// What a reader makes of the equivalence test's line alone.
fn passes_by_eye(text: Str) -> Bool { number_in(text, "tests: p = ", " (") < bar_of(text) }

// One end of the interval is put just beside zero, and the margin just beside the other.
test "a reader gets the same verdict from the printed numbers" (tail: List<i8>, a: i8, b: i8) {
  nudge = F64(0.1).powi(each(1, 3, 5, 9))
  values = tail.map(n => F64(n)) + [0.0, 1.0, 3.0]
  same = rows("a", values) + rows("b", values)
  reach = finding(run_unpaired(same)).interval.high
  shift = each(1.0, -1.0) * reach * (1.0 + (F64(a) + 0.5) / 256.0 * nudge)
  records = rows("a", values.map(value => value + shift)) + rows("b", values)
  near_end = (shift.abs() + reach) * (1.0 + (F64(b) + 0.5) / 256.0 * nudge)
  margin = Margin.of(each(near_end, 0.0))

  found = finding(run_unpaired(records, margin))
  text = "{found}\n"
  expect verdict_by_eye(text, margin, :difference) == found.verdict
  expect (number_in(text, ", p = ", "\n") < 0.05) == (found.p_value < 0.05)
  if margin is not none {
    expect bar_of(text) == 0.025 and passes_by_eye(text) == (found.verdict == :equivalent)
  }

  analysis = finding(run_anova(records, margin))
  expect verdict_by_eye("{analysis}", margin, :difference) == analysis.widest.verdict
  expect (number_in("{analysis}", ", p = ", "\n") < 0.05) == (analysis.f_test.p_value < 0.05)
}

test "a margin that's copied from the interval's end doesn't seem to pass" {
  ends = finding(run_unpaired(sleep())).interval
  found = finding(run_unpaired(sleep(), -ends.low))
  expect found.verdict == :inconclusive and not passes_by_eye("{found}")
}

fn printed_bar(confidence: Confidence) -> F64 { bar_of("{run_unpaired(sleep(), 3.2, confidence)}") }

expect printed_bar(0.5) == 0.25
expect printed_bar(0.9545) == 0.02275
expect printed_bar(1.0 - 0.07) == 0.035
expect printed_bar(1.0 - 0.05 / 3.0) == 0.008333333333333
expect printed_bar(0.999999999999997) == 1.5e-15
expect printed_bar(0.9999999999999999) == 5e-17

test "the bar has no rounding noise, however the confidence was worked out" (step: u8) {
  (risk, places) = (1 + Int(step), each(3..=15))
  written = F64.from_decimal(Int(10).pow(places) - risk, -places)
  confidence = each(written, 1.0 - F64.from_decimal(risk, -places))
  expect printed_bar(confidence) == F64.from_decimal(5 * risk, -places - 1)
}

// The margin is on or just beside the smallest one that the interval would fit in.
test "the equivalence test's line bears out the verdict by itself" (seed: u32, request: Request) {
  (scale, confidence) = (each(Scale.all), request.confidence())
  var rng = random.new(seed)
  records = rows("a", normal_values(edit rng, 8, 100.0, 5.0))
    + rows("b", normal_values(edit rng, 8, 100.0, 5.0))
  plain = run_unpaired(records, none, confidence, scale: scale)
  ends = finding(plain).interval
  reach = max(-ends.low, ends.high) * (1.0 + each(0.0, 3e-16, -3e-16, 1e-9, -1e-9, 1e-3, -1e-3))
  margin = if scale == :ratio { reach.exp() } else { reach }

  report = run_unpaired(records, margin, confidence, scale: scale)
  expect bar_of("{report}") == F64(100 - request.percent) / 200.0
  expect passes_by_eye("{report}") == (finding(report).verdict == :equivalent)

  // Only rounding may set the printed p apart from the real one.
  printed = number_in("{report}", "tests: p = ", " (")
  expect finding(report).equivalence_p_value is some(p)
    and printed.is_near(p, if printed == bar_of("{report}") { 1e-12 } else { 0.005 * p })
}
