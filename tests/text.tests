import groupmeans { Explanation, Margin, anova, paired, unpaired }
import ./samples { Row, plants, rows, sleep }

test "a comparison prints its verdict, its evidence and what became of the records" {
  records = sleep() + [Row { value: none, group: "a" }, Row { value: 1.0, group: "b", key: 99 }]
  report = paired(records, row => row.value, row => row.group, row => row.key, "a", "b", 2.5)
  expect "{report}" == """
    Paired t test: equivalent within ±2.5
      a: n = 10, mean 0.75, SD 1.79
      b: n = 10, mean 2.33, SD 2
      a - b = -1.58, 95% CI [-2.46, -0.7]
      t(9) = -4.06, p = 0.00283
      Cohen's d = -1.28, Hedges' g = -1.17
      two one-sided tests: p = 0.0211
      20 records used, 2 excluded
        1 because the value is missing
        1 because no usable record in the other group has the same key
    """
}

test "an analysis prints its groups and its widest gap" {
  expect "{anova(plants(), row => row.value, row => row.group, 0.5)}" == """
    Welch's analysis of variance: different (not shown to be within ±0.5)
      control: n = 10, mean 5.032, SD 0.583
      one: n = 10, mean 4.661, SD 0.794
      two: n = 10, mean 5.526, SD 0.443
      widest gap: two - one = 0.865, 95% CI [0.085, 1.645], adjusted for 3 pairs
      F(2, 17.1) = 5.18, p = 0.0174
      eta² = 0.264, omega² = 0.204
      30 records used, 0 excluded
    """
}

test "an explanation is printed in place of the verdict" {
  expect "{unpaired(sleep()[..11], row => row.value, row => row.group, "a", "b")}" == """
    No verdict: b has 1 usable value, and a test needs at least 2
      11 records used, 0 excluded
    """
}

test "Fisher's analysis is named, and no margin is mentioned if there's none" {
  text = "{anova(plants(), row => row.value, row => row.group, variances: :equal)}"
  expect text.lines()[0] == "Fisher's analysis of variance: different"
}

fn worded(why: Explanation) -> Text { "{why}" }

test worded {
  :too_few_groups(1)    => "found 1 group, and a test needs at least 2"
  :too_few_pairs(0)     => "found 0 complete pairs, and a test needs at least 2"
  :constant_groups      => "the values don't vary within any group, so there's no noise to judge a difference against"
  :constant_group("b")  => "b doesn't vary, and Welch's analysis of variance needs every group to"
  :constant_differences => "every pair differs by the same amount, so there's no noise to judge it against"
  :out_of_range         => "the results would be too large or too small for floating point, so use other units"
}

test "a confidence level is printed with all of its digits" {
  report = unpaired(sleep(), row => row.value, row => row.group, "a", "b", confidence: 0.999)
  expect "{report}".contains(" 99.9% CI ")
}

// The interval reaches 2.306004 each way.
fn shifted_text(shift: F64, margin: Margin?) -> Text {
  values = [1.0, 2.0, 3.0, 4.0, 5.0]
  records = rows("a", values.map(value => value + shift)) + rows("b", values)
  "{unpaired(records, row => row.value, row => row.group, "a", "b", margin)}"
}

test "the printed interval of equivalent groups is inside the margin" {
  text = shifted_text(0.0, 2.308)
  expect text.contains("equivalent within ±2.308") and text.contains("CI [-2.306, 2.306]")
}

test "the printed interval and p of different groups are clear of 0 and 0.05" {
  text = shifted_text(2.3061, none)
  expect text.contains("different") and text.contains("CI [0.0001, 4.61]")
  expect text.contains("p = 0.04999")
}
