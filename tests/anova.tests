// The reference values were worked out from the textbook's formulas with mpmath.

import groupmeans { Analysis, Margin, Report, Variances, anova }
import /stats/helpers { is_close }
import ./samples { Row, explanation, finding, plants, rows }

fn analyzed(
  records: [Row],
  margin: Margin? = none,
  variances: Variances = :unequal,
) -> Report<Analysis> {
  anova(records, row => row.value, row => row.group, margin, variances: variances)
}

test "Welch's analysis is the default, and reports the highest mean against the lowest" {
  report = anova(plants(), row => row.value, row => row.group)
  found = finding(report)
  expect report.used == 30 and found.verdict == :different and found.variances() == :unequal
  expect is_close(found.f_test.f, 5.18097240811319)
  expect is_close(found.f_test.p_value, 0.01739282149017)
  expect found.widest.first.name == "two" and found.widest.second.name == "one"
  expect is_close(found.widest.difference, 0.865)
  expect is_close(found.widest.interval.low, 0.0847750685486649)
  expect is_close(found.widest.p_value, 0.0278952141518096)
  expect is_close(found.widest.cohens_d, 1.34615699183262)
}

test "Fisher's analysis pools all the groups for each pair" {
  found = finding(analyzed(plants(), variances: :equal))
  expect is_close(found.f_test.p_value, 0.0159099583256229)
  expect found.widest.degrees_of_freedom == 27.0
  expect is_close(found.widest.interval.high, 1.57657857126737)
  expect is_close(found.widest.p_value, 0.0133777078146164)
  expect is_close(found.widest.cohens_d, 1.38760860990772)
}

test "every pair is listed once, with its own verdict" {
  pairs = finding(analyzed(plants())).pairs()
  expect pairs.map(pair => "{pair.first.name}-{pair.second.name} {pair.verdict}")
    == ["control-one inconclusive", "control-two inconclusive", "one-two different"]
}

test "the confidence sets how small a p is different" {
  strict = anova(plants(), row => row.value, row => row.group, confidence: 0.99)
  expect finding(strict).verdict == :inconclusive
}

test "groups are equivalent if every pair is" {
  found = finding(analyzed(plants(), 2.0))
  expect found.verdict == :equivalent
  expect found.widest.equivalence_p_value is some(p) and is_close(p, 0.0021503331015478)
  expect finding(analyzed(plants(), 1.6)).verdict == :different
}

test "a noisy group in the middle prevents equivalence" {
  steady = rows("low", [0.9, 1.0, 1.1, 1.0]) + rows("high", [1.0, 1.1, 1.2, 1.1])
  found = finding(analyzed(steady + rows("noisy", [-9.0, 11.1]), 1.0))
  expect found.widest.verdict == :equivalent and found.verdict == :inconclusive
}

test "when all the means tie, the widest pair is still two groups" {
  found = finding(analyzed(rows("a", [1.0, 3.0]) + rows("b", [0.0, 4.0])))
  expect found.widest.first.name == "a" and found.widest.second.name == "b"
}

test "a group with no usable values is explained, and not dropped" {
  report = analyzed(plants() + [Row { value: none, group: "dead" }], 2.0)
  expect report.used == 30 and report.excluded.size == 1
  expect explanation(report) == :too_few_values("dead", 0)
}

test "too few groups, and constant ones, get an explanation" {
  expect explanation(analyzed([])) == :too_few_groups(0)
  expect explanation(analyzed(plants()[..10])) == :too_few_groups(1)

  flat = rows("a", [1.0, 1.0]) + rows("b", [1.0, 1.0]) + rows("c", [2.0, 2.0])
  expect explanation(analyzed(flat, 5.0, each(Variances.all))) == :constant_groups
}
