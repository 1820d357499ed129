// The reference values were worked out from the textbook's formulas with mpmath.

import groupmeans { Variances }
import /stats/helpers { is_close }
import ./calls { explanation, finding, run_anova }
import ./samples { Row, plants, rows }

test "Welch's analysis is the default, and reports the highest mean against the lowest" {
  report = run_anova(plants())
  found = finding(report)
  expect report.used == 30 and found.verdict == :different and found.variances() == :unequal
  expect is_close(found.f_test.f, 5.18097240811319)
  expect is_close(found.f_test.p_value, 0.01739282149017)
  expect found.widest.first.name == "two" and found.widest.second.name == "one"
  expect is_close(found.widest.difference, 0.865)
  expect is_close(found.widest.interval.low, 0.0847750685486649)
  expect is_close(found.widest.p_value, 0.0278952141518096)
  expect is_close(found.widest.cohens_d, 1.34615699183262)
}

test "Fisher's analysis pools all the groups for each pair" {
  found = finding(run_anova(plants(), variances: :equal))
  expect is_close(found.f_test.p_value, 0.0159099583256229)
  expect found.widest.degrees_of_freedom == 27.0
  expect is_close(found.widest.interval.high, 1.57657857126737)
  expect is_close(found.widest.p_value, 0.0133777078146164)
  expect is_close(found.widest.cohens_d, 1.38760860990772)
}

// Neither the highest mean nor the lowest is at an end, and the sizes and spreads all differ.
fn five_groups() -> List<Row> {
  rows("mid", [5.1, 4.4, 5.9, 5.0, 4.7, 5.3])
    + rows("low", [2.9, 3.8, 3.1])
    + rows("upper", [6.6, 5.2, 7.4, 6.1])
    + rows("top", [7.9, 6.4, 9.3, 8.8, 7.0])
    + rows("lower", [4.2, 3.9, 4.6, 3.3, 4.4, 4.0, 3.6])
}

test "Welch's widest gap among five groups allows for all ten pairs" {
  widest = finding(run_anova(five_groups(), 7.0)).widest
  expect widest.first.name == "top" and widest.second.name == "low" and widest.family_size == 10
  expect is_close(widest.interval.low, 1.90229032077662)
  expect is_close(widest.interval.high, 7.32437634589004)
  expect is_close(widest.p_value, 0.00374490984408788)
  expect widest.equivalence_p_value is some(p) and is_close(p, 0.0438319906349022)
  expect is_close(widest.cohens_d, 4.51123167435674) and is_close(widest.hedges_g, 3.92281015161456)
}

test "Fisher's widest gap takes both effect sizes from all five groups" {
  widest = finding(run_anova(five_groups(), 7.0, variances: :equal)).widest
  expect widest.first.name == "top" and widest.second.name == "low" and widest.family_size == 10
  expect is_close(widest.interval.low, 2.87653757337311)
  expect is_close(widest.interval.high, 6.35012909329356)
  expect is_close(widest.p_value, 5.69040952266293e-7)
  expect widest.equivalence_p_value is some(p) and is_close(p, 0.00161365788233178)
  expect is_close(widest.cohens_d, 6.11708599388297) and is_close(widest.hedges_g, 5.88479158905197)
}

// Adjusted for just 3 pairs, the widest intervals would end at 6.66 and 6.05.
test "five groups aren't equivalent by intervals that would only do for three" {
  expect finding(run_anova(five_groups(), 7.3)).verdict == :different
  expect finding(run_anova(five_groups(), 7.4)).verdict == :equivalent
  expect finding(run_anova(five_groups(), 6.3, variances: :equal)).verdict == :different
  expect finding(run_anova(five_groups(), 6.4, variances: :equal)).verdict == :equivalent
}

test "every pair is listed once, with its own verdict" {
  pairs = finding(run_anova(plants())).pairs()
  expect pairs.map(pair => "{pair.first.name}-{pair.second.name} {pair.verdict}")
    == ["control-one inconclusive", "control-two inconclusive", "one-two different"]
}

test "the confidence sets how small a p is different" {
  strict = run_anova(plants(), confidence: 0.99)
  expect finding(strict).verdict == :inconclusive
}

test "groups are equivalent if every pair is" {
  found = finding(run_anova(plants(), 2.0))
  expect found.verdict == :equivalent
  expect found.widest.equivalence_p_value is some(p) and is_close(p, 0.0021503331015478)
  expect finding(run_anova(plants(), 1.6)).verdict == :different
}

test "a noisy group in the middle prevents equivalence" {
  steady = rows("low", [0.9, 1.0, 1.1, 1.0]) + rows("high", [1.0, 1.1, 1.2, 1.1])
  found = finding(run_anova(steady + rows("noisy", [-9.0, 11.1]), 1.0))
  expect found.widest.verdict == :equivalent and found.verdict == :inconclusive
}

test "a pair whose interval overflows isn't equivalent, wherever its records stand" {
  steady = rows("low", [1.0, 2.0, 1.0, 2.0]) + rows("high", [2.0, 3.0, 2.0, 3.0])
  noisy = rows("noisy", [-100.0, 104.0])
  vast = rows("vast", [-5e307, 5e307, 6.0])
  for records in [steady + noisy + vast, steady + vast + noisy] {
    expect run_anova(records, 10.0).outcome is :tested(found) and found.verdict == :inconclusive
  }
}

test "when all the means tie, the widest pair is still two groups" {
  found = finding(run_anova(rows("a", [1.0, 3.0]) + rows("b", [0.0, 4.0])))
  expect found.widest.first.name == "b" and found.widest.second.name == "a"
}

test "of tied means, the widest pair has the smallest, then the noisiest, then the first by name" {
  records = rows("a", [0.0, 2.0])
    + rows("b", [4.0, 6.0])
    + rows("large", [0.0, 5.0, 10.0])
    + rows("c", [3.0, 7.0])
    + rows("twin", [-1.0, 3.0])
    + rows("d", [-1.0, 3.0])
    + rows("e", [2.0, 4.0])

  // Each record is given twice, or the seven groups would be too small for Welch's analysis.
  found = finding(run_anova(records + records))
  expect found.widest.first.name == "c" and found.widest.second.name == "d"
}

test "the widest gap's interval doesn't depend on which of two tied groups comes first" {
  steady = rows("steady", [4.0, 5.0, 5.0, 6.0])
  noisy = rows("noisy", [0.0, 5.0, 5.0, 10.0])
  low = rows("low", [1.0, 2.0, 1.0, 2.0])
  expect finding(run_anova(steady + noisy + low)).widest.interval
    == finding(run_anova(noisy + steady + low)).widest.interval
}

test "means that round to the same number are still put in order" {
  records = rows("mid", [0.0, 0.0, 0.0, 100.0, -99.0].map(x => x + 4e15))
    + rows("low", [0.0, 0.0, 0.0, 100.0, -100.0].map(x => x + 4e15))
    + rows("top", [0.0, 0.0, 100.0, -99.5, 0.0, 0.0, 0.0, 1.0, 0.0, 0.5, 0.5].map(x => x + 4e15))
    + rows("lower", [0.0, 0.0, 0.0, 100.0, -99.5].map(x => x + 4e15))
  found = finding(run_anova(records))
  expect found.groups().all(group => group.mean == 4e15)
  expect found.widest.first.name == "top" and found.widest.second.name == "low"
  expect is_close(found.widest.difference, 2.5 / 11.0)
}

test "a group with no usable values is explained, and not dropped" {
  report = run_anova(plants() + [Row { value: none, group: "dead" }], 2.0)
  expect report.used == 30 and report.excluded.size == 1
  expect explanation(report) == :too_few_values("dead", 0)
}

test "too few groups, and constant ones, get an explanation" {
  expect explanation(run_anova([])) == :too_few_groups(0)
  expect explanation(run_anova(plants()[..10])) == :too_few_groups(1)

  flat = rows("a", [1.0, 1.0]) + rows("b", [1.0, 1.0]) + rows("c", [2.0, 2.0])
  expect explanation(run_anova(flat, 5.0, variances: each(Variances.all))) == :constant_groups
}

test "Fisher's analysis gives a verdict on a pair of constant groups" {
  records = rows("a", [1.0, 1.0, 1.0]) + rows("b", [3.0, 3.0, 3.0]) + rows("c", [1.0, 2.0, 3.0])
  found = finding(run_anova(records, variances: :equal))
  expect found.verdict == :different and "{found}".contains("F(2, 6) = 9, p = 0.0156\n")
  expect found.widest.verdict == :different
  expect found.widest.difference_text() == "b - a = 2, 95% CI [0.45, 3.55], adjusted for 3 pairs"
}

test "the F test decides, even if the widest pair is different" {
  records = rows("a", [10.0, 11.0, 12.0]) + rows("b", [14.0, 15.0, 16.0]) + rows("c", [0.0, 25.0])
  found = finding(run_anova(records))
  expect found.verdict == :inconclusive and "{found}".contains("F(2, 2.14) = 9.15, p = 0.0897\n")
  expect found.widest.verdict == :different
  expect found.widest.difference_text() == "b - a = 4, 95% CI [0.766, 7.234], adjusted for 3 pairs"
}

test "if only a pair other than the widest overflows, the verdict stands and the list fails" {
  records = rows("a", [1.0, 2.0, 1.0, 2.0])
    + rows("b", [2.0, 3.0, 2.0, 3.0])
    + rows("c", [-5e307, 5e307, 6.0])
  found = finding(run_anova(records, 10.0))
  expect found.verdict == :inconclusive and found.widest.verdict == :equivalent
  expect found.widest.first.name == "b" and found.widest.second.name == "a"
  expect found.pairs() fails :out_of_range
}
