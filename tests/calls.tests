// The four calls on `Row`s, and short ways to read a report. The options are in the same order as
// the package's, and the t tests compare a with b unless they're told otherwise.

import groupmeans {
  Analysis, Comparison, Confidence, Explanation, Margin, Method, RepeatedAnalysis, Report, Scale,
  Variances,
}
import ./samples { Row, sleep, visits }

pub fn run_unpaired(
  records: [Row],
  margin: Margin? = none,
  confidence: Confidence = 0.95,
  variances: Variances = :unequal,
  scale: Scale = :difference,
  first: Text = "a",
  second: Text = "b",
) -> Report<Comparison> {
  groupmeans.unpaired(
    records,
    r => r.value,
    r => r.group,
    first,
    second,
    margin,
    confidence,
    variances,
    scale,
  )
}

pub fn run_paired(
  records: [Row],
  margin: Margin? = none,
  confidence: Confidence = 0.95,
  scale: Scale = :difference,
  first: Text = "a",
  second: Text = "b",
) -> Report<Comparison> {
  groupmeans.paired(
    records,
    r => r.value,
    r => r.group,
    r => r.key,
    first,
    second,
    margin,
    confidence,
    scale,
  )
}

// For what has to hold of Welch's, Student's and the paired t test alike.
pub fn run_t_test(
  method: Method,
  records: [Row],
  margin: Margin? = none,
  confidence: Confidence = 0.95,
  scale: Scale = :difference,
  first: Text = "a",
  second: Text = "b",
) -> Report<Comparison> {
  match method {
    :welch => run_unpaired(records, margin, confidence, :unequal, scale, first, second)
    :student => run_unpaired(records, margin, confidence, :equal, scale, first, second)
    :paired => run_paired(records, margin, confidence, scale, first, second)
  }
}

pub fn run_anova(
  records: [Row],
  margin: Margin? = none,
  confidence: Confidence = 0.95,
  variances: Variances = :unequal,
) -> Report<Analysis> {
  groupmeans.anova(records, r => r.value, r => r.group, margin, confidence, variances)
}

pub fn run_repeated(
  records: [Row],
  margin: Margin? = none,
  confidence: Confidence = 0.95,
) -> Report<RepeatedAnalysis> {
  groupmeans.repeated(records, r => r.value, r => r.group, r => r.key, margin, confidence)
}

pub fn finding<Finding: Owned + Copy>(report: Report<Finding>) -> Finding {
  match report.outcome {
    :tested(found) => found
    :untestable(why) => panic("no verdict: {why}")
  }
}

pub fn explanation<Finding: Owned>(report: Report<Finding>) -> Explanation? {
  if report.outcome is :untestable(why) { why } else { none }
}

test "the defaults here are the package's own, so that every test checks those" {
  expect run_unpaired(sleep()) == groupmeans.unpaired(sleep(), r => r.value, r => r.group, "a", "b")
  expect run_paired(sleep())
    == groupmeans.paired(sleep(), r => r.value, r => r.group, r => r.key, "a", "b")
  expect run_anova(visits()) == groupmeans.anova(visits(), r => r.value, r => r.group)
  expect run_repeated(visits())
    == groupmeans.repeated(visits(), r => r.value, r => r.group, r => r.key)
}
