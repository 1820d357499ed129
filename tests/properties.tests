// How the four tests agree with each other, and what doesn't change their answers.

import groupmeans { Margin, Variances }
import random
import ./calls { run_anova, run_paired, run_repeated, run_unpaired }
import ./plain { agree }
import ./samples { Row, rows }

// One subject's value in each of three groups.
data Subject { a: i8, b: i8, c: i8 }

fn records_of(subjects: [Subject], scale: F64 = 1.0, shift: F64 = 0.0) -> List<Row> {
  rows("a", subjects.map(subject => F64(subject.a) * scale + shift))
    + rows("b", subjects.map(subject => F64(subject.b) * scale + shift))
    + rows("c", subjects.map(subject => F64(subject.c) * scale + shift))
}

// The p value of each test that gives one.
fn p_values(records: [Row], variances: Variances) -> List<F64> {
  var found = List<F64>()
  if run_unpaired(records, variances: variances).outcome is :tested(test) {
    found.push(test.p_value)
  }

  if run_paired(records).outcome is :tested(test) { found.push(test.p_value) }
  report = run_anova(records, variances: variances)
  if report.outcome is :tested(analysis) { found.push(analysis.f_test.p_value) }
  by_subject = run_repeated(records)
  if by_subject.outcome is :tested(analysis) { found.push(analysis.f_test.p_value) }
  found
}

test "analysis of two groups is the t test" (
  first: List<i8>,
  second: List<i8>,
  variances: Variances,
) {
  records = rows("a", first.map(n => F64(n))) + rows("b", second.map(n => F64(n)))
  report = run_anova(records, variances: variances)
  :tested(analysis) = report.outcome else return
  expect run_unpaired(records, variances: variances).outcome == :tested(analysis.pairs()[0])
  expect agree(analysis.f_test.f, analysis.widest.t.powi(2))
  expect agree(analysis.f_test.p_value, analysis.widest.p_value)
}

test "order, units and origin don't matter" (
  subjects: List<Subject>,
  variances: Variances,
  seed: u32,
) {
  expected = p_values(records_of(subjects), variances)
  var shuffled = records_of(subjects), rng = random.new(seed)
  rng.shuffle(edit shuffled)

  for records in [
    shuffled,
    records_of(subjects, 1e-290),
    records_of(subjects, -1e290),
    records_of(subjects, 1.0, 1e12),
  ] {
    actual = p_values(records, variances)
    expect actual.size == expected.size
    for at, p in actual { expect agree(p, expected[at]) }
  }
}

// Group a is moved as far as floats hold its whole numbers, and b keeps fractions that floats so
// large don't have. No value is rounded, so no spread should change.
test "moving one group changes no standard error" (
  subjects: List<Subject>,
  variances: Variances,
  distance: i32,
) {
  a = subjects.map(subject => F64(subject.a) * 1024.0)
  b = rows("b", subjects.map(subject => F64(subject.b) / 7.0))
  near = rows("a", a) + b
  shift = F64(distance) * each(1.0, 1024.0, 1048576.0)
  far = rows("a", a.map(value => value + shift)) + b
  for outcomes in [
    (
      run_unpaired(near, variances: variances).outcome,
      run_unpaired(far, variances: variances).outcome,
    ),
    (run_paired(near).outcome, run_paired(far).outcome),
  ] {
    // Groups that vary too little for the distance rightly become constant.
    if outcomes.1 is :untestable(_) and a.all(value => value == a[0]) { continue }
    expect (outcomes.0 is :tested(_)) == (outcomes.1 is :tested(_))
    if outcomes is (:tested(before), :tested(after)) {
      expect agree(after.standard_error, before.standard_error)
      expect agree(after.degrees_of_freedom, before.degrees_of_freedom)
    }
  }
}

// The records have groups a and b, and no others.
pub fn expect_repeated_is_paired(records: [Row], margin: Margin?) {
  general = run_repeated(records, margin)
  two = run_paired(records, margin)
  expect general.used == two.used
  expect general.excluded.map(item => item.index) == two.excluded.map(item => item.index)
  expect (general.outcome is :tested(_)) == (two.outcome is :tested(_))
  if general.outcome is :tested(analysis) and two.outcome is :tested(pair) {
    expect analysis.pairs() == [pair] and analysis.verdict == pair.verdict
    expect agree(analysis.f_test.p_value, pair.p_value) and analysis.f_test.epsilon == 1.0
  }
}

test "a repeated-measures analysis of two groups is the paired test" (
  subjects: List<Subject>,
  strays: List<(Bool, i8?, u8?)>,
  margin: u8,
) {
  var records = [Row { value: none, group: "a" }, Row { value: none, group: "b" }]
    + records_of(subjects).filter(row => row.group != "c")
  for (is_first, value, key) in strays {
    group = if is_first { "a" } else { "b" }
    records.push(Row { value: value.map(n => F64(n)), group, key: key.map(n => Int(n)) })
  }

  expect_repeated_is_paired(records, Margin.of(F64(margin)))
}
