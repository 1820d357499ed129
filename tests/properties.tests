// What has to hold of all four tests, on generated records.

import groupmeans { Comparison, Margin, Variances }
import random
import /stats/distributions { t_two_tails }
import ./calls { finding, run_anova, run_paired, run_repeated, run_unpaired }
import ./plain { agree, plain_mean, plain_variance }
import ./samples { Row, normal_values, numbered, rows }

// One subject's value in each of three groups.
data Subject { a: i8, b: i8, c: i8 }

fn records_of(subjects: [Subject], scale: F64 = 1.0, shift: F64 = 0.0) -> List<Row> {
  rows("a", subjects.map(subject => F64(subject.a) * scale + shift))
    + rows("b", subjects.map(subject => F64(subject.b) * scale + shift))
    + rows("c", subjects.map(subject => F64(subject.c) * scale + shift))
}

// The p value of each test that gives one.
fn p_values(records: [Row], variances: Variances) -> List<F64> {
  var found = List<F64>()
  if run_unpaired(records, variances: variances).outcome is :tested(test) {
    found.push(test.p_value)
  }

  if run_paired(records).outcome is :tested(test) { found.push(test.p_value) }
  report = run_anova(records, variances: variances)
  if report.outcome is :tested(analysis) { found.push(analysis.f_test.p_value) }
  by_subject = run_repeated(records)
  if by_subject.outcome is :tested(analysis) { found.push(analysis.f_test.p_value) }
  found
}

test "unpaired tests agree with the plain formulas" (
  first: List<i8>,
  second: List<i8>,
  variances: Variances,
) {
  a = first.map(n => F64(n))
  b = second.map(n => F64(n))
  outcome = run_unpaired(rows("a", a) + rows("b", b), variances: variances).outcome
  must_vary = if variances == :equal { 1 } else { 2 }
  is_testable =
    min(a.size, b.size) >= 2 and [a, b].count(values => plain_variance(values) > 0.0) >= must_vary
  expect (outcome is :tested(_)) == is_testable

  :tested(found) = outcome else return
  (m, n) = (F64(a.size), F64(b.size))
  (u, v) = (plain_variance(a) / m, plain_variance(b) / n)
  pooled = ((m - 1.0) * plain_variance(a) + (n - 1.0) * plain_variance(b)) / (m + n - 2.0)
  (error_squared, degrees) = match variances {
    :unequal => (u + v, (u + v) * (u + v) / (u * u / (m - 1.0) + v * v / (n - 1.0)))
    :equal => (pooled / m + pooled / n, m + n - 2.0)
  }

  difference = plain_mean(a) - plain_mean(b)
  expect agree(found.t, difference / error_squared.sqrt())
  expect agree(found.degrees_of_freedom, degrees)
  expect agree(found.cohens_d, difference / pooled.sqrt())
}

test "the paired test agrees with the plain formula" (subjects: List<Subject>) {
  changes = subjects.map(subject => F64(subject.a) - F64(subject.b))
  outcome = run_paired(records_of(subjects)).outcome
  expect (outcome is :tested(_)) == (changes.size >= 2 and plain_variance(changes) > 0.0)

  :tested(found) = outcome else return
  expect agree(found.t, plain_mean(changes) / (plain_variance(changes) / F64(changes.size)).sqrt())
}

test "analysis of two groups is the t test" (
  first: List<i8>,
  second: List<i8>,
  variances: Variances,
) {
  records = rows("a", first.map(n => F64(n))) + rows("b", second.map(n => F64(n)))
  report = run_anova(records, variances: variances)
  :tested(analysis) = report.outcome else return
  expect run_unpaired(records, variances: variances).outcome == :tested(analysis.pairs()[0])
  expect agree(analysis.f_test.f, analysis.widest.t.powi(2))
  expect agree(analysis.f_test.p_value, analysis.widest.p_value)
}

test "order, units and origin don't matter" (
  subjects: List<Subject>,
  variances: Variances,
  seed: u32,
) {
  expected = p_values(records_of(subjects), variances)
  var shuffled = records_of(subjects), rng = random.new(seed)
  rng.shuffle(edit shuffled)

  for records in [
    shuffled,
    records_of(subjects, 1e-290),
    records_of(subjects, -1e290),
    records_of(subjects, 1.0, 1e12),
  ] {
    actual = p_values(records, variances)
    expect actual.size == expected.size
    for at, p in actual { expect agree(p, expected[at]) }
  }
}

// Group a is moved as far as floats hold its whole numbers, and b keeps fractions that floats so
// large don't have. No value is rounded, so no spread should change.
test "moving one group changes no standard error" (
  subjects: List<Subject>,
  variances: Variances,
  distance: i32,
) {
  a = subjects.map(subject => F64(subject.a) * 1024.0)
  b = rows("b", subjects.map(subject => F64(subject.b) / 7.0))
  near = rows("a", a) + b
  shift = F64(distance) * each(1.0, 1024.0, 1048576.0)
  far = rows("a", a.map(value => value + shift)) + b
  for outcomes in [
    (
      run_unpaired(near, variances: variances).outcome,
      run_unpaired(far, variances: variances).outcome,
    ),
    (run_paired(near).outcome, run_paired(far).outcome),
  ] {
    // Groups that vary too little for the distance rightly become constant.
    if outcomes.1 is :untestable(_) and a.all(value => value == a[0]) { continue }
    expect (outcomes.0 is :tested(_)) == (outcomes.1 is :tested(_))
    if outcomes is (:tested(before), :tested(after)) {
      expect agree(after.standard_error, before.standard_error)
      expect agree(after.degrees_of_freedom, before.degrees_of_freedom)
    }
  }
}

fn expect_sound(found: Comparison) {
  numbers = [
    found.first.mean,
    found.second.mean,
    found.standard_error,
    found.t,
    found.degrees_of_freedom,
    found.cohens_d,
    found.hedges_g,
  ]

  expect numbers.all(number => number.is_finite())
  expect not "{found}".contains("NaN")
  expect 0.0 <= found.p_value <= 1.0
  expect found.equivalence_p_value is some(p) and 0.0 <= p <= 1.0
}

fn expect_sound_if_repeated(records: [Row], margin: Margin) {
  report = run_repeated(records, margin)
  :tested(found) = report.outcome else return
  overall = found.f_test
  shares = [overall.p_value, overall.epsilon, overall.eta_squared, overall.partial_eta_squared]
  expect shares.all(share => 0.0 <= share <= 1.0) and overall.omega_squared.is_finite()
  for pair in found.pairs() + [found.widest] { expect_sound(pair) }
}

// The records have groups a and b, and no others.
fn expect_repeated_is_paired(records: [Row], margin: Margin?) {
  general = run_repeated(records, margin)
  two = run_paired(records, margin)
  expect general.used == two.used
  expect general.excluded.map(item => item.index) == two.excluded.map(item => item.index)
  expect (general.outcome is :tested(_)) == (two.outcome is :tested(_))
  if general.outcome is :tested(analysis) and two.outcome is :tested(pair) {
    expect analysis.pairs() == [pair] and analysis.verdict == pair.verdict
    expect agree(analysis.f_test.p_value, pair.p_value) and analysis.f_test.epsilon == 1.0
  }
}

test "a repeated-measures analysis of two groups is the paired test" (
  subjects: List<Subject>,
  strays: List<(Bool, i8?, u8?)>,
  margin: u8,
) {
  var records = [Row { value: none, group: "a" }, Row { value: none, group: "b" }]
    + records_of(subjects).filter(row => row.group != "c")
  for (is_first, value, key) in strays {
    group = if is_first { "a" } else { "b" }
    records.push(Row { value: value.map(n => F64(n)), group, key: key.map(n => Int(n)) })
  }

  expect_repeated_is_paired(records, Margin.of(F64(margin)))
}

fn expect_sound_or_explained(groups: [List<F64>], variances: Variances, margin: Margin) {
  records = rows("a", groups[0]) + rows("b", groups[1]) + rows("c", groups[2])
  if run_unpaired(records, margin, variances: variances).outcome is :tested(found) {
    expect_sound(found)
  }

  if run_paired(records, margin).outcome is :tested(found) { expect_sound(found) }
  expect_sound_if_repeated(records, margin)
  if groups[0].size > 0 and groups[1].size > 0 {
    expect_repeated_is_paired(rows("a", groups[0]) + rows("b", groups[1]), margin)
  }

  report = run_anova(records, margin, variances: variances)
  :tested(analysis) = report.outcome else return
  expect 0.0 <= analysis.f_test.p_value <= 1.0 and 0.0 <= analysis.f_test.eta_squared <= 1.0
  expect analysis.f_test.omega_squared.is_finite()
  expect_sound(analysis.widest)
  pairs = analysis.pairs() catch :out_of_range { return }
  for pair in pairs { expect_sound(pair) }
}

test "any floats give sound numbers or an explanation" (
  a: List<F64>,
  b: List<F64>,
  c: List<F64>,
  variances: Variances,
  margin: Margin,
) {
  expect_sound_or_explained([a, b, c], variances, margin)
}

test "the ends of floating point give sound numbers or an explanation" {
  variances = each(Variances.all)
  margin = each(1e-300, 1e300)
  top = F64.max_value()
  groups: List<List<F64>> = [
    [0.0, 0.0],
    [0.0, 5e-324, 0.0, 0.0, 0.0, 0.0],
    [1e-307, 9e-307],
    [1.0, 2.0, 4.0],
    [1e300, -1e300],
    [top, top],
    [top, top * 0.999999],
    [-top, -top * 0.999999],
    [0.0, top],
    [-top, top],
  ]

  for a in groups {
    for b in groups {
      for c in groups { expect_sound_or_explained([a, b, c], variances, margin) }
    }
  }
}

// The tails that these intervals leave are as small as 1e-21, on as little as one degree of
// freedom.
test "the ends of confidence give sound intervals, however many groups share it" {
  (variances, count) = (each(Variances.all), each(2, 3, 500))
  confidence = each(0.5, F64(1.0).nextafter(0.0))

  // Welch's analysis only takes 500 groups if the others are this large.
  size = if variances == :unequal and count == 500 { 45 } else { 2 }
  others = List.filled_by(count - 1, at => List.filled_by(size, i => F64(at + 1 + i % 2)))
  records = rows("wide", [-1e6, 3e6]) + numbered(others)
  report = run_anova(records, 1.0, confidence, variances)
  widest = finding(report).widest
  expect_sound(widest)

  t = (widest.interval.high - widest.difference) / widest.standard_error
  tails = t_two_tails(t, widest.degrees_of_freedom) * F64(count * (count - 1) / 2)
  expect agree(tails / (1.0 - confidence), 1.0)
}

// This needs no formula to be right, so it would catch one that the plain versions share. Each
// bound is about three standard deviations from the count that's expected.
test "in 2,000 experiments, mistakes are as rare as the confidence says" {
  var rng = random.new(1908), missed = 0, falsely_equivalent = 0, falsely_different = 0
  for _ in 0..2000 {
    a = rows("a", normal_values(edit rng, 8, 1.0, 3.0))
    b = rows("b", normal_values(edit rng, 15, -9.0, 1.0))
    found = finding(run_unpaired(a + b, margin: 10.0))
    if not (found.interval.low <= 10.0 <= found.interval.high) { missed += 1 }
    if found.verdict == :equivalent { falsely_equivalent += 1 }

    alike = a
      + rows("c", normal_values(edit rng, 12, 1.0, 1.0))
      + rows("d", normal_values(edit rng, 20, 1.0, 0.5))
    analysis = finding(run_anova(alike))
    if analysis.verdict == :different { falsely_different += 1 }
  }

  expect 70 <= missed <= 130
  expect 29 <= falsely_equivalent <= 71
  expect 70 <= falsely_different <= 130
}

// The true means are equal, so an interval misses if it leaves out zero. Were they adjusted for
// just 3 pairs, about one experiment in seven would have a miss.
test "in 1,000 experiments on six groups, all 15 intervals hold as often as the confidence says" {
  variances = each(Variances.all)
  var rng = random.new(1936), missed = 0
  for _ in 0..1000 {
    records = numbered(List.filled_by(6, at => normal_values(edit rng, 6 + at, 1.0, 2.0)))
    analysis = finding(run_anova(records, variances: variances))
    if analysis.pairs().any(pair => pair.verdict == :different) { missed += 1 }
  }

  // Bonferroni's adjustment is a little cautious, so about 36 are expected, and not 50.
  expect 18 <= missed <= 54
}

// This asks about the harm, and knows nothing of the limit on small groups. 5% would be right, and
// README.md owns up to about 10%. The bound is three standard deviations above that.
test "alike groups of one size are seldom called different, however many and small they are" {
  (count, size) = (each(6, 10, 18, 40), each(2, 3, 4, 6, 10))
  var rng = random.new(1951), falsely_different = 0
  for _ in 0..200 {
    records = numbered(List.filled_by(count, _ => normal_values(edit rng, size, 50.0, 10.0)))
    outcome = run_anova(records).outcome
    if outcome is :tested(analysis) and analysis.verdict == :different { falsely_different += 1 }
  }

  expect falsely_different <= 32
}

// Each patient drifts at random, so close visits are more alike, and the true means are equal.
// Without the correction, about one experiment in seven would be called different.
test "in 1,000 experiments on drifting patients, mistakes are about as rare as the confidence says" {
  var rng = random.new(1959), falsely_different = 0, missed = 0
  for _ in 0..1000 {
    var groups = List<List<F64>>(), levels = normal_values(edit rng, 12, 140.0, 15.0)
    for _ in 0..10 {
      for at, step in normal_values(edit rng, 12, 0.0, 3.0) { levels[at] += step }
      groups.push(levels)
    }

    found = finding(run_repeated(numbered(groups)))
    if found.verdict == :different { falsely_different += 1 }
    if found.pairs().any(pair => pair.verdict == :different) { missed += 1 }
  }

  expect 29 <= falsely_different <= 71 and missed <= 50
}
