// How often the tests are wrong, in simulated experiments whose truth is known.

import groupmeans { Variances }
import random
import ./calls { finding, run_anova, run_repeated, run_unpaired }
import ./samples { normal_values, numbered, rows }

// This needs no formula to be right, so it would catch one that the plain versions share. Each
// bound is about three standard deviations from the count that's expected.
test "in 2,000 experiments, mistakes are as rare as the confidence says" {
  var rng = random.new(1908), missed = 0, falsely_equivalent = 0, falsely_different = 0
  for _ in 0..2000 {
    a = rows("a", normal_values(edit rng, 8, 1.0, 3.0))
    b = rows("b", normal_values(edit rng, 15, -9.0, 1.0))
    found = finding(run_unpaired(a + b, margin: 10.0))
    if not (found.interval.low <= 10.0 <= found.interval.high) { missed += 1 }
    if found.verdict == :equivalent { falsely_equivalent += 1 }

    alike = a
      + rows("c", normal_values(edit rng, 12, 1.0, 1.0))
      + rows("d", normal_values(edit rng, 20, 1.0, 0.5))
    analysis = finding(run_anova(alike))
    if analysis.verdict == :different { falsely_different += 1 }
  }

  expect 70 <= missed <= 130
  expect 29 <= falsely_equivalent <= 71
  expect 70 <= falsely_different <= 130
}

// The true means are equal, so an interval misses if it leaves out zero. Were they adjusted for
// just 3 pairs, about one experiment in seven would have a miss.
test "in 1,000 experiments on six groups, all 15 intervals hold as often as the confidence says" {
  variances = each(Variances.all)
  var rng = random.new(1936), missed = 0
  for _ in 0..1000 {
    records = numbered(List.filled_by(6, at => normal_values(edit rng, 6 + at, 1.0, 2.0)))
    analysis = finding(run_anova(records, variances: variances))
    if analysis.pairs().any(pair => pair.verdict == :different) { missed += 1 }
  }

  // Bonferroni's adjustment is a little cautious, so about 36 are expected, and not 50.
  expect 18 <= missed <= 54
}

// This asks about the harm, and knows nothing of the limit on small groups. 5% would be right, and
// README.md owns up to about 10%. The bound is three standard deviations above that.
test "alike groups of one size are seldom called different, however many and small they are" {
  (count, size) = (each(6, 10, 18, 40), each(2, 3, 4, 6, 10))
  var rng = random.new(1951), falsely_different = 0
  for _ in 0..200 {
    records = numbered(List.filled_by(count, _ => normal_values(edit rng, size, 50.0, 10.0)))
    outcome = run_anova(records).outcome
    if outcome is :tested(analysis) and analysis.verdict == :different { falsely_different += 1 }
  }

  expect falsely_different <= 32
}

// Each patient drifts at random, so close visits are more alike, and the true means are equal.
// Without the correction, about one experiment in seven would be called different.
test "in 1,000 experiments on drifting patients, mistakes are about as rare as the confidence says" {
  var rng = random.new(1959), falsely_different = 0, missed = 0
  for _ in 0..1000 {
    var groups = List<List<F64>>(), levels = normal_values(edit rng, 12, 140.0, 15.0)
    for _ in 0..10 {
      for at, step in normal_values(edit rng, 12, 0.0, 3.0) { levels[at] += step }
      groups.push(levels)
    }

    found = finding(run_repeated(numbered(groups)))
    if found.verdict == :different { falsely_different += 1 }
    if found.pairs().any(pair => pair.verdict == :different) { missed += 1 }
  }

  expect 29 <= falsely_different <= 71 and missed <= 50
}
