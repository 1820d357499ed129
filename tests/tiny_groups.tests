// How often Welch's tests err on a group of 2 or 3. These are the rates that README.md warns of.

import random
import ./calls { finding, run_anova, run_unpaired }
import ./samples { normal_values, numbered, rows }

const trials = 3000

// Whether a count is within three standard deviations of `percent` of the trials.
fn is_about(count: Int, percent: F64) -> Bool {
  share = percent / 100.0
  expected = share * F64(trials)
  F64(count).is_near(expected, 3.0 * (expected * (1.0 - share)).sqrt())
}

test "Welch's t test calls a tiny group different from its own population too often" {
  (size, percent) = each((2, 12.6), (3, 7.6))
  var rng = random.new(1947), mistakes = 0
  for _ in 0..trials {
    records = rows("a", normal_values(edit rng, size, 0.0, 1.0))
      + rows("b", normal_values(edit rng, 30, 0.0, 1.0))
    found = finding(run_unpaired(records))
    if found.verdict == :different { mistakes += 1 }
  }

  expect is_about(mistakes, percent)
}

test "Welch's t test calls a tiny group equivalent too often, if it differs by just the margin" {
  var rng = random.new(1947), mistakes = 0
  for _ in 0..trials {
    records = rows("a", normal_values(edit rng, 2, 2.0, 1.0))
      + rows("b", normal_values(edit rng, 30, 0.0, 1.0))
    found = finding(run_unpaired(records, margin: 2.0))
    if found.verdict == :equivalent { mistakes += 1 }
  }

  expect is_about(mistakes, 6.3)
}

test "Welch's analysis calls tiny groups different from their own population too often" {
  (large, percent) = each((30, 20.4), (100, 23.9))
  var rng = random.new(1947), mistakes = 0
  for _ in 0..trials {
    sizes = [2, 2, 2, large, large, large]
    records = numbered(sizes.map(size => normal_values(edit rng, size, 0.0, 1.0)))
    if finding(run_anova(records)).verdict == :different { mistakes += 1 }
  }

  expect is_about(mistakes, percent)
}
