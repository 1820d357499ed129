// Where Welch's analysis ends: at seven or more groups whose 1/n² add up to over one half.

import groupmeans { Variances }
import random
import ./calls { explanation, finding, run_anova }
import ./plain { Request }
import ./samples { Row, numbered, rows }

// Each group counts up in ones. The first starts at 1, the second at 2, and so on.
fn ladder(sizes: [Int]) -> List<Row> {
  numbered(List.filled_by(sizes.size, at => List.filled_by(sizes[at], i => F64(at + 1 + i))))
}

fn from_one_population() -> List<Row> {
  numbered([
    [40.0, 59.0, 47.0],
    [62.0, 52.0, 42.0],
    [47.0, 33.0, 65.0],
    [43.0, 41.0, 39.0],
    [34.0, 64.0, 54.0],
    [59.0, 58.0, 58.0],
    [62.0, 42.0, 71.0],
    [52.0, 56.0, 52.0],
    [48.0, 50.0, 54.0],
    [35.0, 64.0, 47.0],
  ])
}

test "ten small groups from one population get an explanation from Welch's analysis" {
  expect "{run_anova(from_one_population())}" == """
    No verdict: Welch's analysis can't be trusted on 10 groups this small, so measure more values, compare fewer groups, or assume equal variances if that's fair
      30 records used, 0 excluded
    """
}

test "Fisher's analysis has no limit" {
  found = finding(run_anova(from_one_population(), variances: :equal))
  overall = found.f_test
  expect found.verdict == :inconclusive
  expect overall.numerator_degrees == 9.0 and overall.denominator_degrees == 20.0
  expect overall.f.is_near(0.6822, 5e-5) and overall.p_value.is_near(0.7163, 5e-5)
}

test "the limit starts at seven groups" {
  found = finding(run_anova(ladder([2; 6])))
  overall = found.f_test
  expect found.verdict == :inconclusive
  expect overall.numerator_degrees == 5.0 and overall.denominator_degrees.is_near(2.8, 1e-12)
  expect overall.f.is_near(7.171, 5e-4) and overall.p_value.is_near(0.07626, 5e-6)
  expect explanation(run_anova(ladder([2; 7]))) == :groups_too_small(7)
}

test "too few values and constant groups are explained before the limit" {
  expect explanation(run_anova(ladder([2; 6]) + rows("6", [7.0, 7.0]))) == :constant_group("6")
  expect explanation(run_anova(ladder([2; 6]) + rows("6", [7.0]))) == :too_few_values("6", 1)

  flat = ladder([2; 7]).map(row => Row { ..row, value: 1.0 })
  expect explanation(run_anova(flat)) == :constant_groups
}

test "eight groups of 4 are tested, unless a value is missing" {
  var records = ladder([4; 8])
  found = finding(run_anova(records))
  overall = found.f_test
  expect found.verdict == :different
  expect overall.numerator_degrees == 7.0 and overall.denominator_degrees.is_near(10.29, 5e-3)
  expect overall.f.is_near(10.368, 5e-4) and overall.p_value.is_near(0.0006173, 5e-8)

  records[0].value = none
  report = run_anova(records)
  expect explanation(report) == :groups_too_small(8) and report.used == 31
  expect report.excluded.map(item => (item.index, item.reason)) == [(0, :no_value)]
}

test "50 groups of 10 are tested, and 51 aren't" {
  found = finding(run_anova(ladder([10; 50])))
  overall = found.f_test
  expect found.verdict == :different and overall.f.is_near(192.4, 0.05)
  expect overall.numerator_degrees == 49.0 and overall.denominator_degrees.is_near(156.1, 0.05)
  expect explanation(run_anova(ladder([10; 51]))) == :groups_too_small(51)
}

test "one of seven groups may have just 2 values, but two may not" {
  found = finding(run_anova(ladder([2, 10, 10, 10, 10, 10, 10])))
  overall = found.f_test
  expect found.verdict == :different and overall.f.is_near(22.20, 5e-3)
  expect overall.numerator_degrees == 6.0 and overall.denominator_degrees.is_near(17.37, 5e-3)
  expect explanation(run_anova(ladder([2, 2, 10, 10, 10, 10, 10]))) == :groups_too_small(7)
}

// The first sum is 8e-19 over one half and the second is 1e-17 under, so 0.5 is the float nearest
// both.
test "the limit is drawn more finely than floats could" {
  over = [2, 3, 3, 7, 12, 49, 767, 773, 819, 835, 917, 917]
  under = [2, 3, 3, 7, 12, 49, 752, 761, 813, 899, 900, 914]
  expect explanation(run_anova(ladder(over))) == :groups_too_small(12)
  expect explanation(run_anova(ladder(under))) is none
}

// Sizes whose 1/n² add up to exactly one half. Each divides 60, so it adds whole 3,600ths.
fn sizes_on_the_limit(edit rng: random.Rng) -> List<Int> {
  var sizes = List<Int>(), left = 1800
  loop {
    fitting = [2, 3, 4, 5, 6, 10, 12, 15, 20, 30, 60].filter(n => 3600 / (n * n) <= left)
    size = rng.choice(fitting) else return sizes
    sizes.push(size)
    left -= 3600 / (size * size)
  }
}

test "one usable value decides at the limit, whatever the options and the order" (
  seed: u32,
  variances: Variances,
  request: Request,
) {
  var rng = random.new(seed), sizes = sizes_on_the_limit(edit rng)
  (at, change) = (rng.below(sizes.size), each(-1, 0, 1))
  sizes[at] += change

  name = "{at}"
  var records = ladder(sizes) + [Row { value: none, group: name }, Row { value: 1.0, group: none }]
  rng.shuffle(edit records)

  (margin, confidence) = (request.margin(), request.confidence())
  why = explanation(run_anova(records, margin, confidence, variances))
  if sizes[at] == 1 {
    expect why == :too_few_values(name, 1)
  } else if variances == :unequal and sizes.size >= 7 and change == -1 {
    expect why == :groups_too_small(sizes.size)
  } else {
    expect why is none
  }
}

test "the limit is explained before an overflow, unless that's of a group's own deviation" {
  vast: List<F64> = [-5e307, 5e307]
  six = List.filled(6, vast)
  expect explanation(run_anova(numbered(six))) == :out_of_range
  expect explanation(run_anova(numbered(six + [vast]))) == :groups_too_small(7)
  expect explanation(run_anova(numbered(six) + rows("6", [-1.7e308, 1.7e308]))) == :out_of_range
}
