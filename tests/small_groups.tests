// Where Welch's analysis ends: at seven or more groups whose 1/n² add up to over one half.

import groupmeans { Variances, anova }
import random
import ./plain { Request }
import ./samples { Row, explanation, rows }

fn named_in_order(groups: [List<F64>]) -> List<Row> {
  var records = List<Row>()
  for at, values in groups { records.append(rows("g{at + 1}", values)) }
  records
}

// Group gi of size n holds i, i + 1, ..., i + n - 1.
fn ladder(sizes: [Int]) -> List<Row> {
  named_in_order(List.filled_by(sizes.size, at => List.filled_by(sizes[at], i => F64(at + 1 + i))))
}

fn from_one_population() -> List<Row> {
  named_in_order([
    [40.0, 59.0, 47.0],
    [62.0, 52.0, 42.0],
    [47.0, 33.0, 65.0],
    [43.0, 41.0, 39.0],
    [34.0, 64.0, 54.0],
    [59.0, 58.0, 58.0],
    [62.0, 42.0, 71.0],
    [52.0, 56.0, 52.0],
    [48.0, 50.0, 54.0],
    [35.0, 64.0, 47.0],
  ])
}

test "ten small groups from one population get an explanation from Welch's analysis" {
  expect "{anova(from_one_population(), row => row.value, row => row.group)}" == """
    No verdict: Welch's analysis can't be trusted on 10 groups this small, so measure more values, compare fewer groups, or assume equal variances if that's fair
      30 records used, 0 excluded
    """
}

// Sizes whose 1/n² add up to exactly one half. Each divides 60, so it adds whole 3,600ths.
fn sizes_on_the_limit(edit rng: random.Rng) -> List<Int> {
  var sizes = List<Int>(), left = 1800
  loop {
    fitting = [2, 3, 4, 5, 6, 10, 12, 15, 20, 30, 60].filter(n => 3600 / (n * n) <= left)
    size = rng.choice(fitting) else return sizes
    sizes.push(size)
    left -= 3600 / (size * size)
  }
}

test "one usable value decides at the limit, whatever the options and the order" (
  seed: u32,
  variances: Variances,
  request: Request,
) {
  var rng = random.new(seed), sizes = sizes_on_the_limit(edit rng)
  (at, change) = (rng.below(sizes.size), each(-1, 0, 1))
  sizes[at] += change

  name = "g{at + 1}"
  var records = ladder(sizes) + [Row { value: none, group: name }, Row { value: 1.0, group: none }]
  rng.shuffle(edit records)

  (margin, confidence) = (request.margin(), request.confidence())
  why = explanation(anova(records, r => r.value, r => r.group, margin, confidence, variances))
  if sizes[at] == 1 {
    expect why == :too_few_values(name, 1)
  } else if variances == :unequal and sizes.size >= 7 and change == -1 {
    expect why == :groups_too_small(sizes.size)
  } else {
    expect why is none
  }
}
