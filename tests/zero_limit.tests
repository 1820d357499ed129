// The limit on comparing by ratio: at most a third of a group's finite values may be zero or less.

import groupmeans { Explanation, Margin, Method }
import random
import ./calls { explanation, finding, run_paired, run_t_test, run_unpaired }
import ./plain { Request }
import ./samples { Row, rows }

fn beside_nine(a: [F64]) -> List<Row> {
  rows("a", a) + rows("b", [97.0, 99.0, 100.0, 101.0, 103.0, 98.0, 102.0, 100.0, 100.0])
}

fn mostly_zeros() -> List<Row> {
  beside_nine([0.0, 0.0, 0.0, 0.0, 0.0, 0.0, 98.0, 100.0, 102.0])
}

test "a group that's mostly zeros gets an explanation in place of a verdict" {
  report = run_unpaired(mostly_zeros(), 1.25, scale: :ratio)
  expect "{report}" == """
    No verdict: a has 6 of its 9 values at zero or below, and a test by ratio allows at most a third
      12 records used, 6 excluded
        6 because the value is zero or negative
    """
}

test "a paired test of it gets the same explanation, and still drops the zeros' partners" {
  report = run_paired(mostly_zeros(), 1.25, scale: :ratio)
  expect "{report}" == """
    No verdict: a has 6 of its 9 values at zero or below, and a test by ratio allows at most a third
      6 records used, 12 excluded
        6 because the value is zero or negative
        6 because no usable record in the other group has the same key
    """
}

test "the group is named by any test, with or without a margin, and in either place" {
  (first, second) = each(("a", "b"), ("b", "a"))
  report = run_t_test(
    each(Method.all),
    mostly_zeros(),
    each(none, Margin.of(1.25)),
    scale: :ratio,
    first: first,
    second: second,
  )
  expect explanation(report) == :too_many_not_positive("a", 6, 9)
}

test "a comparison by difference has no limit" {
  found = finding(run_unpaired(mostly_zeros()))
  expect found.verdict == :different and found.p_value.is_near(0.0039471, 5e-8)
}

test "exactly a third is tested, and only finite values count" {
  var records = beside_nine([0.0, 0.0, -1.0, 98.0, 100.0, 102.0, 99.0, 101.0, 104.0])
  found = finding(run_unpaired(records, 1.25, scale: :ratio))
  expect found.verdict == :equivalent
  expect found.difference_text() == "a / b = 1.007, 95% CI [0.9828, 1.031]"

  records[8].value = each(none, some(F64.infinity()))
  expect explanation(run_unpaired(records, 1.25, scale: :ratio))
    == :too_many_not_positive("a", 3, 8)
}

test "if both groups are over, the first is named" {
  records = rows("a", [0.0, 0.0, 1.0, 2.0]) + rows("b", [0.0, 0.0, 3.0, 5.0, -1.0])
  method = each(Method.all)
  expect explanation(run_t_test(method, records, scale: :ratio))
    == :too_many_not_positive("a", 2, 4)
  expect explanation(run_t_test(method, records, scale: :ratio, first: "b", second: "a"))
    == :too_many_not_positive("b", 3, 5)
}

test "too few groups, values or pairs are explained before the limit" {
  expect explanation(
    run_t_test(each(Method.all), mostly_zeros(), scale: :ratio, first: "a", second: "a")
  ) == :too_few_groups(1)

  lone = rows("a", [0.0, -1.0, 3.0]) + rows("b", [2.0, 4.0, 5.0])
  expect explanation(run_unpaired(lone, scale: :ratio)) == :too_few_values("a", 1)
  expect explanation(run_paired(lone, scale: :ratio)) == :too_few_pairs(1)

  beside_lone = rows("a", [0.0, 0.0, 5.0, 6.0]) + rows("b", [2.0])
  expect explanation(run_unpaired(beside_lone, scale: :ratio)) == :too_few_values("b", 1)
}

test "the limit is explained before constant values and overflow" {
  flat = rows("a", [0.0, 0.0, 5.0, 5.0])
  expected: Explanation = :too_many_not_positive("a", 2, 4)
  expect explanation(run_unpaired(flat + rows("b", [2.0, 4.0, 5.0]), scale: :ratio)) == expected

  method = each(Method.all)
  expect explanation(run_t_test(method, flat + rows("b", [2.0; 4]), scale: :ratio)) == expected
  expect explanation(run_t_test(method, flat + rows("b", [1.0, 1.0, 1e-300, 1e300]), scale: :ratio))
    == expected
}

// A group with `count` values of zero or less, twice as many positive ones and `spare` more, and a
// few that aren't finite. Only three of the positive values surely have a key of their own.
fn group_near_the_limit(edit rng: random.Rng, group: Str, count: Int, spare: Int) -> List<Row> {
  lows = [0.0, -0.0, -5e-324, -7.0]
  faults: List<F64?> = [none, F64.nan(), F64.infinity(), -F64.infinity()]
  keys: List<Int?> = [none, 3, 4, 5, 6, 7]

  var values: List<F64?> = List.filled_by(2 * count + spare, _ => some(1.0 + rng.float()))
  for _ in 0..count { values.push(lows[rng.below(lows.size)]) }
  for _ in 0..rng.below(4) { values.push(faults[rng.below(faults.size)]) }
  List.filled_by(values.size, at => Row {
    value: values[at],
    group,
    key: if at < 3 { at } else { keys[rng.below(keys.size)] },
  })
}

test "one value decides at the limit, whatever the test, the keys and the order" (
  seed: u32,
  method: Method,
  request: Request,
) {
  var rng = random.new(seed)
  (count_a, count_b) = (2 + rng.below(20), 2 + rng.below(20))
  (spare_a, spare_b) = (each(-1, 0, 1), each(-1, 0, 1))
  var records = group_near_the_limit(edit rng, "a", count_a, spare_a)
    + group_near_the_limit(edit rng, "b", count_b, spare_b)
    + rows("c", [0.0; 5])
    + [Row { value: 0.0, group: none }]
  rng.shuffle(edit records)

  why = explanation(run_t_test(method, records, request.margin(:ratio), scale: :ratio))
  if spare_a == -1 {
    expect why == :too_many_not_positive("a", count_a, 3 * count_a - 1)
  } else if spare_b == -1 {
    expect why == :too_many_not_positive("b", count_b, 3 * count_b - 1)
  } else {
    expect why is none
  }
}

test "counts over a thousand are printed with commas" {
  a = List.filled(1001, 0.0) + List.filled(1000, 1.0) + List.filled(1000, 2.0)
  expect "{run_unpaired(rows("a", a) + rows("b", [1.0, 2.0, 4.0]), scale: :ratio)}" == """
    No verdict: a has 1,001 of its 3,001 values at zero or below, and a test by ratio allows at most a third
      2,003 records used, 1,001 excluded
        1,001 because the value is zero or negative
    """
}
