import ./helpers { is_close }

fn conditions(values: [List<F64>]) -> Conditions {
  names: List<Text> = ["a", "b", "c", "d"]
  Conditions(names[..values.size], values)
}

test "each pair has the deviation of its own differences, in either order" {
  steps = [0.0, 1.0, 3.0, 7.0]
  found = conditions(steps.map(step => [10.0 - step, 50.0, 20.0 + step]))
  (first, second) = (each(0..4), each(0..4))
  expect found.deviation(first, second) == (steps[first] - steps[second]).abs()
}

test "a pair is compared by a paired t test" {
  found = conditions([[1.0, 5.0], [9.0, 7.0], [0.0, 2.0]])
    .compare(2, 0, Criteria { confidence: 0.95, margin: none })
  expect found.method == :paired and found.first.name == "c" and found.second.name == "a"
  expect found.difference == -2.0 and is_close(found.t, -2.0) and found.degrees_of_freedom == 1.0
}

test "too few groups come before too few subjects" {
  expect conditions([]) fails :too_few_groups(0)
  expect conditions([[1.0]]) fails :too_few_groups(1)
  expect conditions([[], []]) fails :too_few_subjects(0, 2)
  expect conditions([[1.0], [2.0], [4.0]]) fails :too_few_subjects(1, 3)
}

test "of two constant pairs, the one with the earlier first group is named" {
  expect conditions([[1.0, 2.0], [0.0, 5.0], [1.0, 6.0], [3.0, 4.0]]) fails :constant_pair("a", "d")
}
