// The reference values were worked out from the textbook's formulas with mpmath.

import ./helpers { is_close }
import ./independent { Samples, Variances }
import ./screening { screen }

fn tested(values: [List<F64>], variances: Variances) -> FTest {
  names = List.filled_by(values.size, at => "group {at}")
  var records = List<(Text, F64)>()
  for at, name in names { records.append(values[at].map(value => (name, value))) }
  screening = screen(records, record => record.1, record => record.0, names, :difference)
  f_test(Groups(Samples(screening), variances))
}

const uneven: List<List<F64>> = [
  [4.17, 5.58, 5.18, 6.11],
  [4.81, 4.17, 4.41, 3.59, 5.87, 3.83, 6.03, 4.89, 4.32, 4.69],
  [6.31, 5.12, 5.54, 5.50, 5.37, 5.29, 4.92],
  [1.9, 0.8, 1.1, 0.1, -0.1, 4.4, 5.5, 1.6, 4.6, 3.4],
]

test "Fisher's test matches the reference, in any units" {
  unit = each(1.0, 1e-300, 1e300)
  found = tested(uneven.map(values => values.map(x => x * unit)), :equal)
  expect found.numerator_degrees == 3.0 and found.denominator_degrees == 27.0
  expect is_close(found.f, 10.4601034280559) and is_close(found.p_value, 9.67788299931498e-5)
  expect is_close(found.eta_squared, 0.537515304927692)
  expect is_close(found.omega_squared, 0.477941427863077)
}

test "Welch's test matches the reference, in any units" {
  unit = each(1.0, 1e-300, 1e300)
  found = tested(uneven.map(values => values.map(x => x * unit)), :unequal)
  expect found.numerator_degrees == 3.0 and is_close(found.denominator_degrees, 10.8629571230367)
  expect is_close(found.f, 7.8325062440507) and is_close(found.p_value, 0.00461548359974579)
  expect is_close(found.eta_squared, 0.537515304927692)
}

test "equal means give an F of 0 and a p of 1" {
  found = tested([[1.0, 3.0], [0.0, 4.0], [1.0, 2.0, 3.0]], each(Variances.all))
  expect found.f == 0.0 and found.p_value == 1.0
  expect found.eta_squared == 0.0 and found.omega_squared < 0.0
}

test "one constant group stops Welch's test, but not Fisher's" {
  values: List<List<F64>> = [[1.0, 3.0], [2.0, 2.0], [4.0, 6.0]]
  expect tested(values, :unequal) fails :constant_group("group 1")
  expect is_close(tested(values, :equal).f, 4.5)
}

// The precise groups' squares add up to 8, the noisy one's is 0.25, and Welch's correction is
// 1.375. Measured from the noisy group's mean, the other two would round to the same number.
test "a very noisy group doesn't blur the precise ones" {
  found = tested([[-1e20, 3e20], [1.0, 3.0], [5.0, 7.0]], :unequal)
  expect is_close(found.f, 8.25 / 2.0 / 1.375)
}

test "a group whose error has lost digits to underflow stops Welch's test" {
  expect tested([[-3.0, -1.0], [0.0, 1e-320], [1.0, 3.0]], :unequal) fails :out_of_range
}

fn repeated(values: [List<F64>]) -> RepeatedFTest {
  repeated_f_test(Conditions(List.filled_by(values.size, at => "group {at}"), values))
}

const visits: List<List<F64>> = [
  [142.0, 155.0, 128.0, 167.0, 136.0, 149.0],
  [139.0, 150.0, 129.0, 160.0, 135.0, 142.0],
  [134.0, 146.0, 123.0, 153.0, 130.0, 140.0],
]

test "the repeated-measures test matches the reference, in any units" {
  unit = each(1.0, 1e-300, -1e300)
  found = repeated(visits.map(values => values.map(x => x * unit)))
  expect is_close(found.f, 27.8045325779037) and is_close(found.p_value, 0.000638889938836936)
  expect is_close(found.epsilon, 0.719509660134191)
  expect is_close(found.numerator_degrees, 1.43901932026838)
  expect is_close(found.denominator_degrees, 7.19509660134191)
  expect is_close(found.eta_squared, 0.0908880451893694)
  expect is_close(found.partial_eta_squared, 0.847582037996546)
  expect is_close(found.omega_squared, 0.0743447105412031)
}

test "moving the subjects far apart doesn't blur the noise" {
  found = repeated(visits.map(values => List.filled_by(6, at => values[at] + 1e13 * F64(at))))
  expect is_close(found.f, 27.8045325779037) and is_close(found.epsilon, 0.719509660134191)
  expect is_close(found.partial_eta_squared, 0.847582037996546)
}

test "epsilon is 1 if all pairs vary equally, and at its lowest for two subjects" {
  k = each(2..12)
  even = repeated(List.filled_by(k, group => List.filled_by(k, at => if at == group {
    0.3
  } else {
    0.0
  })))

  expect is_close(even.epsilon, 1.0) and even.epsilon <= 1.0
  expect even.f == 0.0 and even.p_value == 1.0 and even.omega_squared < 0.0

  two = repeated(List.filled_by(k, group => [0.0, F64(group * group)]))
  expect is_close(two.epsilon, 1.0 / F64(k - 1))
}
