import ./helpers { is_close }

fn of_values(values: [F64]) -> Summary { summarize("a", values, :difference) }

test "the mean and the standard deviation are right in any units" {
  unit = each(1.0, -1.0, 1e-300, 1e307)
  summary = of_values([2.0, 4.0, 4.0, 4.0, 5.0, 5.0, 7.0, 9.0].map(x => x * unit))
  expect summary.size == 8
  expect is_close(summary.mean, 5.0 * unit)
  expect is_close(summary.standard_deviation, F64(32.0 / 7.0).sqrt() * unit.abs())
}

test "values far from zero keep their spread and their difference" {
  a = of_values([0.0, 1.0, 1.0].map(x => x + 4e15))
  b = of_values([0.0, 0.0, 1.0].map(x => x + 4e15))
  expect a.mean == b.mean
  expect is_close(a.minus(b), 1.0 / 3.0)
  expect is_close(a.standard_deviation, F64(1.0 / 3.0).sqrt())
}

test "equal values have that mean and no spread" (value: F64, extra: u8) {
  if not value.is_finite() { return }
  summary = of_values(List.filled(2 + Int(extra), value))
  expect summary.mean == value and summary.standard_deviation == 0.0
}

test "rounding noise counts as constant, and a small real spread doesn't" {
  expect of_values([F64(0.3).nextafter(1.0), 0.3, 0.3]).is_constant_beside(0.3)
  expect not of_values([0.3, 0.3000000000001]).is_constant_beside(0.3)
  expect not of_values([1e-200, 2e-200]).is_constant_beside(2e-200)
}

test "what can't be summarized is explained" {
  expect of_values([]) fails :too_few_values("a", 0)
  expect of_values([1.0]) fails :too_few_values("a", 1)
  expect of_values([F64.max_value(), -F64.max_value()]) fails :out_of_range
  expect of_values([1.0, F64.infinity()]) fails :out_of_range
}

fn of_logarithms(values: [F64]) -> Summary { summarize("a", values.map(x => x.ln()), :ratio) }

expect "{of_logarithms([10.0, 100.0, 1000.0])}" == "a: n = 3, geometric mean 100, geometric SD 10"

test "rounding noise counts as constant even where the logarithms are near zero" {
  noisy = of_logarithms([F64(1.0).nextafter(2.0), 1.0, 1.0])
  expect noisy.standard_deviation > 0.0 and noisy.is_constant_beside(noisy.magnitude)

  varying = of_logarithms([1.0, 1.0000000000001])
  expect not varying.is_constant_beside(varying.magnitude)
}
