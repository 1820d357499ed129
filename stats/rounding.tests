expect rounded_to_scale(1000000.34567, 0.2) == "1000000.346"
expect rounded_to_scale(-1.23456e-200, 5e-201) == "-1.235e-200"
expect rounded_to_scale(each(-1e-4, 1e-30), 1.0) == "0"
expect rounded_to_scale(1.23456, 0.0) == "1.23456"
expect rounded_to_scale(-1.2e-30, 1.0, [0.0]) == "-1e-30"
expect rounded_to_scale(0.49996, 1.0, [0.5]) == "0.49996"
expect rounded_to_scale(0.5, 1.0, [0.5]) == "0.5"
expect rounded_to_scale(1.796e308, 1e308) == "1.796e+308"
expect rounded(-0.83218) == "-0.832"
expect rounded(9.9996) == "10"
expect rounded(123456.7) == "123457"
expect written(1.25) == Written { digits: 125, places: 2 }
expect written(-12000.0) == Written { digits: -12, places: -3 }

fn rounded_alike(center: F64, judged: [F64], lines: [F64]) -> List<Text> {
  precision = shared_precision(center, judged, lines)
  var numbers: List<F64> = [center]
  numbers.extend(judged)
  numbers.map(number => "{to_significant(number, precision)}")
}

expect rounded_alike(0.951432, [1.09966, 9.9996], []) == ["0.9514", "1.1", "10"]
expect rounded_alike(123456.7, [1.23456e-200], []) == ["123500", "1.235e-200"]
expect rounded_alike(0.951432, [1.09966], [1.1]) == ["0.95143", "1.0997"]
expect rounded_alike(2.0, [1.0000123], [1.0]) == ["2", "1.00001"]
expect rounded_alike(2.0, [0.909087], [1.0 / 1.1]) == ["2", "0.90909"]
expect rounded_alike(1.0000123, [2.0], [1.0]) == ["1", "2"]
expect rounded_alike(123.456, [1.0], [1.0]) == ["123.5", "1"]
expect rounded_alike(0.1, [F64(1.0).nextafter(2.0)], [1.0]) == ["0.1", "1.0000000000000002"]
expect rounded_alike(1.79761e308, [1.23456], []) == ["1.7976e+308", "1.2346"]

// The first end needs five digits, and those would put the second on its line.
expect rounded_alike(1.1111111, [1.00012, 1.234512], [1.0, 1.2345])
  == ["1.11111", "1.00012", "1.23451"]

test "rounding moves a number by at most half a percent of the scale" (drawn: F64, spread: F64) {
  number = each(drawn, F64.max_value(), -F64.max_value())
  scale = each(spread, number, number / 1000.0).abs()
  if not (number.is_finite() and scale.is_finite()) { return }
  written = rounded_to_scale(number, scale).to_float()
  expect written is some(value) and value.is_near(number, scale * 0.00501 + number.abs() * 1e-15)
}
