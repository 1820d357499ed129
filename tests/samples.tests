// Records for the tests.

import random

pub data Row { value: F64?, group: Text?, key: Int? = none }

// Each value's key is its position, from 0.
pub fn rows(group: Str, values: [F64]) -> List<Row> {
  List.filled_by(values.size, at => Row { value: values[at], group, key: at })
}

// Each group's name is its position, from "0".
pub fn numbered(groups: [List<F64>]) -> List<Row> {
  var records = List<Row>()
  for at, values in groups { records.append(rows("{at}", values)) }
  records
}

// Extra hours of sleep that ten patients got from each of two drugs (Student, 1908).
pub fn sleep() -> List<Row> {
  rows("a", [0.7, -1.6, -0.2, -1.2, -0.1, 3.4, 3.7, 0.8, 0.0, 2.0])
    + rows("b", [1.9, 0.8, 1.1, 0.1, -0.1, 4.4, 5.5, 1.6, 4.6, 3.4])
}

// Dried weights of plants under a control and two treatments (Dobson, 1983).
pub fn plants() -> List<Row> {
  rows("control", [4.17, 5.58, 5.18, 6.11, 4.50, 4.61, 5.17, 4.53, 5.33, 5.14])
    + rows("one", [4.81, 4.17, 4.41, 3.59, 5.87, 3.83, 6.03, 4.89, 4.32, 4.69])
    + rows("two", [6.31, 5.12, 5.54, 5.50, 5.37, 5.29, 4.92, 6.15, 5.80, 5.26])
}

// Six patients' blood pressure at three visits.
pub fn visits() -> List<Row> {
  rows("a", [142.0, 155.0, 128.0, 167.0, 136.0, 149.0])
    + rows("b", [139.0, 150.0, 129.0, 160.0, 135.0, 142.0])
    + rows("c", [134.0, 146.0, 123.0, 153.0, 130.0, 140.0])
}

// The same patients at three more.
pub fn later_visits() -> List<Row> {
  rows("d", [133.0, 147.0, 120.0, 150.0, 131.0, 137.0])
    + rows("e", [130.0, 141.0, 122.0, 151.0, 125.0, 138.0])
    + rows("f", [129.0, 143.0, 118.0, 146.0, 127.0, 133.0])
}

pub fn normal_values(edit rng: random.Rng, count: Int, mean: F64, deviation: F64) -> List<F64> {
  List.filled_by(count, _ => {
    radius = (-2.0 * (1.0 - rng.float()).ln()).sqrt()
    mean + deviation * radius * F64(360.0 * rng.float()).to_radians().cos()
  })
}
