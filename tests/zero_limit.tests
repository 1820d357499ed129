// The limit on comparing by ratio: at most a third of a group's finite values may be zero or less.

import groupmeans { paired, unpaired }
import ./samples { Row, rows }

fn beside_nine(a: [F64]) -> List<Row> {
  rows("a", a) + rows("b", [97.0, 99.0, 100.0, 101.0, 103.0, 98.0, 102.0, 100.0, 100.0])
}

fn mostly_zeros() -> List<Row> {
  beside_nine([0.0, 0.0, 0.0, 0.0, 0.0, 0.0, 98.0, 100.0, 102.0])
}

test "a group that's mostly zeros gets an explanation in place of a verdict" {
  report = unpaired(mostly_zeros(), r => r.value, r => r.group, "a", "b", 1.25, scale: :ratio)
  expect "{report}" == """
    No verdict: a has 6 of its 9 values at zero or below, and a test by ratio allows at most a third
      12 records used, 6 excluded
        6 because the value is zero or negative
    """
}

test "a paired test of it gets the same explanation, and still drops the zeros' partners" {
  report =
    paired(mostly_zeros(), r => r.value, r => r.group, r => r.key, "a", "b", 1.25, scale: :ratio)
  expect "{report}" == """
    No verdict: a has 6 of its 9 values at zero or below, and a test by ratio allows at most a third
      6 records used, 12 excluded
        6 because the value is zero or negative
        6 because no usable record in the other group has the same key
    """
}
