// Whether the two agree to eleven significant digits.
pub fn is_close(actual: F64, expected: F64) -> Bool {
  actual.is_near(expected, 1e-11 * expected.abs())
}
