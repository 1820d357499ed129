// The digits that a comparison by ratio prints.

import ./samples { by_ratio, finding, rows }

test "a ratio near 1 is printed inside its interval" {
  records =
    rows("a", [1.0003, 2.0005, 3.0008, 4.0011, 5.0013]) + rows("b", [1.0, 2.0, 3.0, 4.0, 5.0])
  found = finding(by_ratio(:paired, records))
  expect found.verdict == :different
  expect found.difference_text() == "a / b = 1.0003, 95% CI [1.0002, 1.0003]"
}

test "a ratio near the margin is printed inside its interval" {
  records = rows("a", [12.4981, 24.9963, 37.4942, 49.9925]) + rows("b", [10.0, 20.0, 30.0, 40.0])
  found = finding(by_ratio(:paired, records, 1.25))
  expect found.verdict == :equivalent
  expect found.difference_text() == "a / b = 1.2498, 95% CI [1.2498, 1.2498]"
}

test "groups that barely vary aren't printed as constant and alike" {
  records =
    rows("a", [100.01, 100.02, 100.015, 100.012]) + rows("b", [100.03, 100.035, 100.028, 100.04])
  expect "{by_ratio(:welch, records)}".starts_with("""
    Welch's t test: different
      a: n = 4, geometric mean 100.014, geometric SD 1.00004
      b: n = 4, geometric mean 100.03, geometric SD 1.0001
      a / b = 0.9998, 95% CI [0.9997, 0.9999]
    """)
}
