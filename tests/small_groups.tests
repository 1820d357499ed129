// Where Welch's analysis ends: at seven or more groups whose 1/n² add up to over one half.

import groupmeans { anova }
import ./samples { Row, rows }

fn named_in_order(groups: [List<F64>]) -> List<Row> {
  var records = List<Row>()
  for at, values in groups { records.append(rows("g{at + 1}", values)) }
  records
}

fn from_one_population() -> List<Row> {
  named_in_order([
    [40.0, 59.0, 47.0],
    [62.0, 52.0, 42.0],
    [47.0, 33.0, 65.0],
    [43.0, 41.0, 39.0],
    [34.0, 64.0, 54.0],
    [59.0, 58.0, 58.0],
    [62.0, 42.0, 71.0],
    [52.0, 56.0, 52.0],
    [48.0, 50.0, 54.0],
    [35.0, 64.0, 47.0],
  ])
}

test "ten small groups from one population get an explanation from Welch's analysis" {
  expect "{anova(from_one_population(), row => row.value, row => row.group)}" == """
    No verdict: Welch's analysis can't be trusted on 10 groups this small, so measure more values, compare fewer groups, or assume equal variances if that's fair
      30 records used, 0 excluded
    """
}
