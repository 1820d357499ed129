// The reference values were worked out from the textbook's formulas with mpmath.

import groupmeans { paired }
import /stats/helpers { is_close }
import ./calls { explanation, finding, run_paired }
import ./plain { Request, expect_plain, plain_paired, plain_variance }
import ./samples { Row, rows, sleep }

test "pairing finds the difference that the unpaired test misses" {
  report = run_paired(sleep())
  found = finding(report)
  expect report.used == 20 and report.excluded.is_empty()
  expect found.method == :paired and found.verdict == :different
  expect is_close(found.difference, -1.58) and is_close(found.t, -4.06212768338204)
  expect found.degrees_of_freedom == 9.0 and is_close(found.p_value, 0.00283289019738427)
  expect is_close(found.interval.low, -2.45988576327698)
  expect is_close(found.interval.high, -0.700114236723017)
  expect is_close(found.cohens_d, -1.28455756259105)
  expect is_close(found.hedges_g, -1.28455756259105 * 32.0 / 35.0)
}

test "a margin has to hold the whole interval, and not just the difference" {
  wide = finding(run_paired(sleep(), 2.5))
  expect wide.verdict == :equivalent
  expect wide.equivalence_p_value is some(p) and is_close(p, 0.0211168602465008)
  expect finding(run_paired(sleep(), 2.4)).verdict == :different
}

test "records are matched by key, and not by position" {
  expect run_paired(sleep()[10..].reversed() + copy sleep()[..10]) == run_paired(sleep())
}

test "records without exactly one partner are listed, and don't move the result" {
  strays = [
    Row { value: 1.0, group: "a", key: none },
    Row { value: 1.0, group: "a", key: 20 },
    Row { value: none, group: "b", key: 20 },
    Row { value: 1.0, group: "a", key: 21 },
    Row { value: 2.0, group: "b", key: 21 },
    Row { value: 3.0, group: "b", key: 21 },
    Row { value: none, group: "a", key: 0 },
    Row { value: 1.0, group: "c", key: 0 },
  ]

  report = run_paired(copy strays[..] + sleep())
  expect report.used == 20 and report.outcome == run_paired(sleep()).outcome
  expect report.excluded.map(item => (item.index, item.reason)) == [
    (0, :no_key),
    (1, :no_partner),
    (2, :no_value),
    (3, :ambiguous_key),
    (4, :ambiguous_key),
    (5, :ambiguous_key),
    (6, :no_value),
    (7, :other_group),
  ]
}

test "too few pairs get an explanation" {
  expect explanation(run_paired([])) == :too_few_pairs(0)
  expect explanation(run_paired(sleep()[..11])) == :too_few_pairs(1)
  expect explanation(run_paired(sleep()[..12])) is none

  itself = run_paired(sleep(), first: "a", second: "a")
  expect explanation(itself) == :too_few_groups(1)
}

test "differences that only rounding tells apart get an explanation" {
  records = rows("a", [1000.1, 2000.2, 70000.3]) + rows("b", [1000.0, 2000.1, 70000.2])
  expect explanation(run_paired(records, 1.0)) == :constant_differences
}

// Floats near 1e15 are an eighth apart, so a plain subtraction rounds these to 0, 5 and 10.
test "differences keep their spread when one group is far larger than the other" {
  found = finding(run_paired(rows("a", [1e15, 1e15, 1e15]) + rows("b", [0.06, 5.0, 9.94])))
  expect is_close(found.standard_error, 4.94 / F64(3.0).sqrt())
}

test "differences that overflow get an explanation" {
  records = rows("a", [1e308, 1.5e308]) + rows("b", [-1e308, -1.2e308])
  expect explanation(run_paired(records)) == :out_of_range
}

test "differences near both ends of floating point can still be tested" {
  a = List.filled(99, 1e308) + [-1e308]
  found = finding(run_paired(rows("a", a) + rows("b", List.filled(100, 0.0))))
  expect is_close(found.standard_error, 2e306)
}

data Line { group: Str, key: Str, value: F64 }

test "groups and keys can be text that the records borrow" {
  lines = ["a x 1", "a y 5", "b y 2", "b x 0"].map(line => {
    words = line.words().list()
    Line { group: words[0], key: words[1], value: words[2].to_float() else panic("not a number") }
  })

  found = finding(paired(lines, line => line.value, line => line.group, line => line.key, "a", "b"))
  expect found.difference == 2.0 and is_close(found.t, 2.0)
}

test "two pairs among stray records print a Hedges' g of 0, and a count for each reason" {
  records = rows("a", [1.0, 5.0]) + rows("b", [0.0, 2.0]) + [
    Row { group: none, key: 1, value: 3.0 },
    Row { group: "c", key: 1, value: 3.0 },
    Row { group: "a", key: none, value: 3.0 },
    Row { group: "a", key: 7, value: 3.0 },
    Row { group: "a", key: 7, value: 4.0 },
    Row { group: "b", key: 7, value: 1.0 },
  ]

  expect "{run_paired(records)}" == """
    Paired t test: inconclusive
      a: n = 2, mean 3, SD 2.83
      b: n = 2, mean 1, SD 1.41
      a - b = 2, 95% CI [-10.71, 14.71]
      t(1) = 2, p = 0.295
      Cohen's d = 1.41, Hedges' g = 0
      4 records used, 6 excluded
        1 because the group is missing
        1 because the group isn't being compared
        1 because the pairing key is missing
        3 because the key is on several usable records of one group
    """
}

test "the paired test agrees with the plain formula" (pairs: List<(i8, i8)>, request: Request) {
  records = rows("a", pairs.map(pair => F64(pair.0))) + rows("b", pairs.map(pair => F64(pair.1)))
  changes = pairs.map(pair => F64(pair.0) - F64(pair.1))
  outcome = run_paired(records, request.margin(), request.confidence()).outcome
  expect (outcome is :tested(_)) == (changes.size >= 2 and plain_variance(changes) > 0.0)

  :tested(found) = outcome else return
  expect_plain(found, plain_paired(changes), request)
}
