// Analysis of variance against the plain formulas, on two to eight generated groups.

import groupmeans { Variances }
import /stats/distributions { f_tail }
import ./calls { explanation, finding, run_anova }
import ./plain { Request, agree, expect_plain, plain_f_test, plain_mean, plain_unpaired }
import ./samples { numbered }

// A group's first two values differ, so that none is constant.
data Sample { start: i8, gap: u8, others: List<i8> } where others.size <= 6
data Samples { first: Sample, second: Sample, others: List<Sample> } where others.size <= 6

fn Sample.values(self) -> List<F64> {
  start = F64(@start)
  @others.map(n => F64(n)) + [start, start + 1.0 + F64(@gap)]
}

// Every size from 2 to 8 divides 840.
fn are_too_small_for_welch(groups: [List<F64>]) -> Bool {
  groups.size >= 7 and 2 * groups.sum(values => (840 / values.size).pow(2)) > 840 * 840
}

test "every number of an analysis agrees with the plain formulas" (
  samples: Samples,
  variances: Variances,
  request: Request,
) {
  var groups = (samples.others + [samples.first, samples.second]).map(sample => sample.values())
  if variances == :unequal and are_too_small_for_welch(groups) {
    refused = run_anova(numbered(groups))
    expect explanation(refused) == :groups_too_small(groups.size)

    // With each value twice, they're inside the limit, and have numbers to check.
    groups = groups.map(values => values + values)
  }

  records = numbered(groups)
  (margin, confidence) = (request.margin(), request.confidence())
  found = finding(run_anova(records, margin, confidence, variances))

  overall = found.f_test
  plain = plain_f_test(groups, variances)
  expect overall.numerator_degrees == F64(groups.size - 1)
  expect agree(overall.f, plain.f) and agree(overall.denominator_degrees, plain.denominator_degrees)
  expect agree(overall.p_value, f_tail(plain.f, F64(groups.size - 1), plain.denominator_degrees))
  expect agree(overall.eta_squared, plain.eta_squared)
  expect agree(overall.omega_squared, plain.omega_squared)

  var places = List<(Int, Int)>()
  for at in 0..groups.size {
    for later in at + 1..groups.size { places.push((at, later)) }
  }

  // The deviations are the package's own, since a plain one could round two equal ones apart.
  deviations = found.groups().map(group => group.standard_deviation)
  rank = List.filled_by(groups.size, at => (groups[at].size, -deviations[at], at))
  all = List.filled_by(groups.size, at => at)
  highest = all.sorted_by(at => (-plain_mean(groups[at]), rank[at]))[0]
  lowest = all.filter(at => at != highest).sorted_by(at => (plain_mean(groups[at]), rank[at]))[0]

  widest = found.widest
  expect widest.first.name == "{highest}" and widest.second.name == "{lowest}"
  expect_plain(widest, plain_unpaired(groups, highest, lowest, variances), request, places.size)

  pairs = found.pairs()
  expect pairs.size == places.size
  for at, pair in pairs {
    (first, second) = places[at]
    expect pair.first.name == "{first}" and pair.second.name == "{second}"
    expect_plain(pair, plain_unpaired(groups, first, second, variances), request, places.size)
  }

  expect (found.verdict == :equivalent) == pairs.all(pair => pair.verdict == :equivalent)
}
