// All four tests against a slow reading of NOTES.md, on records with gaps and repeated keys.

import groupmeans { Exclusion, Explanation, Reason, Report, Scale, Summary, Variances }
import random
import /stats/distributions { f_tail }
import ./calls { explanation, finding, run_anova, run_paired, run_repeated, run_unpaired }
import ./plain {
  Request, agree, expect_plain, plain_mean, plain_paired, plain_repeated, plain_unpaired,
  plain_variance,
}
import ./samples { Row, sleep }

// From none to 30 records, which are usable often enough to reach a verdict. With so few values,
// groups are often constant too.
fn messy_records(seed: u32, scale: Scale = :difference) -> List<Row> {
  var rng = random.new(seed)
  groups: List<Text?> = ["a", "b", "a", "b", "a", "b", "c", none]
  var faults: List<F64?> = [none, F64.nan(), F64.infinity(), -F64.infinity()]
  if scale == :ratio { faults.extend([0.0, -0.0, -3.0]) }
  lowest = if scale == :ratio { 1 } else { -2 }
  (count, levels) = (rng.below(31), 1 + rng.below(6))
  List.filled_by(count, _ => Row {
    value: if rng.below(8) == 0 {
      faults[rng.below(faults.size)]
    } else {
      F64(lowest + rng.below(levels))
    },
    group: groups[rng.below(groups.size)],
    key: if rng.below(12) == 0 { none } else { rng.below(1 + count / 3) },
  })
}

fn screened(row: Row, compared: [Text], scale: Scale = :difference) -> Reason? {
  group = row.group else return :no_group
  if not compared.has(group) { return :other_group }
  value = row.value else return :no_value
  if value.is_nan() or value.abs() == F64.infinity() { return :not_finite }
  if scale == :ratio and not (value > 0.0) { :not_positive } else { none }
}

fn usable(records: [Row], group: Text, scale: Scale = :difference) -> List<Row> {
  records.filter(row => screened(row, [group], scale) is none)
}

fn values_of(records: [Row]) -> List<F64> { records.filter_map(row => row.value) }

fn on_scale(values: [F64], scale: Scale) -> List<F64> {
  values.map(value => if scale == :ratio { value.ln() } else { value })
}

fn unmatched(row: Row, records: [Row], scale: Scale) -> Reason? {
  if screened(row, ["a", "b"], scale) is some(reason) { return reason }
  if row.key is none { return :no_key }
  counts =
    ["a", "b"].map(group => usable(records, group, scale).count(other => other.key == row.key))
  if counts.any(count => count > 1) { return :ambiguous_key }
  if counts.has(0) { :no_partner } else { none }
}

fn expect_listed<Finding: Owned>(report: Report<Finding>, reasons: [Reason?]) {
  var excluded = List<Exclusion>()
  for index, maybe in reasons {
    if maybe is some(reason) { excluded.push(Exclusion { index, reason }) }
  }

  expect report.excluded == excluded and report.used == reasons.size - excluded.size
}

fn expect_summary(found: Summary, name: Str, values: [F64]) {
  expect found.name == name and found.size == values.size
  expect agree(found.mean, plain_mean(values))
  expect agree(found.standard_deviation, plain_variance(values).sqrt())
}

fn is_flat(values: [F64]) -> Bool { values.all(value => value == values[0]) }

// The first of b and a that has over a third of its finite values at zero or below, by ratio.
fn too_many_zeros(records: [Row], scale: Scale) -> Explanation? {
  if scale == :difference { return none }
  for name in ["b", "a"] {
    finite = values_of(usable(records, name))
    count = finite.count(value => value <= 0.0)
    if count > finite.size / 3 { return :too_many_not_positive(name, count, finite.size) }
  }

  none
}

fn obstacle(
  names: [Text],
  groups: [List<F64>],
  variances: Variances,
  zeros: Explanation? = none,
) -> Explanation? {
  if names.size < 2 { return :too_few_groups(names.size) }
  for at, values in groups {
    if values.size < 2 { return :too_few_values(names[at], values.size) }
  }

  if zeros is not none { return zeros }
  if groups.all(values => is_flat(values)) { return :constant_groups }
  if variances == :equal { return none }
  if groups.find_where(is_flat) is some(at) { :constant_group(names[at]) } else { none }
}

test "an unpaired test uses just the usable records" (
  seed: u32,
  variances: Variances,
  request: Request,
) {
  scale = each(Scale.all)
  records = messy_records(seed, scale)
  (margin, level) = (request.margin(scale), request.confidence())
  report = run_unpaired(records, margin, level, variances, scale, first: "b", second: "a")
  expect_listed(report, records.map(row => screened(row, ["a", "b"], scale)))

  groups = ["b", "a"].map(group => on_scale(values_of(usable(records, group, scale)), scale))
  expect explanation(report)
    == obstacle(["b", "a"], groups, variances, too_many_zeros(records, scale))

  :tested(found) = report.outcome else return
  expect_summary(found.first, "b", groups[0])
  expect_summary(found.second, "a", groups[1])
  expect_plain(found, plain_unpaired(groups, 0, 1, variances), request, scale: scale)
}

test "a paired test uses just the records with one partner" (seed: u32, request: Request) {
  scale = each(Scale.all)
  records = messy_records(seed, scale)
  (margin, level) = (request.margin(scale), request.confidence())
  report = run_paired(records, margin, level, scale, first: "b", second: "a")
  expect_listed(report, records.map(row => unmatched(row, records, scale)))

  matched =
    records.filter(row => unmatched(row, records, scale) is none).sorted_by(row => row.key else 0)
  (firsts, seconds) = (values_of(usable(matched, "b")), values_of(usable(matched, "a")))

  // Dividing first gives pairs with the same ratio exactly the same change.
  changes = List.filled_by(firsts.size, at => match scale {
    :difference => firsts[at] - seconds[at]
    :ratio => (firsts[at] / seconds[at]).ln()
  })

  if changes.size < 2 {
    expect explanation(report) == :too_few_pairs(changes.size)
  } else if too_many_zeros(records, scale) is some(why) {
    expect explanation(report) == why
  } else if is_flat(changes) {
    expected: Explanation = if scale == :ratio { :constant_ratios } else { :constant_differences }
    expect explanation(report) == expected
  } else {
    found = finding(report)
    expect_summary(found.first, "b", on_scale(firsts, scale))
    expect_summary(found.second, "a", on_scale(seconds, scale))
    expect_plain(found, plain_paired(changes), request, scale: scale)
  }
}

test "an analysis uses just the usable records, of every group" (seed: u32, variances: Variances) {
  records = messy_records(seed)
  report = run_anova(records, variances: variances)
  var names = List<Text>()
  for name in records.filter_map(row => row.group) { names.push_unique(name) }
  expect_listed(report, records.map(row => screened(row, names)))

  groups = names.map(name => values_of(usable(records, name)))
  expect explanation(report) == obstacle(names, groups, variances)

  :tested(found) = report.outcome else return
  expect found.groups().size == names.size
  for at, summary in found.groups() { expect_summary(summary, names[at], groups[at]) }
}

test "a record gets the first reason that applies, whatever mix of faults it has" {
  groups: List<Text?> = [none, "c", "a", "b"]
  values: List<F64?> = [none, F64.nan(), -F64.infinity(), -1.0, 0.0, 1.0]
  keys: List<Int?> = [none, 0, 99]
  records = sleep() + [Row { value: each(values), group: each(groups), key: each(keys) }]
  scale = each(Scale.all)
  report = run_paired(records, scale: scale)
  expect_listed(report, records.map(row => unmatched(row, records, scale)))
}

// Up to eight subjects in up to six groups, in any order, with a few records lost and a few strays.
fn messy_visits(seed: u32) -> List<Row> {
  var rng = random.new(seed), records = copy messy_records(seed).first_items(rng.below(5))
  (count, levels) = (rng.below(9), 2 + rng.below(12))
  for group in ["a", "b", "c", "d", "e", "f"][..1 + rng.below(6)] {
    shift = rng.below(4)
    for key in 0..count {
      if rng.below(20) > 0 {
        records.push(Row { value: F64(shift + rng.below(levels)), group, key })
      }
    }
  }

  rng.shuffle(edit records)
  records
}

fn incomplete(row: Row, records: [Row], names: [Text]) -> Reason? {
  if screened(row, names) is some(reason) { return reason }
  if row.key is none { return :no_key }
  counts = names.map(group => usable(records, group).count(other => other.key == row.key))
  if counts.any(count => count > 1) { return :ambiguous_key }
  if counts.has(0) { :incomplete_subject } else { none }
}

data PlainPair { first: Text, second: Text, changes: List<F64> }

fn plain_pairs(names: [Text], groups: [List<F64>]) -> List<PlainPair> {
  var pairs = List<PlainPair>()
  for i, first in names {
    for j in i + 1..names.size {
      changes = List.filled_by(groups[i].size, at => groups[i][at] - groups[j][at])
      pairs.push(PlainPair { first, second: names[j], changes })
    }
  }

  pairs
}

fn repeated_obstacle(names: [Text], groups: [List<F64>]) -> Explanation? {
  if names.size < 2 { return :too_few_groups(names.size) }
  if groups[0].size < 2 { return :too_few_subjects(groups[0].size, names.size) }
  pairs = plain_pairs(names, groups)
  flat = try pairs.first_where(pair => is_flat(pair.changes))
  :constant_pair(flat.first, flat.second)
}

fn expect_plain_f_test(found: groupmeans.RepeatedFTest, groups: [List<F64>]) {
  plain = plain_repeated(groups)
  numerator = plain.epsilon * F64(groups.size - 1)
  denominator = plain.epsilon * F64((groups.size - 1) * (groups[0].size - 1))
  expect agree(found.f, plain.f) and agree(found.epsilon, plain.epsilon)
  expect agree(found.numerator_degrees, numerator) and agree(found.denominator_degrees, denominator)
  expect agree(found.p_value, f_tail(plain.f, numerator, denominator))
  expect agree(found.eta_squared, plain.eta_squared)
  expect agree(found.partial_eta_squared, plain.partial_eta_squared)
  expect agree(found.omega_squared, plain.omega_squared)
}

test "a repeated-measures analysis uses just the complete subjects" (seed: u32, request: Request) {
  records = messy_visits(seed)
  (margin, confidence) = (request.margin(), request.confidence())
  report = run_repeated(records, margin, confidence)
  var names = List<Text>()
  for name in records.filter_map(row => row.group) { names.push_unique(name) }
  expect_listed(report, records.map(row => incomplete(row, records, names)))

  kept = records.filter(row => incomplete(row, records, names) is none)
  groups = names.map(name => values_of(usable(kept, name).sorted_by(row => row.key else 0)))
  expect explanation(report) == repeated_obstacle(names, groups)

  :tested(found) = report.outcome else return
  expect found.groups().size == names.size
  for at, summary in found.groups() { expect_summary(summary, names[at], groups[at]) }
  expect_plain_f_test(found.f_test, groups)

  (pairs, expected) = (found.pairs(), plain_pairs(names, groups))
  expect pairs.size == expected.size
  for at, pair in pairs {
    expect pair.first.name == expected[at].first and pair.second.name == expected[at].second
    expect_plain(pair, plain_paired(expected[at].changes), request, pairs.size)
  }

  ends = [found.widest.first, found.widest.second].filter_map(end => names.find(end.name))
  widest = plain_pairs(ends.map(at => names[at]), ends.map(at => groups[at]))[0]
  expect_plain(found.widest, plain_paired(widest.changes), request, pairs.size)
  expect pairs.all(pair => pair.difference.abs() <= found.widest.difference)

  if margin is some(limit) and pairs.all(p => -limit < p.interval.low and p.interval.high < limit) {
    expect found.verdict == :equivalent
  } else {
    is_significant = found.f_test.p_value < 1.0 - confidence
    expect found.verdict == if is_significant { :different } else { :inconclusive }
  }
}
