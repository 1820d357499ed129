// Tells whether the means of groups of records really differ.
//
//     report = groupmeans.unpaired(plants, p => p.weight, p => p.feed, "new", "usual", margin: 0.5)
//     match report.outcome {
//       :tested(found) => Console.print("{found.verdict}: {found.difference}")
//       :untestable(why) => Console.print("{why}")
//     }

pub module

import ./stats/analyses { analyze, includes_every_group }
import ./stats/comparisons { Criteria }
import ./stats/conditions { Conditions }
import ./stats/explanations
import ./stats/f_tests
import ./stats/independent { Groups, Samples }
import ./stats/paired { check_enough_pairs, compare_pairs }
import ./stats/pairing { changes_agree, match_pairs, reasons_agree }
import ./stats/repeated_analyses { analyze_repeated }
import ./stats/reports { report }
import ./stats/rules {
  Study, exceeds_rounding, is_past_welch_limit, suits_scale, varies, varies_beyond_rounding,
}
import ./stats/scales
import ./stats/screening { screen }
import ./stats/subjects { Subjects, match_subjects, subjects_agree, table_agrees }
import ./stats/summaries
import ./stats/verdicts { is_margin_in_range }
import ./stats/zero_limit { check_zero_limit }

pub type Confidence = comparisons.Confidence
pub type Margin = verdicts.Margin
pub type Scale = scales.Scale
pub type Variances = independent.Variances

pub type Report<Finding: Owned> = reports.Report<Finding>
pub type Outcome<Finding: Owned> = reports.Outcome<Finding>
pub type Exclusion = screening.Exclusion
pub type Reason = screening.Reason
pub type Explanation = explanations.Explanation

pub type Comparison = comparisons.Comparison
pub type Analysis = analyses.Analysis
pub type FTest = f_tests.FTest
pub type RepeatedAnalysis = repeated_analyses.RepeatedAnalysis
pub type RepeatedFTest = f_tests.RepeatedFTest
pub type Method = comparisons.Method
pub type Summary = summaries.Summary
pub type Interval = verdicts.Interval
pub type Verdict = verdicts.Verdict

// Compares two groups of unrelated records by Welch's t test, or by Student's if the variances are
// `:equal`. The difference is `first`'s mean minus `second`'s. A margin adds an equivalence test.
// By `:ratio`, it compares the positive values' logarithms, and a margin is a factor over 1.
pub fn unpaired<Record, Group: Key + Copy + Shown>(
  records: [Record],
  value_of: pure fn(Record) -> F64?,
  group_of: pure fn(Record) -> Group?,
  first: Group,
  second: Group,
  margin: Margin? = none,
  confidence: Confidence = 0.95,
  variances: Variances = :unequal,
  scale: Scale = :difference,
) -> Report<Comparison> {
  require is_margin_in_range(margin, scale)

  spec study = Study {
    groups: records.map(record => group_of(record)),
    values: records.map(record => value_of(record)),
    named: [first, second],
    scale,
  }

  spec firsts = study.usable(first)
  spec seconds = study.usable(second)

  claim result.accounts_for(records.size)
  claim every at, record in records {
    result.lists(at, study.screening_reason(group_of(record), value_of(record)))
  }

  claim if result.outcome is :tested(found) {
    found.margin == margin
      and found.confidence == confidence
      and found.scale == scale
      and found.first.size + found.second.size == result.used
  }

  // Groups that are too small or too constant never get a verdict.
  claim if result.outcome is :tested(found) {
    found.first.size == firsts.size >= 2
      and found.second.size == seconds.size >= 2
      and (varies(firsts) or varies(seconds))
  }

  claim if result.outcome is :tested(found) {
    every value in firsts + seconds {
      exceeds_rounding(found.first.standard_deviation, value)
        or exceeds_rounding(found.second.standard_deviation, value)
    }
  }

  // Welch's test needs each group to vary.
  claim if result.outcome is :tested(found) and variances == :unequal {
    varies_beyond_rounding(firsts, found.first.standard_deviation)
      and varies_beyond_rounding(seconds, found.second.standard_deviation)
  }

  // There's no verdict by ratio if over a third of a group is zero or less, and that limit refuses
  // no others.
  claim if result.outcome is :tested(_) { study.is_inside_zero_limit() }
  claim if result.outcome is :untestable(:too_many_not_positive(_, count, total)) {
    study.explains_zero_limit(count, total)
  }

  claim if result.outcome is :untestable(why) { suits_scale(why, scale) }

  screening = screen(records, value_of, group_of, [first, second], scale)
  found = {
    samples = Samples(screening)
    check_zero_limit(screening)
    Groups(samples, variances).compare(0, 1, Criteria { confidence, margin })
  } catch why {
    return report(screening.fates, :untestable(why))
  }

  report(screening.fates, :tested(found))
}

// Compares two groups by a paired t test, on records that are matched by their keys. The difference
// is `first`'s mean minus `second`'s. A margin adds an equivalence test.
// By `:ratio`, it compares the positive values' logarithms, and a margin is a factor over 1.
pub fn paired<Record, Group: Key + Copy + Shown, PairKey: Key + Copy>(
  records: [Record],
  value_of: pure fn(Record) -> F64?,
  group_of: pure fn(Record) -> Group?,
  key_of: pure fn(Record) -> PairKey?,
  first: Group,
  second: Group,
  margin: Margin? = none,
  confidence: Confidence = 0.95,
  scale: Scale = :difference,
) -> Report<Comparison> {
  require is_margin_in_range(margin, scale)

  spec study = Study {
    groups: records.map(record => group_of(record)),
    values: records.map(record => value_of(record)),
    named: [first, second],
    scale,
  }

  spec record_keys = records.map(record => key_of(record))

  claim result.accounts_for(records.size)
  claim every at in 0..records.size { result.lists(at, study.paired_reason(record_keys, at)) }

  claim if result.outcome is :tested(found) {
    found.margin == margin
      and found.confidence == confidence
      and found.scale == scale
      and found.first.size == found.second.size
      and found.first.size + found.second.size == result.used
  }

  // Too few pairs, or ones that all differ by the same amount, never get a verdict.
  claim if result.outcome is :tested(_) { study.has_varying_changes(record_keys) }

  // There's no verdict by ratio if over a third of a group is zero or less, and that limit refuses
  // no others.
  claim if result.outcome is :tested(_) { study.is_inside_zero_limit() }
  claim if result.outcome is :untestable(:too_many_not_positive(_, count, total)) {
    study.explains_zero_limit(count, total)
  }

  claim if result.outcome is :untestable(why) { suits_scale(why, scale) }

  screening = screen(records, value_of, group_of, [first, second], scale)
  keys = records.map(record => key_of(record))
  matching = match_pairs(screening.fates, keys)
  proof reasons_agree(screening.fates, study, keys)
  found = {
    check_enough_pairs(screening, matching)
    check_zero_limit(screening)
    compare_pairs(screening, matching, Criteria { confidence, margin })
  } catch why {
    return report(matching.fates, :untestable(why))
  }

  proof changes_agree(screening.fates, study, keys, matching)
  report(matching.fates, :tested(found))
}

// Compares all the groups that the records name by one-way analysis of variance: Welch's, or
// Fisher's if the variances are `:equal`. A margin adds an equivalence test of every pair.
pub fn anova<Record, Group: Key + Copy + Shown>(
  records: [Record],
  value_of: pure fn(Record) -> F64?,
  group_of: pure fn(Record) -> Group?,
  margin: Margin? = none,
  confidence: Confidence = 0.95,
  variances: Variances = :unequal,
) -> Report<Analysis> {
  spec named = records.filter_map(record => group_of(record))
  spec study = Study {
    groups: records.map(record => group_of(record)),
    values: records.map(record => value_of(record)),
    named,
    scale: :difference,
  }

  spec sizes = study.sizes()

  claim result.accounts_for(records.size)
  claim every at, record in records {
    result.lists(at, study.screening_reason(group_of(record), value_of(record)))
  }

  claim if result.outcome is :tested(found) {
    found.widest.margin == margin
      and found.widest.confidence == confidence
      and found.groups().sum(group => group.size) == result.used
  }

  // No group is dropped, and there's no verdict if one is too small or all are constant.
  claim if result.outcome is :tested(found) {
    found.variances() == variances
      and (every group in named { found.includes(study.usable(group)) })
      and any group in named { varies(study.usable(group)) }
  }

  // Welch's analysis gives no verdict on groups past its limit, and the limit refuses no others.
  claim if result.outcome is :tested(_) { variances == :equal or not is_past_welch_limit(sizes) }
  claim if result.outcome is :untestable(:groups_too_small(count)) {
    variances == :unequal and is_past_welch_limit(sizes) and count == sizes.size
  }

  // A group with no usable values is compared too, or the rest could be called equivalent without
  // it.
  screening =
    screen(records, value_of, group_of, records.filter_map(record => group_of(record)), :difference)
  found = analyze(Groups(Samples(screening), variances), confidence, margin) catch why {
    return report(screening.fates, :untestable(why))
  }

  proof includes_every_group(found, study)
  report(screening.fates, :tested(found))
}

// Compares all the groups that the records name by repeated-measures analysis of variance. A key
// stands for a subject, and only those with one usable record in every group are used. A margin
// adds an equivalence test of every pair.
pub fn repeated<Record, Group: Key + Copy + Shown, Subject: Key + Copy>(
  records: [Record],
  value_of: pure fn(Record) -> F64?,
  group_of: pure fn(Record) -> Group?,
  key_of: pure fn(Record) -> Subject?,
  margin: Margin? = none,
  confidence: Confidence = 0.95,
) -> Report<RepeatedAnalysis> {
  spec named = records.filter_map(record => group_of(record))
  spec study = Study {
    groups: records.map(record => group_of(record)),
    values: records.map(record => value_of(record)),
    named,
    scale: :difference,
  }

  spec record_keys = records.map(record => key_of(record))

  claim result.accounts_for(records.size)
  claim every at in 0..records.size { result.lists(at, study.repeated_reason(record_keys, at)) }

  claim if result.outcome is :tested(found) {
    found.widest.margin == margin
      and found.widest.confidence == confidence
      and found.groups().size == study.compared().size >= 2
      and every group in found.groups() {
        group.size >= 2 and study.compared().size * group.size == result.used
      }
  }

  // A verdict rests on every complete subject's value in every group, and on no others.
  claim if result.outcome is :tested(found) {
    any used: Subjects<Subject> {
      study.has_subjects(record_keys, used.keys)
        and used.values.size == study.compared().size
        and (every at, group in study.compared() {
          study.has_values(record_keys, group, used.keys, used.values[at])
        })
        and found.rests_on(used.values)
    }
  }

  screening =
    screen(records, value_of, group_of, records.filter_map(record => group_of(record)), :difference)
  keys = records.map(record => key_of(record))
  matched = match_subjects(screening.fates, keys, screening.names.size)
  proof subjects_agree(screening.fates, study, keys)
  found = {
    conditions = Conditions(screening.names, matched.values)
    analyze_repeated(conditions, confidence, margin)
  } catch why {
    return report(matched.fates, :untestable(why))
  }

  proof table_agrees(screening.fates, study, keys, matched)
  report(matched.fates, :tested(found))
}
