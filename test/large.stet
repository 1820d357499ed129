// Runs each test on a million records, whose true difference is known.

import groupmeans

data Reading { subject: Int, side: Int, value: F64 }

const subjects = 500_000

// Side 1 is higher by 1, and the noise takes the same values on both sides, in another order. The
// values are as large as timestamps, where a plain sum would lose the difference's last digits.
fn reading(subject: Int, side: Int) -> Reading {
  noise = (subject + side * 7) % 100
  Reading { subject, side, value: 1e12 + F64(side + noise) }
}

fn visit_of(record: Reading) -> Int { record.subject % 5 * 2 + record.side }

fn check(name: Str, is_right: Bool) {
  if not is_right { panic("a large run gave the wrong answer") }
  Console.print("{name}: ok")
}

// Side 1 is higher by a factor of 1.1, with the same noise as above.
fn dose_of(record: Reading) -> F64 {
  F64(1 + (record.subject + record.side * 7) % 100) * if record.side == 1 { 1.1 } else { 1.0 }
}

fn has_dose_ratio(report: groupmeans.Report<groupmeans.Comparison>) -> Bool {
  report.used == 2 * subjects
    and report.outcome is :tested(found)
    and found.ratio is some(ratio)
    and ratio.is_near(1.1, 1e-14)
    and found.verdict == :equivalent
}

fn check_ratios(readings: [Reading]) {
  unpaired = groupmeans.unpaired(readings, r => dose_of(r), r => r.side, 1, 0, 1.25, scale: :ratio)
  check("unpaired by ratio", has_dose_ratio(unpaired))

  paired = groupmeans.paired(
    readings,
    r => dose_of(r),
    r => r.side,
    r => r.subject,
    1,
    0,
    1.25,
    scale: :ratio,
  )
  check("paired by ratio", has_dose_ratio(paired))

  // A third of side 0 would be 166,666.67 values, and this is the first whole number over that.
  zeros = groupmeans.unpaired(
    readings,
    r => if r.side == 0 and r.subject % 3 == 0 { 0.0 } else { dose_of(r) },
    r => r.side,
    1,
    0,
    scale: :ratio,
  )
  check(
    "too many zeros",
    zeros.outcome == :untestable(:too_many_not_positive("0", 166_667, subjects)),
  )
}

fn main() {
  readings = List.filled_by(2 * subjects, at => reading(at / 2, at % 2))

  unpaired = groupmeans.unpaired(readings, r => r.value, r => r.side, 1, 0)
  check(
    "unpaired",
    unpaired.used == readings.size
      and unpaired.outcome is :tested(found)
      and found.difference == 1.0
      and found.verdict == :different,
  )

  paired = groupmeans.paired(readings, r => r.value, r => r.side, r => r.subject, 1, 0, margin: 1.1)
  check(
    "paired",
    paired.used == readings.size
      and paired.outcome is :tested(matched)
      and matched.difference == 1.0
      and matched.verdict == :equivalent,
  )

  check_ratios(readings)

  // These 5,000 groups all have the same values.
  anova = groupmeans.anova(readings, r => r.value, r => r.subject / 100)
  check(
    "anova",
    anova.used == readings.size
      and anova.outcome is :tested(analysis)
      and analysis.groups().size == 5000
      and analysis.f_test.f == 0.0
      and analysis.verdict == :inconclusive,
  )

  by_subject = groupmeans.anova(readings, r => r.value, r => r.subject)
  check("anova of small groups", by_subject.outcome == :untestable(:groups_too_small(subjects)))

  // Groups of 2, 6, 10 and so on, which give the sum of 1/n² a long denominator.
  uneven = groupmeans.anova(readings, r => r.value, r => r.subject.isqrt())
  check("anova of uneven groups", uneven.outcome is :tested(all) and all.groups().size == 708)

  // Each of 100,000 subjects has ten visits, and the odd ones are higher by 1.
  visits = groupmeans.repeated(
    readings,
    r => 1e12 + F64(r.side + (r.subject / 5 + 7 * visit_of(r)) % 100),
    r => visit_of(r),
    r => r.subject / 5,
    margin: 2.0,
  )
  check(
    "repeated",
    visits.used == readings.size
      and visits.outcome is :tested(course)
      and course.pairs().size == 45
      and course.widest.difference == 1.0
      and course.verdict == :equivalent,
  )

  // A table of every group and key would have 250 billion cells.
  sparse = groupmeans.repeated(readings, r => r.value, r => r.subject, r => r.subject + r.side)
  check("repeated with no subjects", sparse.outcome == :untestable(:too_few_subjects(0, subjects)))
}
