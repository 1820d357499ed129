// Runs each test on a million records, whose true difference is known.

import groupmeans

data Reading { subject: Int, side: Int, value: F64 }

const subjects = 500_000

// Side 1 is higher by 1, and the noise takes the same values on both sides, in another order. The
// values are as large as timestamps, where a plain sum would lose the difference's last digits.
fn reading(subject: Int, side: Int) -> Reading {
  noise = (subject + side * 7) % 100
  Reading { subject, side, value: 1e12 + F64(side + noise) }
}

fn check(name: Str, is_right: Bool) {
  if not is_right { panic("a large run gave the wrong answer") }
  Console.print("{name}: ok")
}

fn main() {
  readings = List.filled_by(2 * subjects, at => reading(at / 2, at % 2))

  unpaired = groupmeans.unpaired(readings, r => r.value, r => r.side, 1, 0)
  check(
    "unpaired",
    unpaired.used == readings.size
      and unpaired.outcome is :tested(found)
      and found.difference == 1.0
      and found.verdict == :different,
  )

  paired = groupmeans.paired(readings, r => r.value, r => r.side, r => r.subject, 1, 0, margin: 1.1)
  check(
    "paired",
    paired.used == readings.size
      and paired.outcome is :tested(matched)
      and matched.difference == 1.0
      and matched.verdict == :equivalent,
  )

  // These 5,000 groups all have the same values.
  anova = groupmeans.anova(readings, r => r.value, r => r.subject / 100)
  check(
    "anova",
    anova.used == readings.size
      and anova.outcome is :tested(analysis)
      and analysis.groups().size == 5000
      and analysis.f_test.f == 0.0
      and analysis.verdict == :inconclusive,
  )

  by_subject = groupmeans.anova(readings, r => r.value, r => r.subject)
  check("anova of small groups", by_subject.outcome == :untestable(:groups_too_small(subjects)))

  // Groups of 2, 6, 10 and so on, which give the sum of 1/n² a long denominator.
  uneven = groupmeans.anova(readings, r => r.value, r => r.subject.isqrt())
  check("anova of uneven groups", uneven.outcome is :tested(all) and all.groups().size == 708)
}
