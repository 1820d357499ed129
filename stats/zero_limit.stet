// Where comparing by ratio stops being trusted. Values of zero or less have no logarithm, and the
// rest of a group can't stand for it if many are left out.

part proofs/zero_limit

import ./explanations { Explanation }
import ./rules { count_not_positive, finite_values, unpaired_reason }
import ./scales { Scale }
import ./screening { Fate, values_in }

// How many of a group's values are finite, and how many of those are zero or negative.
pub data Tally { not_positive: Size, finite: Size }

// Counts the values of each of the two groups, or of neither by difference, which has no limit.
// `fates` have to be from before any pairing, since a value counts whatever its key.
pub fn tally_groups<Record, G: Equal>(
  records: [Record],
  fates: [Fate],
  group_of: pure fn(Record) -> G?,
  first: G,
  scale: Scale,
) -> List<Tally> {
  require records.size == fates.size

  spec groups = records.map(record => group_of(record))

  claim result.size == if scale == :ratio { 2 } else { 0 }
  claim every position, tally in result { tally.follows(fates, groups, first, position) }

  if scale == :difference { return [] }
  var tallies = List.filled(2, Tally { not_positive: 0, finite: 0 })
  for at, fate in fates {
    invariant every position, tally in tallies {
      tally.follows(fates[..at], groups[..at], first, position)
    }

    if fate is :used(reading) {
      tallies[reading.group].finite += 1
    } else if fate is :excluded(:not_positive) {
      edit tally = tallies[if group_of(records[at]) == first { 0 } else { 1 }]
      tally.not_positive += 1
      tally.finite += 1
    }
  }

  tallies
}

pub spec fn Tally.is_over(self) -> Bool { 3 * @not_positive > @finite }

// Whether these are the counts of the first tally that's over the limit.
pub spec fn is_first_over(count: Int, total: Int, tallies: [Tally]) -> Bool {
  any at in 0..tallies.size {
    tallies[at].is_over()
      and tallies[at].not_positive == count
      and tallies[at].finite == total
      and every earlier in 0..at { not tallies[earlier].is_over() }
  }
}

// Fails for the first group that has over a third of its finite values at zero or below.
pub fn check_zero_limit(names: [Text], tallies: [Tally]) {
  claim if succeeds {
    every tally in tallies { not tally.is_over() }
  }

  claim if fails Explanation(why) {
    why is :too_many_not_positive(_, count, total) and is_first_over(count, total, tallies)
  }

  for at, tally in tallies {
    if 3 * tally.not_positive > tally.finite {
      fail Explanation.too_many_not_positive(names[at], tally.not_positive, tally.finite)
    }
  }
}
