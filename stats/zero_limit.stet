// Where comparing by ratio stops being trusted. Values of zero or less have no logarithm, and the
// rest of a group can't stand for it if many are left out.

import ./explanations { Explanation }
import ./scales { Scale }
import ./screening { Fate }

// How many of a group's values are finite, and how many of those are zero or negative.
pub data Tally { not_positive: Size, finite: Size }

// Counts the values of each of the two groups, or of neither by difference, which has no limit.
// `fates` have to be from before any pairing, since a value counts whatever its key.
pub fn tally_groups<Record, G: Equal>(
  records: [Record],
  fates: [Fate],
  group_of: pure fn(Record) -> G?,
  first: G,
  scale: Scale,
) -> List<Tally> {
  require records.size == fates.size

  if scale == :difference { return [] }
  var tallies = List.filled(2, Tally { not_positive: 0, finite: 0 })
  for at, fate in fates {
    if fate is :used(reading) {
      tallies[reading.group].finite += 1
    } else if fate is :excluded(:not_positive) {
      edit tally = tallies[if group_of(records[at]) == first { 0 } else { 1 }]
      tally.not_positive += 1
      tally.finite += 1
    }
  }

  tallies
}

// Fails for the first group that has over a third of its finite values at zero or below.
pub fn check_zero_limit(names: [Text], tallies: [Tally]) {
  for at, tally in tallies {
    if 3 * tally.not_positive > tally.finite {
      fail Explanation.too_many_not_positive(names[at], tally.not_positive, tally.finite)
    }
  }
}
