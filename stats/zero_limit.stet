// Where comparing by ratio stops being trusted. Values of zero or less have no logarithm, and the
// rest of a group can't stand for it if many are left out.

import ./explanations { Explanation }
import ./screening { Fate, Screening, dropped_from, finite_in }

// How many of a group's values are finite, and how many of those are zero or negative.
data Tally { not_positive: Size, finite: Size }

// Fails for the first group that has over a third of its finite values at zero or below. It takes
// the fates from before any pairing, since a value counts whatever its key.
pub fn check_zero_limit(screening: Screening) {
  spec fates = screening.fates

  claim if succeeds and screening.scale == :ratio {
    every group in 0..screening.names.size { not is_over(fates, group) }
  }

  claim if fails Explanation(why) {
    screening.scale == :ratio
      and why is :too_many_not_positive(_, count, total)
      and any group in 0..screening.names.size {
        is_over(fates, group)
          and count == dropped_from(fates, group)
          and total == finite_in(fates, group)
          and every earlier in 0..group { not is_over(fates, earlier) }
      }
  }

  if screening.scale == :difference { return }
  for group, tally in tally_groups(screening.fates, screening.names.size) {
    if 3 * tally.not_positive > tally.finite {
      fail Explanation.too_many_not_positive(
        screening.names[group],
        tally.not_positive,
        tally.finite,
      )
    }
  }
}

fn tally_groups(fates: [Fate], group_count: Size) -> List<Tally> {
  claim result.size == group_count and are_tallies_of(result, fates)

  var tallies = List.filled(group_count, Tally { not_positive: 0, finite: 0 })
  for fate in fates {
    match fate {
      :used(reading) => tallies[reading.group].finite += 1
      :not_positive(group) => {
        tallies[group].not_positive += 1
        tallies[group].finite += 1
      }
      :excluded(_) => {}
    }
  }

  tallies
}

spec fn is_over(fates: [Fate], group: Int) -> Bool {
  3 * dropped_from(fates, group) > finite_in(fates, group)
}

spec fn are_tallies_of(tallies: [Tally], fates: [Fate]) -> Bool {
  every group, tally in tallies {
    tally.not_positive == dropped_from(fates, group) and tally.finite == finite_in(fates, group)
  }
}
