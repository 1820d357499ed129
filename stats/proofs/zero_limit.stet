// A lemma that takes the tallies from the records' fates back to the caller's own values.

part of zero_limit

// How many records of the group at `position` were excluded as zero or negative.
spec fn dropped_from<G: Exact + Equal>(
  fates: [Fate],
  groups: [G?],
  first: G,
  position: Int,
) -> Int {
  if fates.size == 0 or fates.size != groups.size { return 0 }
  last = fates.size - 1
  earlier = dropped_from(fates[..last], groups[..last], first, position)
  if fates[last] is :excluded(:not_positive) and (groups[last] == first) == (position == 0) {
    earlier + 1
  } else {
    earlier
  }
}

// Whether this is the tally of the group at `position`, where `first` is at 0.
pub spec fn Tally.follows<G: Exact + Equal>(
  self,
  fates: [Fate],
  groups: [G?],
  first: G,
  position: Int,
) -> Bool {
  @not_positive == dropped_from(fates, groups, first, position)
    and @finite == @not_positive + values_in(fates, position).size
}

// Whether `fates` are what screening by ratio makes of the records, with `first` as group 0.
spec fn is_ratio_screening<G: Exact + Equal>(
  fates: [Fate],
  groups: [G?],
  values: [F64?],
  first: G,
  second: G,
) -> Bool {
  fates.size == groups.size == values.size and every at, fate in fates {
    fate.reason() == unpaired_reason(groups[at], values[at], first, second, :ratio)
      and if fate is :used(reading) {
        reading.group == if groups[at] == first { 0 } else { 1 }
      } else {
        true
      }
  }
}

proof fn counts_agree<G: Exact + Equal>(
  fates: [Fate],
  groups: [G?],
  values: [F64?],
  first: G,
  second: G,
  position: Int,
) {
  require is_ratio_screening(fates, groups, values, first, second),
    first != second,
    0 <= position <= 1
  decreases fates.size

  spec finite = finite_values(if position == 0 { first } else { second }, groups, values)

  claim dropped_from(fates, groups, first, position) == count_not_positive(finite)
  claim finite.size == count_not_positive(finite) + values_in(fates, position).size

  if fates.size > 0 {
    last = fates.size - 1
    counts_agree(fates[..last], groups[..last], values[..last], first, second, position)
  }
}

// Whether these are the tallies of two groups with these finite values.
pub spec fn are_tallies_of(tallies: [Tally], firsts: [F64], seconds: [F64], scale: Scale) -> Bool {
  if scale == :difference { return tallies.size == 0 }
  tallies.size == 2
    and tallies[0].not_positive == count_not_positive(firsts)
    and tallies[0].finite == firsts.size
    and tallies[1].not_positive == count_not_positive(seconds)
    and tallies[1].finite == seconds.size
}

pub proof fn tallies_agree<G: Exact + Equal>(
  tallies: [Tally],
  fates: [Fate],
  groups: [G?],
  values: [F64?],
  first: G,
  second: G,
) {
  require is_ratio_screening(fates, groups, values, first, second), first != second
  require tallies.size == 2
  require tallies[0].follows(fates, groups, first, 0), tallies[1].follows(fates, groups, first, 1)

  claim are_tallies_of(
    tallies,
    finite_values(first, groups, values),
    finite_values(second, groups, values),
    :ratio,
  )

  counts_agree(fates, groups, values, first, second, 0)
  counts_agree(fates, groups, values, first, second, 1)
}
