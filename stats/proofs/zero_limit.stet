// A lemma that takes the tallies from the records' fates back to the caller's own values.

part of zero_limit

// Whether `fates` are what screening by ratio makes of the records, with `first` as group 0.
spec fn is_ratio_screening<G: Exact + Equal>(
  fates: [Fate],
  groups: [G?],
  values: [F64?],
  first: G,
  second: G,
) -> Bool {
  fates.size == groups.size == values.size and every at, fate in fates {
    fate.reason() == unpaired_reason(groups[at], values[at], first, second, :ratio) and match fate {
      :used(reading) => reading.group == if groups[at] == first { 0 } else { 1 }
      :not_positive(group) => group == if groups[at] == first { 0 } else { 1 }
      :excluded(reason) => reason != :not_positive
    }
  }
}

pub proof fn counts_agree<G: Exact + Equal>(
  fates: [Fate],
  groups: [G?],
  values: [F64?],
  first: G,
  second: G,
  position: Int,
) {
  require is_ratio_screening(fates, groups, values, first, second),
    first != second,
    0 <= position <= 1
  decreases fates.size

  spec finite = finite_values(if position == 0 { first } else { second }, groups, values)

  claim dropped_from(fates, position) == count_not_positive(finite)
  claim finite_in(fates, position) == finite.size

  if fates.size > 0 {
    last = fates.size - 1
    counts_agree(fates[..last], groups[..last], values[..last], first, second, position)
  }
}
