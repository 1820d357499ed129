// Lemmas about which records the matcher leaves out.

part of pairing

spec fn has_partner<K: Exact + Equal>(fates: [Fate], keys: [K?], at: Int) -> Bool {
  any other in 0..fates.size {
    are_partners(fates, keys, at, other) or are_partners(fates, keys, other, at)
  }
}

proof fn partners_have_no_reason<K: Exact + Equal>(fates: [Fate], keys: [K?], at: Int) {
  require keys.size == fates.size, 0 <= at < fates.size

  claim (matching_reason(fates, keys, at) is none) == has_partner(fates, keys, at)
}

// Whether `fates` are what screening makes of the records, with `first` as group 0.
pub spec fn is_screening_of<G: Exact + Equal, K: Exact + Equal>(
  fates: [Fate],
  columns: Columns<G, K>,
) -> Bool {
  fates.size == columns.groups.size == columns.values.size == columns.keys.size
    and every at, fate in fates {
      fate.reason() == unpaired_reason(
        columns.groups[at],
        columns.values[at],
        columns.first,
        columns.second,
        columns.scale,
      )
        and if fate is :used(reading) {
          columns.values[at] is some(value)
            and identical(reading.value, on_scale(value, columns.scale))
            and reading.group == if columns.groups[at] == columns.first { 0 } else { 1 }
        } else {
          true
        }
    }
}

// The matcher's reasons, which are about fates, are the ones that the rules give the records.
pub proof fn reasons_agree<G: Exact + Equal, K: Exact + Equal>(
  fates: [Fate],
  columns: Columns<G, K>,
  at: Int,
) {
  require is_screening_of(fates, columns), 0 <= at < fates.size

  claim matching_reason(fates, columns.keys, at)
    == columns.paired_reason(columns.groups[at], columns.values[at], columns.keys[at])
}

// The matcher's partners are a pair by the rules too, with the same values.
pub proof fn partners_agree<G: Exact + Equal, K: Exact + Equal>(
  fates: [Fate],
  columns: Columns<G, K>,
  first: Int,
  second: Int,
) {
  require is_screening_of(fates, columns), are_partners(fates, columns.keys, first, second)

  claim fates[first] is :used(a)
    and fates[second] is :used(b)
    and identical(columns.change(first, second), some(a.value - b.value))
}
