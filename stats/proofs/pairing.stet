// Lemmas about which records the matcher leaves out.

part of pairing

spec fn has_partner<K: Exact + Equal>(fates: [Fate], keys: [K?], at: Int) -> Bool {
  any other in 0..fates.size {
    are_partners(fates, keys, at, other) or are_partners(fates, keys, other, at)
  }
}

proof fn partners_have_no_reason<K: Exact + Equal>(fates: [Fate], keys: [K?], at: Int) {
  require keys.size == fates.size, 0 <= at < fates.size

  claim (matching_reason(fates, keys, at) is none) == has_partner(fates, keys, at)
}

// The matcher's reasons, which are about fates, are the ones that the rules give the records.
pub proof fn reasons_agree<G: Exact + Equal, K: Exact + Equal>(
  fates: [Fate],
  study: Study<G>,
  keys: [K?],
) {
  require is_screening_of(fates, study), study.compared().size <= 2, keys.size == fates.size

  claim every at in 0..fates.size {
    matching_reason(fates, keys, at) == study.paired_reason(keys, at)
  }
}

// Two of the matcher's pairs that differ by different amounts do so by the rules too.
pub proof fn changes_agree<G: Exact + Equal, K: Exact + Equal>(
  fates: [Fate],
  study: Study<G>,
  keys: [K?],
  matching: Matching,
) {
  require is_screening_of(fates, study), study.compared().size <= 2, keys.size == fates.size
  require matching.fates.size == fates.size,
    every pair in matching.pairs {
      are_partners(fates, keys, pair.first, pair.second)
        and identical(matching.fates[pair.first], fates[pair.first])
        and identical(matching.fates[pair.second], fates[pair.second])
    }

  claim if matching.changes_vary() { study.has_varying_changes(keys) }

  prove every pair in matching.pairs {
    identical(study.change(keys, pair.first, pair.second), some(matching.change(pair)))
  }
}
