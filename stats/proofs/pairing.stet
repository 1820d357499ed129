// Lemmas about which records the matcher leaves out.

part of pairing

spec fn has_partner<K: Exact + Equal>(fates: [Fate], keys: [K?], at: Int) -> Bool {
  any other in 0..fates.size {
    are_partners(fates, keys, at, other) or are_partners(fates, keys, other, at)
  }
}

proof fn partners_have_no_reason<K: Exact + Equal>(fates: [Fate], keys: [K?], at: Int) {
  require keys.size == fates.size, 0 <= at < fates.size

  claim (matching_reason(fates, keys, at) is none) == has_partner(fates, keys, at)
}

// The matcher's terms, which are about fates, mean what the rules' do of the records.
pub proof fn pairs_agree<G: Exact + Equal, K: Exact + Equal>(
  fates: [Fate],
  study: Study<G>,
  keys: [K?],
) {
  require is_screening_of(fates, study), study.compared.size <= 2, keys.size == fates.size

  claim every at in 0..fates.size {
    matching_reason(fates, keys, at) == study.paired_reason(keys, at)
  }

  claim every first in 0..fates.size {
    every second in 0..fates.size {
      if are_partners(fates, keys, first, second) {
        fates[first] is :used(a)
          and fates[second] is :used(b)
          and identical(study.change(keys, first, second), some(a.value - b.value))
      }
    }
  }
}
