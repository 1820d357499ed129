// Lemmas about which records the subjects use.

part of subjects

// The keys of the records that are used in `group`.
spec fn keys_in<K: Key + Copy>(fates: [Fate], keys: [K?], group: Int, count: Int) -> [K] {
  require 0 <= count <= fates.size == keys.size
  require every at, fate in fates { fate is not :used(_) or keys[at] is not none }
  decreases count

  claim result.size
    == fates[..count].count(fate => fate is :used(reading) and reading.group == group)
  claim every key: K {
    result.has(key) == any at in 0..count { holds(fates, keys, at, group, key) }
  }

  claim result.all_distinct(key => key) or any key: K { is_held_twice(fates, keys, group, key) }

  if count == 0 { return [] }
  earlier = keys_in(fates, keys, group, count - 1)
  if keys[count - 1] is some(key) and holds(fates, keys, count - 1, group, key) {
    earlier + [key]
  } else {
    earlier
  }
}

// If each of the first groups uses one record of every subject and no others, they use a full
// table.
proof fn table_is_full<K: Key + Copy>(fates: [Fate], keys: [K?], subjects: [K], count: Int) {
  require fates.size == keys.size, count >= 0, subjects.all_distinct(key => key)
  require every at, fate in fates { fate is not :used(_) or keys[at] is not none }
  require every group in 0..count {
    every key: K {
      is_held(fates, keys, group, key) == subjects.has(key)
        and not is_held_twice(fates, keys, group, key)
    }
  }

  decreases count

  claim fates.count(fate => fate is :used(reading) and reading.group < count)
    == count * subjects.size

  if count > 0 {
    table_is_full(fates, keys, subjects, count - 1)
    used = keys_in(fates, keys, count - 1, fates.size)
    pigeonhole(used, key => key, subjects)
    pigeonhole(subjects, key => key, used)
  }
}

// The matcher's terms, which are about fates, mean what the rules' do of the records.
pub proof fn subjects_agree<G: Exact + Equal, K: Key + Copy>(
  fates: [Fate],
  study: Study<G>,
  keys: [K?],
) {
  require is_screening_of(fates, study), study.scale == :difference, keys.size == fates.size

  spec count = study.compared().size

  claim every key: K {
    is_ambiguous(fates, keys, count, key) == study.is_ambiguous(keys, key)
  }

  claim every key: K {
    is_complete(fates, keys, count, key) == (count > 0 and study.is_complete(keys, key))
  }
}

// The subjects that were found are the complete ones by the rules too, with the same values.
pub proof fn table_agrees<G: Exact + Equal, K: Key + Copy>(
  fates: [Fate],
  study: Study<G>,
  keys: [K?],
  found: Subjects<K>,
) {
  require is_screening_of(fates, study), study.scale == :difference, keys.size == fates.size
  require study.compared().size > 0, found.are_from(fates, keys, study.compared().size)

  claim study.has_subjects(keys, found.keys)
  claim every at, group in study.compared() {
    study.has_values(keys, group, found.keys, found.values[at])
  }

  subjects_agree(fates, study, keys)
}
