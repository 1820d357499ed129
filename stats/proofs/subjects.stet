// Lemmas about which records the subjects use.

part of subjects

// The keys of the records that are used in `group`.
spec fn keys_in<K: Key + Copy>(fates: [Fate], keys: [K?], group: Int, count: Int) -> [K] {
  require 0 <= count <= fates.size == keys.size
  require every at, fate in fates { fate is not :used(_) or keys[at] is not none }
  decreases count

  claim result.size
    == fates[..count].count(fate => fate is :used(reading) and reading.group == group)
  claim every key: K {
    result.has(key) == any at in 0..count { holds(fates, keys, at, group, key) }
  }

  claim result.all_distinct(key => key) or any key: K { is_repeated(fates, keys, group, key) }

  if count == 0 { return [] }
  earlier = keys_in(fates, keys, group, count - 1)
  if keys[count - 1] is some(key) and holds(fates, keys, count - 1, group, key) {
    earlier + [key]
  } else {
    earlier
  }
}

// If each of the first groups uses one record of every subject and no others, they use a full
// table.
proof fn table_is_full<K: Key + Copy>(fates: [Fate], keys: [K?], subjects: [K], count: Int) {
  require fates.size == keys.size, count >= 0, subjects.all_distinct(key => key)
  require every at, fate in fates { fate is not :used(_) or keys[at] is not none }
  require every group in 0..count {
    every key: K {
      is_held(fates, keys, group, key) == subjects.has(key)
        and not is_repeated(fates, keys, group, key)
    }
  }

  decreases count

  claim fates.count(fate => fate is :used(reading) and reading.group < count)
    == count * subjects.size

  if count > 0 {
    table_is_full(fates, keys, subjects, count - 1)
    used = keys_in(fates, keys, count - 1, fates.size)
    pigeonhole(used, key => key, subjects)
    pigeonhole(subjects, key => key, used)
  }
}

// Whether `fates` are what screening makes of the records, with every named group `enrolled` once.
pub spec fn screens<G: Exact + Equal, K: Exact + Equal>(
  fates: [Fate],
  study: Study<G, K>,
  enrolled: [G],
) -> Bool {
  fates.size == study.groups.size == study.values.size == study.keys.size
    and enrolled.all_distinct(group => group)
    and (every group in enrolled { study.groups.has(some(group)) })
    and (every named in study.groups {
      if named is some(group) { enrolled.has(group) }
    })
    and every at, fate in fates {
      fate.reason() == anova_reason(study.groups[at], study.values[at])
        and if fate is :used(reading) {
          identical(study.values[at], some(reading.value))
            and reading.group < enrolled.size
            and study.groups[at] == enrolled[reading.group]
        }
    }
}

// The matcher's terms, which are about fates, mean what the rules' do of the records.
pub proof fn subjects_agree<G: Exact + Equal, K: Exact + Equal>(
  fates: [Fate],
  study: Study<G, K>,
  enrolled: [G],
  key: K,
) {
  require screens(fates, study, enrolled)

  claim is_ambiguous(fates, study.keys, enrolled.size, key) == study.is_ambiguous(key)
  claim is_complete(fates, study.keys, enrolled.size, key)
    == (enrolled.size > 0 and study.is_complete(key))
}
