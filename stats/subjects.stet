// Finds the subjects that have exactly one usable record in every group. A key stands for a
// subject.

part proofs/subjects

import ./pairing { holds, is_held, is_held_twice }
import ./rules { Study }
import ./screening { Fate, Reason, count_used, is_screening_of }

// `values[group][at]` is a value of the subject `keys[at]`. `fates` has each record's, now that all
// other subjects are excluded.
pub data Subjects<K: Key> { keys: List<K>, values: List<List<F64>>, fates: List<Fate> }

// Each group's usable values by their keys, and the keys that some group has more than once.
type Lookup<K: Key> { groups: List<Map<K, F64>>, ambiguous: Set<K> }

spec fn are_enrolled(fates: [Fate], groups: Int) -> Bool {
  every fate in fates {
    if fate is :used(reading) { reading.group < groups }
  }
}

spec fn is_ambiguous<K: Exact + Equal>(fates: [Fate], keys: [K?], groups: Int, key: K) -> Bool {
  any group in 0..groups { is_held_twice(fates, keys, group, key) }
}

spec fn is_complete<K: Exact + Equal>(fates: [Fate], keys: [K?], groups: Int, key: K) -> Bool {
  groups > 0
    and not is_ambiguous(fates, keys, groups, key)
    and every group in 0..groups { is_held(fates, keys, group, key) }
}

// Whether a usable record of `group` has `key` and `value`.
spec fn has_value<K: Exact + Equal>(
  fates: [Fate],
  keys: [K?],
  group: Int,
  key: K,
  value: F64,
) -> Bool {
  any at in 0..fates.size {
    holds(fates, keys, at, group, key)
      and fates[at] is :used(reading)
      and identical(reading.value, value)
  }
}

// Why the record at `at` belongs to no complete subject, or none if it belongs to one.
spec fn subject_reason<K: Exact + Equal>(
  fates: [Fate],
  keys: [K?],
  groups: Int,
  at: Int,
) -> Reason? {
  require 0 <= at < fates.size, at < keys.size

  if fates[at].reason() is some(reason) { return reason }
  key = keys[at] else return :no_key
  if is_ambiguous(fates, keys, groups, key) { return :ambiguous_key }
  if is_complete(fates, keys, groups, key) { none } else { :incomplete_subject }
}

// Whether the subjects are the complete ones, each once, and each has its own record's value.
spec fn Subjects.are_from<K: Key + Copy>(self, fates: [Fate], keys: [K?], groups: Int) -> Bool {
  @keys.all_distinct(key => key)
    and (every key: K { @keys.has(key) == is_complete(fates, keys, groups, key) })
    and @values.size == groups
    and every group, values in @values {
      values.size == @keys.size
        and every at, value in values { has_value(fates, keys, group, @keys[at], value) }
    }
}

// `keys` has each record's key.
pub fn match_subjects<K: Key + Copy>(fates: [Fate], keys: [K?], group_count: Size) -> Subjects<K> {
  require keys.size == fates.size
  proved require are_enrolled(fates, group_count)

  claim result.are_from(fates, keys, group_count)
  claim result.fates.size == fates.size
  claim every at, fate in result.fates {
    fate.reason() == subject_reason(fates, keys, group_count, at)
  }

  claim count_used(result.fates) == group_count * result.keys.size
  claim every values in result.values { group_count * values.size == count_used(result.fates) }

  lookup = Lookup<K>.new(fates, keys, group_count)
  complete = lookup.complete_keys()
  subjects = complete.keys()
  values = lookup.groups.map(group => values_of(subjects, group))
  matched =
    List.filled_by(fates.size, at => fate_of(fates[at], keys[at], lookup.ambiguous, complete))

  prove every at in 0..fates.size {
    every group in 0..group_count {
      every key: K {
        holds(matched, keys, at, group, key)
          == (holds(fates, keys, at, group, key) and subjects.has(key))
      }
    }
  }

  proof table_is_full(matched, keys, subjects, group_count)
  Subjects { keys: subjects, values, fates: matched }
}

fn Lookup.new<K: Key + Copy>(fates: [Fate], keys: [K?], group_count: Size) -> Lookup<K> {
  require keys.size == fates.size

  claim result.groups.size == group_count
  claim every key: K {
    result.ambiguous.has(key) == is_ambiguous(fates, keys, group_count, key)
  }

  claim every group, found in result.groups {
    every key: K {
      found.has(key) == is_held(fates, keys, group, key)
        and if found.get(key) is some(value) { has_value(fates, keys, group, key, value) }
    }
  }

  var groups = List.filled(group_count, Map<K, F64>()), ambiguous = Set<K>()
  for at, fate in fates {
    invariant groups.size == group_count
    invariant every group, found in groups {
      every key: K {
        found.has(key) == any i in 0..at { holds(fates, keys, i, group, key) }
      }
    }

    invariant every group, found in groups {
      every key: K {
        if found.get(key) is some(value) { has_value(fates, keys, group, key, value) }
      }
    }

    invariant every key: K {
      ambiguous.has(key) == any group in 0..group_count {
        any i in 0..at {
          any j in 0..i {
            holds(fates, keys, i, group, key) and holds(fates, keys, j, group, key)
          }
        }
      }
    }

    if fate is :used(reading) and keys[at] is some(key) {
      if groups[reading.group].has(key) { ambiguous.add(key) }
      groups[reading.group].put(key, reading.value)
    }
  }

  Lookup { groups, ambiguous }
}

// A key's search stops at the first group that lacks it, so the work is bounded by the number of
// records, however many groups and keys they name.
fn Lookup.complete_keys<K: Key + Copy>(self) -> Set<K> {
  claim every key: K {
    result.has(key)
      == (@groups.size > 0
        and not @ambiguous.has(key)
        and every group in @groups { group.has(key) })
  }

  var complete = Set<K>()
  first = @groups.first() else return complete
  for key, _ in first {
    if not @ambiguous.has(key) and @groups.all(group => group.has(key)) { complete.add(key) }
  }

  complete
}

fn values_of<K: Key>(subjects: [K], group: Map<K, F64>) -> List<F64> {
  subjects.map(key => group.get(key) else panic("a complete subject is in every group"))
}

fn fate_of<K: Key>(screened: Fate, maybe_key: K?, ambiguous: Set<K>, complete: Set<K>) -> Fate {
  if screened is not :used(_) { return screened }
  key = maybe_key else return :excluded(:no_key)
  if ambiguous.has(key) { return :excluded(:ambiguous_key) }
  if complete.has(key) { screened } else { :excluded(:incomplete_subject) }
}
