// Finds the subjects that have exactly one usable record in every group. A key stands for a
// subject.

import ./screening { Fate }

// `values[group][at]` is a value of the subject `keys[at]`. `fates` has each record's, now that all
// other subjects are excluded.
pub data Subjects<K: Key> { keys: List<K>, values: List<List<F64>>, fates: List<Fate> }

// Each group's usable values by their keys, and the keys that some group has more than once.
type Lookup<K: Key> { groups: List<Map<K, F64>>, ambiguous: Set<K> }

// `keys` has each record's key.
pub fn match_subjects<K: Key + Copy>(fates: [Fate], keys: [K?], group_count: Size) -> Subjects<K> {
  require keys.size == fates.size

  lookup = Lookup<K>.new(fates, keys, group_count)
  complete = lookup.complete_keys()
  subjects = complete.keys()
  Subjects {
    keys: subjects,
    values: lookup.groups.map(group => values_of(subjects, group)),
    fates: List.filled_by(
      fates.size,
      at => fate_of(fates[at], keys[at], lookup.ambiguous, complete),
    ),
  }
}

fn Lookup.new<K: Key + Copy>(fates: [Fate], keys: [K?], group_count: Size) -> Lookup<K> {
  require keys.size == fates.size

  var groups = List.filled(group_count, Map<K, F64>()), ambiguous = Set<K>()
  for at, fate in fates {
    if fate is :used(reading) and keys[at] is some(key) {
      if groups[reading.group].has(key) { ambiguous.add(key) }
      groups[reading.group].put(key, reading.value)
    }
  }

  Lookup { groups, ambiguous }
}

// A key's search stops at the first group that lacks it, so the work is bounded by the number of
// records, however many groups and keys they name.
fn Lookup.complete_keys<K: Key + Copy>(self) -> Set<K> {
  var complete = Set<K>()
  first = @groups.first() else return complete
  for key, _ in first {
    if not @ambiguous.has(key) and @groups.all(group => group.has(key)) { complete.add(key) }
  }

  complete
}

fn values_of<K: Key>(subjects: [K], group: Map<K, F64>) -> List<F64> {
  subjects.map(key => group.get(key) else panic("a complete subject is in every group"))
}

fn fate_of<K: Key>(screened: Fate, maybe_key: K?, ambiguous: Set<K>, complete: Set<K>) -> Fate {
  if screened is :excluded(_) { return screened }
  key = maybe_key else return :excluded(:no_key)
  if ambiguous.has(key) { return :excluded(:ambiguous_key) }
  if complete.has(key) { screened } else { :excluded(:incomplete_subject) }
}
