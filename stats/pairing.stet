// Matches the records of groups 0 and 1 by their keys.

import ./screening { Fate, Reason, count_used }

// The positions of a record in group 0 and of its partner in group 1.
pub data Pair { first: Size, second: Size }

// The pairs, and each record's fate now that those without a partner are excluded.
pub data Matching { pairs: List<Pair>, fates: List<Fate> }

// Which of a group's usable records have some key.
type Holder = only(Size) | several

fn is_in(fate: Fate, group: Size) -> Bool { fate is :used(reading) and reading.group == group }

// `keys` has each record's key. If a key is repeated within a group, all of its records are
// excluded, since choosing among them would make the result depend on their order.
pub fn match_pairs<K: Key + Owned + Copy>(fates: [Fate], keys: [K?]) -> Matching {
  require keys.size == fates.size

  firsts = holders(fates, keys, 0)
  seconds = holders(fates, keys, 1)

  // Every record starts out excluded, and only a pair brings its two back.
  var matched = List.filled_by(fates.size, at => match fates[at] {
    :excluded(reason) => Fate.excluded(reason)
    :used(_) => Fate.excluded(reason_if_unpaired(keys[at], firsts, seconds))
  })

  var pairs = List<Pair>()
  for first, maybe_key in keys {
    key = maybe_key else continue
    if firsts.get(key) == :only(first) and seconds.get(key) is some(:only(second)) {
      pairs.push(Pair { first, second })
      matched[first] = fates[first]
      matched[second] = fates[second]
    }
  }

  Matching { pairs, fates: matched }
}

fn holders<K: Key + Owned + Copy>(fates: [Fate], keys: [K?], group: Size) -> Map<K, Holder> {
  require keys.size == fates.size

  var found = Map<K, Holder>()
  for at, fate in fates {
    if is_in(fate, group) and keys[at] is some(key) {
      found.put(key, if found.has(key) { :several } else { :only(at) })
    }
  }

  found
}

fn reason_if_unpaired<K: Key + Owned>(
  maybe_key: K?,
  firsts: Map<K, Holder>,
  seconds: Map<K, Holder>,
) -> Reason {
  key = maybe_key else return :no_key
  if firsts.get(key) == :several or seconds.get(key) == :several {
    :ambiguous_key
  } else {
    :no_partner
  }
}
