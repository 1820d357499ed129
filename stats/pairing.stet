// Matches the records of groups 0 and 1 by their keys.

part proofs/pairing

import ./rules { Study }
import ./screening { Fate, Reason, count_used, is_screening_of }

// The positions of a record in group 0 and of its partner in group 1.
pub data Pair { first: Size, second: Size }

// The pairs, and each record's fate now that those without a partner are excluded.
pub data Matching { pairs: List<Pair>, fates: List<Fate> }

// The first value of a pair minus the second.
spec fn Matching.change(self, pair: Pair) -> F64 {
  if @fates.get(pair.first) is some(:used(a)) and @fates.get(pair.second) is some(:used(b)) {
    a.value - b.value
  } else {
    0.0
  }
}

// Whether the pairs don't all differ by the same amount.
pub spec fn Matching.changes_vary(self) -> Bool {
  any pair in @pairs { @change(pair) != @change(@pairs[0]) }
}

// Which of a group's usable records have some key.
type Holder = only(Size) | several

fn is_in(fate: Fate, group: Size) -> Bool { fate is :used(reading) and reading.group == group }

// Whether the record at `at` is usable, is in `group` and has `key`.
pub spec fn holds<K: Exact + Equal>(
  fates: [Fate],
  keys: [K?],
  at: Int,
  group: Int,
  key: K,
) -> Bool {
  0 <= at < fates.size
    and at < keys.size
    and keys[at] == key
    and fates[at] is :used(reading)
    and reading.group == group
}

spec fn holds_alone<K: Exact + Equal>(
  fates: [Fate],
  keys: [K?],
  at: Int,
  group: Int,
  key: K,
) -> Bool {
  holds(fates, keys, at, group, key)
    and every other in 0..fates.size { other == at or not holds(fates, keys, other, group, key) }
}

// Whether the two records have the same key, and each is the only one in its group that does.
spec fn are_partners<K: Exact + Equal>(fates: [Fate], keys: [K?], first: Int, second: Int) -> Bool {
  0 <= first < keys.size
    and keys[first] is some(key)
    and holds_alone(fates, keys, first, 0, key)
    and holds_alone(fates, keys, second, 1, key)
}

pub spec fn is_held<K: Exact + Equal>(fates: [Fate], keys: [K?], group: Int, key: K) -> Bool {
  any at in 0..fates.size { holds(fates, keys, at, group, key) }
}

pub spec fn is_held_twice<K: Exact + Equal>(fates: [Fate], keys: [K?], group: Int, key: K) -> Bool {
  any i in 0..fates.size {
    any j in 0..i {
      holds(fates, keys, i, group, key) and holds(fates, keys, j, group, key)
    }
  }
}

// Why the record at `at` is in no pair, or none if it's in one.
pub spec fn matching_reason<K: Exact + Equal>(fates: [Fate], keys: [K?], at: Int) -> Reason? {
  require 0 <= at < fates.size, at < keys.size

  :used(reading) = fates[at] else return fates[at].reason()
  key = keys[at] else return :no_key
  if is_held_twice(fates, keys, 0, key) or is_held_twice(fates, keys, 1, key) {
    return :ambiguous_key
  }

  if reading.group <= 1 and is_held(fates, keys, 1 - reading.group, key) {
    none
  } else {
    :no_partner
  }
}

// `keys` has each record's key. If a key is repeated within a group, all of its records are
// excluded, since choosing among them would make the result depend on their order.
pub fn match_pairs<K: Key + Copy>(fates: [Fate], keys: [K?]) -> Matching {
  require keys.size == fates.size

  claim every pair in result.pairs { are_partners(fates, keys, pair.first, pair.second) }
  claim every first in 0..fates.size {
    every second in 0..fates.size {
      if are_partners(fates, keys, first, second) { result.pairs.has(Pair { first, second }) }
    }
  }

  // No measurement is counted twice, and none is counted as used without being in a pair.
  claim every i in 0..result.pairs.size {
    every j in 0..i {
      result.pairs[i].first != result.pairs[j].first
        and result.pairs[i].second != result.pairs[j].second
    }
  }

  claim result.fates.size == fates.size and count_used(result.fates) == 2 * result.pairs.size
  claim every pair in result.pairs {
    result.fates[pair.first] is :used(_) and result.fates[pair.second] is :used(_)
  }

  // A record in a pair keeps its value, and any other is excluded for the right reason.
  claim every at, fate in result.fates { fate is not :used(_) or identical(fate, fates[at]) }
  claim every at, fate in result.fates { fate.reason() == matching_reason(fates, keys, at) }

  firsts = holders(fates, keys, 0)
  seconds = holders(fates, keys, 1)

  // Every record starts out excluded, and only a pair brings its two back.
  var matched = List.filled_by(fates.size, at => match fates[at] {
    :used(_) => Fate.excluded(reason_if_unpaired(keys[at], firsts, seconds))
    :not_positive(group) => Fate.not_positive(group)
    :excluded(reason) => Fate.excluded(reason)
  })

  spec unmatched = matched
  var pairs = List<Pair>()
  for first, maybe_key in keys {
    invariant matched.size == fates.size and count_used(matched) == 2 * pairs.size
    invariant every pair in pairs {
      pair.first < first and are_partners(fates, keys, pair.first, pair.second)
    }

    invariant every at in 0..fates.size {
      (matched[at] is :used(_)) == pairs.any(pair => pair.first == at or pair.second == at)
    }

    invariant every at, fate in matched {
      identical(fate, if fate is :used(_) { fates[at] } else { unmatched[at] })
    }

    invariant every at in 0..first {
      every other in 0..fates.size {
        if are_partners(fates, keys, at, other) {
          matched[at] is :used(_) and matched[other] is :used(_)
        }
      }
    }

    key = maybe_key else continue
    if firsts.get(key) == :only(first) and seconds.get(key) is some(:only(second)) {
      prove are_partners(fates, keys, first, second)
      prove matched[first] is not :used(_) and matched[second] is not :used(_)
      pairs.push(Pair { first, second })
      matched[first] = fates[first]
      prove count_used(matched) == 2 * pairs.size - 1
      matched[second] = fates[second]
    }
  }

  prove every at in 0..fates.size { matched[at].reason() == matching_reason(fates, keys, at) } by {
    partners_have_no_reason(fates, keys, at)
    prove (matched[at] is :used(_)) == has_partner(fates, keys, at)
  }

  Matching { pairs, fates: matched }
}

fn holders<K: Key + Copy>(fates: [Fate], keys: [K?], group: Size) -> Map<K, Holder> {
  require keys.size == fates.size

  claim every key: K {
    every at in 0..fates.size {
      (result.get(key) == :only(at)) == holds_alone(fates, keys, at, group, key)
    }
  }

  claim every key: K { result.has(key) == is_held(fates, keys, group, key) }
  claim every key: K {
    (result.get(key) == :several) == is_held_twice(fates, keys, group, key)
  }

  claim every _, holder in result {
    if holder is :only(at) { at < fates.size }
  }

  var found = Map<K, Holder>()
  for at, fate in fates {
    invariant every key: K {
      found.has(key) == any i in 0..at { holds(fates, keys, i, group, key) }
    }

    invariant every key: K {
      if found.get(key) is some(:only(only)) {
        only < at and every i in 0..at { holds(fates, keys, i, group, key) == (i == only) }
      }
    }

    invariant every key: K {
      every i in 0..at {
        if holds_alone(fates, keys, i, group, key) { found.get(key) == :only(i) }
      }
    }

    if is_in(fate, group) and keys[at] is some(key) {
      found.put(key, if found.has(key) { :several } else { :only(at) })
    }
  }

  found
}

fn reason_if_unpaired<K: Key>(
  maybe_key: K?,
  firsts: Map<K, Holder>,
  seconds: Map<K, Holder>,
) -> Reason {
  key = maybe_key else return :no_key
  if firsts.get(key) == :several or seconds.get(key) == :several {
    :ambiguous_key
  } else {
    :no_partner
  }
}
