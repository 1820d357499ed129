import ./screening { Reading }

// With so few keys, they often collide.
type Name = ann | bo | cy
type Side = before | after | unusable
data Entry { side: Side, key: Name? }

fn fate_of(entry: Entry, at: Int) -> Fate {
  if entry.side == :unusable { return :excluded(:no_value) }
  :used(Reading { group: Int(entry.side), value: F64(at) })
}

fn expect_plain_matching(entries: [Entry]) {
  fates = List.filled_by(entries.size, at => fate_of(entries[at], at))
  matching = match_pairs(fates, entries.map(entry => entry.key))
  var pairs = List<Pair>()
  for at, entry in entries {
    before = Entry { side: :before, key: entry.key }
    after = Entry { side: :after, key: entry.key }
    counts = [before, after].map(wanted => entries.count(other => other == wanted))
    expected: Fate = if entry.side == :unusable {
      :excluded(:no_value)
    } else if entry.key is none {
      :excluded(:no_key)
    } else if counts.any(count => count > 1) {
      :excluded(:ambiguous_key)
    } else if counts.has(0) {
      :excluded(:no_partner)
    } else {
      fates[at]
    }

    expect matching.fates[at] == expected
    if expected is :used(_) and entry == before and entries.find(after) is some(second) {
      pairs.push(Pair { first: at, second })
    }
  }

  expect matching.pairs == pairs
}

test "matching agrees with a plain search" (entries: List<Entry>) { expect_plain_matching(entries) }

test "matching agrees with a plain search on every list of four records" {
  keys: List<Name?> = [none, Name.ann, Name.bo]
  kinds = Side.all.flat_map(side => keys.map(key => Entry { side, key }))
  for code in 0..kinds.size.pow(4) {
    expect_plain_matching(List.filled_by(4, at => kinds[code / kinds.size.pow(at) % kinds.size]))
  }
}
