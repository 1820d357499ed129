import ./screening { Reading }

// With so few keys, they often collide.
type Name = ann | bo
type Visit = first | second | third
data Entry { visit: Visit?, key: Name? }

// Each value is its record's position, and an entry with no visit is unusable.
fn screened(entry: Entry, at: Int) -> Fate {
  visit = entry.visit else return :excluded(:no_value)
  :used(Reading { group: Int(visit), value: F64(at) })
}

fn counts_by_visit(entries: [Entry], key: Name?) -> List<Int> {
  Visit.all.map(visit => entries.count(entry => entry == Entry { visit, key }))
}

fn expect_plain_subjects(entries: [Entry]) {
  fates = List.filled_by(entries.size, at => screened(entries[at], at))
  subjects = match_subjects(fates, entries.map(entry => entry.key), Visit.all.size)
  for at, entry in entries {
    counts = counts_by_visit(entries, entry.key)
    expected: Fate = if entry.visit is none {
      :excluded(:no_value)
    } else if entry.key is none {
      :excluded(:no_key)
    } else if counts.any(count => count > 1) {
      :excluded(:ambiguous_key)
    } else if counts.has(0) {
      :excluded(:incomplete_subject)
    } else {
      fates[at]
    }

    expect subjects.fates[at] == expected
  }

  complete = Name.all.filter(name => counts_by_visit(entries, name) == [1, 1, 1])
  expect subjects.keys.sorted_by(name => Int(name)) == complete
  for visit in Visit.all {
    sources = subjects.keys.filter_map(key => entries.find(Entry { visit, key }))
    expect subjects.values[Int(visit)] == sources.map(at => F64(at))
  }
}

test "the subjects agree with a plain search" (entries: List<Entry>) {
  expect_plain_subjects(entries)
}

test "the subjects agree with a plain search on every list of four records" {
  visits: List<Visit?> = [none, Visit.first, Visit.second, Visit.third]
  keys: List<Name?> = [none, Name.ann, Name.bo]
  kinds = visits.flat_map(visit => keys.map(key => Entry { visit, key }))
  for code in 0..kinds.size.pow(4) {
    expect_plain_subjects(List.filled_by(4, at => kinds[code / kinds.size.pow(at) % kinds.size]))
  }
}

test "values line up by subject, whichever comes first in each group" {
  var entries = List<Entry>()
  for visit in Visit.all {
    for key in each([Name.ann, Name.bo], [Name.bo, Name.ann]) { entries.push(Entry { visit, key }) }
  }

  expect_plain_subjects(entries)
}
