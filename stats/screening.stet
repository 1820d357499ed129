// Decides each record's fate: which group it's used in, or why it's left out.

part proofs/screening

import ./rules { Study, count_not_positive, distinct, fits_scale, on_scale, usable_values }
import ./scales { Scale }

pub table Reason     | description: Str {
  no_group           | "the group is missing"
  other_group        | "the group isn't being compared"
  no_value           | "the value is missing"
  not_finite         | "the value is infinite or NaN"
  not_positive       | "the value is zero or negative"
  no_key             | "the pairing key is missing"
  no_partner         | "no usable record in the other group has the same key"
  ambiguous_key      | "the key is on several usable records of one group"
  incomplete_subject | "another group has no usable record with the same key"
}

// `index` is the record's position in the caller's list, from 0.
pub data Exclusion { index: Size, reason: Reason }

// `group` is a position among the groups that are compared. By ratio, `value` is the logarithm of
// the record's.
pub data Reading { group: Size, value: F64 }

pub type Fate =
  | used(Reading)
  | not_positive(Size)  // Excluded by ratio. It keeps its group, for the limit on zeros.
  | excluded(Reason)    // Excluded for any other reason.

// Why the record is excluded, if it is.
pub spec fn Fate.reason(self) -> Reason? {
  match self {
    :used(_) => none
    :not_positive(_) => Reason.not_positive
    :excluded(reason) => reason
  }
}

// A call's records after screening. Every later step takes its scale from here.
pub type Screening {
  pub readonly scale: Scale,

  // The name of each group that's being compared, in the order they were first named.
  pub readonly names: List<Text>,
  pub readonly fates: List<Fate>,
}

// How many values each group has.
pub spec fn Screening.sizes(self) -> [Int] {
  range_list(0, @names.size).map(group => values_in(@fates, group).size)
}

// `named` has the groups to compare, and may repeat them.
pub fn screen<Record, G: Key + Copy + Shown>(
  records: [Record],
  value_of: pure fn(Record) -> F64?,
  group_of: pure fn(Record) -> G?,
  named: [G],
  scale: Scale,
) -> Screening {
  spec study = Study {
    groups: records.map(record => group_of(record)),
    values: records.map(record => value_of(record)),
    named,
    scale,
  }

  claim result.scale == scale and result.names.size == study.compared().size
  claim is_screening_of(result.fates, study)

  // Each group has the values, and by ratio the counts, that the rules give it.
  claim result.sizes() == study.sizes()
  claim every at, group in study.compared() {
    identical(values_in(result.fates, at), study.usable(group))
  }

  claim if scale == :ratio {
    every at, group in study.compared() {
      dropped_from(result.fates, at) == count_not_positive(study.finite(group))
        and finite_in(result.fates, at) == study.finite(group).size
    }
  }

  roster = Roster<G>.new(named)
  fates = records.map(record => roster.fate_of(group_of(record), value_of(record), scale))

  // Each fate is right by itself, and the lemma adds them up by group.
  prove is_screening_of(fates, study)
  proof groups_agree(fates, study)
  Screening { scale, names: roster.names(), fates }
}

// The groups that are being compared, each once, in the order they were first named.
type Roster<G: Key> { positions: Map<G, Size> }
  claim every at, entry in @positions.entry_list() { entry.value == at }

spec fn Roster.groups<G: Key + Copy>(self) -> [G] { @positions.keys() }

fn Roster.new<G: Key + Copy>(groups: [G]) -> Roster<G> {
  claim result.positions.size <= groups.size
  claim identical(result.groups(), distinct(groups))
  claim every group: G { result.positions.has(group) == groups.has(group) }
  claim every group in groups { result.groups().has(group) }
  claim every group in result.groups() { groups.has(group) }
  claim if groups.size > 0 {
    every group: G { (result.positions.get(group) == 0) == (group == groups[0]) }
  }

  var positions = Map<G, Size>()
  for done, group in groups {
    invariant identical(positions.keys(), distinct(groups[..done]))

    if not positions.has(group) { positions.put(group, positions.size) }
  }

  Roster { positions }
}

fn Roster.names<G: Key + Shown + Copy>(self) -> List<Text> {
  @positions.keys().map(group => "{group}")
}

fn Roster.fate_of(self, group: G?, value: F64?, scale: Scale) -> Fate {
  claim (result is :used(_))
    == (group is some(g)
      and @positions.has(g)
      and value is some(v)
      and v.is_finite()
      and fits_scale(v, scale))
  claim if result is :used(reading) {
    value is some(v)
      and identical(reading.value, on_scale(v, scale))
      and group is some(g)
      and @positions.get(g) == reading.group
  }

  claim if result is :used(reading) {
    reading.group < @positions.size and group == @positions.entry_list()[reading.group].key
  }

  known = group else return :excluded(:no_group)
  position = @positions.get(known) else return :excluded(:other_group)
  number = value else return :excluded(:no_value)
  if not number.is_finite() { return :excluded(:not_finite) }
  if scale == :ratio and number <= 0.0 { return :not_positive(position) }
  :used(Reading { group: position, value: scale.transform(number) })
}

pub fn count_used(fates: [Fate]) -> Size { fates.count(fate => fate is :used(_)) }

pub fn exclusions(fates: [Fate]) -> List<Exclusion> {
  claim result.size + count_used(fates) == fates.size
  claim every item in result {
    item.index < fates.size and fates[item.index].reason() == item.reason
  }

  claim every at, fate in fates {
    fate is :used(_) or any item in result { item.index == at }
  }

  claim every i in 1..result.size { result[i - 1].index < result[i].index }

  var excluded = List<Exclusion>()
  for index, fate in fates {
    match fate {
      :used(_) => {}
      :not_positive(_) => excluded.push(Exclusion { index, reason: :not_positive })
      :excluded(reason) => excluded.push(Exclusion { index, reason })
    }
  }

  excluded
}

pub spec fn values_in(fates: [Fate], group: Int) -> [F64] {
  fates.filter_map(fate => if fate is :used(reading) and reading.group == group {
    reading.value
  } else {
    none
  })
}

// How many of a group's values were excluded as zero or negative.
pub spec fn dropped_from(fates: [Fate], group: Int) -> Int {
  fates.count(fate => fate is :not_positive(own) and own == group)
}

pub spec fn finite_in(fates: [Fate], group: Int) -> Int {
  dropped_from(fates, group) + values_in(fates, group).size
}

// The used values of each group, in the records' order.
pub fn values_by_group(fates: [Fate], group_count: Size) -> List<List<F64>> {
  claim result.size == group_count
  claim result.sum(values => values.size) == count_used(fates)
  claim every group, values in result { identical(values, values_in(fates, group)) }

  var groups = List.filled(group_count, List<F64>())
  for at, fate in fates {
    invariant every group, values in groups { identical(values, values_in(fates[..at], group)) }

    if fate is :used(reading) { groups[reading.group].push(reading.value) }
  }

  groups
}
