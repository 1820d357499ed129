// What screening makes of the caller's records, and lemmas that take the fates back to them.

part of screening

// Whether these are the fates of the study's records. Every lemma about the records starts here.
pub spec fn is_screening_of<G: Exact + Equal>(fates: [Fate], study: Study<G>) -> Bool {
  fates.size == study.groups.size == study.values.size
    and every at, fate in fates { is_fate_of(fate, study, study.groups[at], study.values[at]) }
}

spec fn is_fate_of<G: Exact + Equal>(fate: Fate, study: Study<G>, group: G?, value: F64?) -> Bool {
  fate.reason() == study.screening_reason(group, value) and match fate {
    :used(reading) => reading.group < study.compared().size
      and group == study.compared()[reading.group]
      and value is some(number)
      and identical(reading.value, on_scale(number, study.scale))
    :not_positive(position) =>
      position < study.compared().size and group == study.compared()[position]
    :excluded(reason) => reason != :not_positive
  }
}

// The first `count` fates have the usable values of the group at `position`.
proof fn values_agree<G: Exact + Equal>(fates: [Fate], study: Study<G>, position: Int, count: Int) {
  require is_screening_of(fates, study),
    0 <= position < study.compared().size,
    0 <= count <= fates.size
  decreases count

  claim identical(
    values_in(fates[..count], position),
    usable_values(
      study.compared()[position],
      study.groups[..count],
      study.values[..count],
      study.scale,
    ),
  )

  if count > 0 { values_agree(fates, study, position, count - 1) }
}

// The first `count` fates have the counts of the group at `position`.
proof fn counts_agree<G: Exact + Equal>(fates: [Fate], study: Study<G>, position: Int, count: Int) {
  require is_screening_of(fates, study), study.scale == :ratio
  require 0 <= position < study.compared().size, 0 <= count <= fates.size
  decreases count

  spec finite = usable_values(
    study.compared()[position],
    study.groups[..count],
    study.values[..count],
    :difference,
  )

  claim dropped_from(fates[..count], position) == count_not_positive(finite)
  claim finite_in(fates[..count], position) == finite.size

  if count > 0 { counts_agree(fates, study, position, count - 1) }
}

proof fn groups_agree<G: Exact + Equal>(fates: [Fate], study: Study<G>) {
  require is_screening_of(fates, study)

  claim every at, group in study.compared() {
    identical(values_in(fates, at), study.usable(group))
  } by {
    values_agree(fates, study, at, fates.size)
  }

  claim if study.scale == :ratio {
    every at, group in study.compared() {
      dropped_from(fates, at) == count_not_positive(study.finite(group))
        and finite_in(fates, at) == study.finite(group).size
    }
  } by {
    prove every at, group in study.compared() {
      dropped_from(fates, at) == count_not_positive(study.finite(group))
        and finite_in(fates, at) == study.finite(group).size
    } by {
      counts_agree(fates, study, at, fates.size)
    }
  }
}
