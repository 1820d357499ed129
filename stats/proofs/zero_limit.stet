// A lemma that takes the counts of the records' fates back to the caller's own values.

part of zero_limit

// The first `count` fates have the counts of the group at `position`.
pub proof fn counts_agree<G: Exact + Equal>(
  fates: [Fate],
  study: Study<G>,
  position: Int,
  count: Int,
) {
  require is_screening_of(fates, study), study.scale == :ratio
  require 0 <= position < study.compared.size, 0 <= count <= fates.size
  decreases count

  spec finite = usable_values(
    study.compared[position],
    study.groups[..count],
    study.values[..count],
    :difference,
  )

  claim dropped_from(fates[..count], position) == count_not_positive(finite)
  claim finite_in(fates[..count], position) == finite.size

  if count > 0 { counts_agree(fates, study, position, count - 1) }
}
