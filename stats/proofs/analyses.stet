// A lemma that takes an analysis's groups back to the caller's records.

part of analyses

// `enrolled` is the analysis's groups in order, and `named` has them in any order, with repeats.
pub proof fn includes_every_group<G: Exact + Equal>(
  analysis: Analysis,
  enrolled: [G],
  named: [G],
  groups: [G?],
  values: [F64?],
) {
  require enrolled.size == analysis.groups().size
  require every group in named { enrolled.has(group) }
  require every at, group in enrolled {
    analysis.groups()[at].describes(usable_values(group, groups, values, :difference))
  }

  claim every group in named {
    analysis.includes(usable_values(group, groups, values, :difference))
  }
}
