// A lemma that takes an analysis's groups back to the caller's records.

part of analyses

pub proof fn includes_every_group<G: Exact + Equal>(analysis: Analysis, study: Study<G>) {
  require study.compared().size == analysis.groups().size
  require every at, group in study.compared() {
    analysis.groups()[at].describes(study.usable(group))
  }

  claim every group in study.compared() { analysis.includes(study.usable(group)) }
}
