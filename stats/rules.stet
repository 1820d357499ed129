// The rules of NOTES.md in terms of the caller's own records, for the public calls' claims. None of
// this runs, and it calls none of the code that it judges.

import ./screening { Reason }

// Why a record is excluded from an analysis of variance, if it is.
pub spec fn anova_reason<G: Exact + Equal>(group: G?, value: F64?) -> Reason? {
  if group is none { return :no_group }
  number = value else return :no_value
  if number.is_finite() { none } else { :not_finite }
}

// The same for an unpaired test of `first` and `second`.
pub spec fn unpaired_reason<G: Exact + Equal>(
  group: G?,
  value: F64?,
  first: G,
  second: G,
) -> Reason? {
  if group is some(known) and known != first and known != second { return :other_group }
  anova_reason(group, value)
}
