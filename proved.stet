// This file is only here for the proofs, and the package's users can't import it.
//
// A generic call's claims are proved for the records and closures that this package gives it. Every
// field of these records can be anything, or missing, so they stand for whatever a caller's
// functions return.

import ./groupmeans {
  Analysis, Comparison, Confidence, Margin, RepeatedAnalysis, Report, Scale, Variances,
}

pub data Record { value: F64?, group: Text?, key: Int? }

pub fn any_unpaired(
  records: [Record],
  first: Text,
  second: Text,
  margin: Margin?,
  confidence: Confidence,
  variances: Variances,
  scale: Scale,
) -> Report<Comparison> {
  groupmeans.unpaired(
    records,
    r => r.value,
    r => r.group,
    first,
    second,
    margin,
    confidence,
    variances,
    scale,
  )
}

pub fn any_paired(
  records: [Record],
  first: Text,
  second: Text,
  margin: Margin?,
  confidence: Confidence,
  scale: Scale,
) -> Report<Comparison> {
  groupmeans.paired(
    records,
    r => r.value,
    r => r.group,
    r => r.key,
    first,
    second,
    margin,
    confidence,
    scale,
  )
}

pub fn any_anova(
  records: [Record],
  margin: Margin?,
  confidence: Confidence,
  variances: Variances,
) -> Report<Analysis> {
  groupmeans.anova(records, r => r.value, r => r.group, margin, confidence, variances)
}

pub fn any_repeated(
  records: [Record],
  margin: Margin?,
  confidence: Confidence,
) -> Report<RepeatedAnalysis> {
  groupmeans.repeated(records, r => r.value, r => r.group, r => r.key, margin, confidence)
}
