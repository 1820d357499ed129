// One-way analysis of variance: an F test of all the groups, and an interval for each pair of them.
// Only the widest pair has to be in range.

part proofs/analyses

import ./comparisons { Comparison, Confidence }
import ./explanations { Explanation }
import ./f_tests { FTest, f_test }
import ./families { Family, are_inside, follows_f_test, share_confidence }
import ./independent { Groups, Variances }
import ./rounding { rounded }
import ./rules { Study, varies }
import ./summaries { Summary }
import ./verdicts { Margin, Verdict }

pub type Analysis {
  pub readonly verdict: Verdict,
  pub readonly f_test: FTest,

  // The group with the highest mean against the one with the lowest.
  pub readonly widest: Comparison,

  family: Family<Groups>,
}
  claim identical(@widest, @family.widest)
  claim (@verdict == :equivalent)
    == (@widest.verdict == :equivalent and @family.all_pairs_are_equivalent())
  claim follows_f_test(@verdict, @f_test.f, @f_test.p_value, @widest.confidence)

pub fn analyze(take groups: Groups, confidence: Confidence, margin: Margin?) -> Analysis {
  claim if succeeds {
    identical(result.groups(), groups.summaries)
      and result.variances() == groups.variances
      and result.widest.margin == margin
      and result.widest.confidence == confidence
  }

  claim succeeds or fails Explanation.out_of_range

  overall = f_test(groups)
  family = Family<Groups>.new(groups, confidence, margin)

  // The widest pair doesn't settle it, since a noisy group between them has wider intervals.
  is_within = family.widest.verdict == :equivalent and are_all_equivalent(family)
  verdict = family.verdict(is_within, overall.p_value)
  Analysis { verdict, f_test: overall, widest: family.widest, family }
}

// This stops at the first pair that isn't, and never fails.
fn are_all_equivalent(family: Family<Groups>) -> Bool {
  claim succeeds and result == family.all_pairs_are_equivalent()

  for first in 0..family.group_count() {
    for second in first + 1..family.group_count() {
      // An interval that overflows is wider than any margin.
      pair = family.pair(first, second) catch _ { return false }
      if pair.verdict != :equivalent { return false }
    }
  }

  true
}

// The groups, in the order of their first records.
pub fn Analysis.groups(self) -> [Summary] { @family.tested.summaries }

pub fn Analysis.variances(self) -> Variances { @family.tested.variances }

// Whether one of the groups has these values, and they're enough to test.
pub spec fn Analysis.includes(self, values: [F64]) -> Bool {
  values.size >= 2
    and (@variances() == :equal or varies(values))
    and any group in @groups() { group.describes(values) }
}

// Every group against each later one. The intervals and p values allow for how many pairs there are
// (Bonferroni), so the confidence is that all the intervals hold at once. It fails with
// `:out_of_range` if floating point can't hold one of them.
pub fn Analysis.pairs(self) -> List<Comparison> fails Explanation {
  claim if succeeds { share_confidence(result, @widest) }
  claim if succeeds and @verdict == :equivalent { are_inside(result, @widest.margin) }

  @family.pairs()
}

pub Analysis is Shown {
  fn text(self) -> Text {
    author = match @variances() {
      :unequal => "Welch"
      :equal => "Fisher"
    }

    overall = @f_test
    degrees = (overall.numerator_degrees, overall.denominator_degrees)
    findings: List<Text> = [
      @family.widest_line(),
      @family.f_line(overall.f, degrees, overall.p_value),
      "eta² = {rounded(overall.eta_squared)}, omega² = {rounded(overall.omega_squared)}",
    ]

    @family.report_text("{author}'s analysis of variance", @verdict, findings)
  }
}
