// Repeated-measures analysis of variance: an F test of groups that share their subjects, and a
// paired interval for each pair of them. It prints its pairs, so all of them have to be in range.

import ./comparisons { Comparison, Confidence }
import ./conditions { Conditions }
import ./f_tests { RepeatedFTest, repeated_f_test }
import ./families { Family, are_inside, follows_f_test, share_confidence }
import ./rounding { rounded }
import ./summaries { Summary }
import ./verdicts { Margin, Verdict }

// With more groups than this, only the widest gap is printed.
const max_groups_with_printed_pairs = 5

pub type RepeatedAnalysis {
  pub readonly verdict: Verdict,
  pub readonly f_test: RepeatedFTest,

  // The group with the highest mean against the one with the lowest.
  pub readonly widest: Comparison,

  family: Family<Conditions>,
}
  claim identical(@widest, @family.widest)
  claim (@verdict == :equivalent) == @family.all_pairs_are_equivalent()
  claim follows_f_test(@verdict, @f_test.f, @f_test.p_value, @widest.confidence)

pub fn analyze_repeated(
  take conditions: Conditions,
  confidence: Confidence,
  margin: Margin?,
) -> RepeatedAnalysis {
  claim if succeeds {
    identical(result.family.tested, conditions)
      and identical(result.groups(), conditions.summaries)
      and result.widest.margin == margin
      and result.widest.confidence == confidence
  }

  family = Family<Conditions>.new(conditions, confidence, margin)
  is_within = are_all_equivalent(family)
  overall = repeated_f_test(family.tested)
  verdict = family.verdict(is_within, overall.p_value)
  RepeatedAnalysis { verdict, f_test: overall, widest: family.widest, family }
}

// This doesn't stop at the first pair that isn't, so that it fails if any pair is out of range.
fn are_all_equivalent(family: Family<Conditions>) -> Bool {
  claim if succeeds { result == family.all_pairs_are_equivalent() }

  var is_within = true
  for first in 0..family.group_count() {
    for second in first + 1..family.group_count() {
      if family.pair(first, second).verdict != :equivalent { is_within = false }
    }
  }

  is_within
}

// The groups, in the order of their first records.
pub fn RepeatedAnalysis.groups(self) -> [Summary] { @family.tested.summaries }

// Whether these are the values that were analyzed, and they're enough to test.
pub spec fn RepeatedAnalysis.rests_on(self, values: [List<F64>]) -> Bool {
  @family.tested.describes(values)
}

// Every group against each later one, by a paired t test. The intervals and p values allow for how
// many pairs there are (Bonferroni), so the confidence is that all the intervals hold at once.
pub fn RepeatedAnalysis.pairs(self) -> List<Comparison> {
  claim share_confidence(result, @widest)
  claim if @verdict == :equivalent { are_inside(result, @widest.margin) }

  @family.pairs() catch _ { panic("every pair was in range when the analysis was made") }
}

pub RepeatedAnalysis is Shown {
  fn text(self) -> Text {
    var lines = List<Text>()
    if @groups().size <= max_groups_with_printed_pairs {
      for pair in @pairs() { lines.push("{pair.difference_text()}: {pair.verdict.name}") }
    } else {
      lines.push(@family.widest_line())
    }

    overall = @f_test
    degrees = (overall.numerator_degrees, overall.denominator_degrees)
    correction = "Greenhouse-Geisser epsilon = {rounded(overall.epsilon)}"
    lines.push("{@family.f_line(overall.f, degrees, overall.p_value)}, {correction}")

    (eta, partial) = (rounded(overall.eta_squared), rounded(overall.partial_eta_squared))
    lines.push("eta² = {eta}, partial eta² = {partial}, omega² = {rounded(overall.omega_squared)}")
    @family.report_text("Repeated-measures analysis of variance", @verdict, lines)
  }
}
