// Repeated-measures analysis of variance: an F test of groups that share their subjects, and a
// paired interval for each pair of them.

import ./analyses { extremes }
import ./comparisons { Comparison, Confidence, Criteria }
import ./conditions { Conditions }
import ./f_tests { RepeatedFTest, repeated_f_test }
import ./rounding { p_clause, rounded }
import ./summaries { Summary }
import ./verdicts { Margin, Verdict, decide, verdict_text }

// With more groups than this, only the widest gap is printed.
const max_groups_with_printed_pairs = 5

pub type RepeatedAnalysis {
  pub readonly verdict: Verdict,
  pub readonly f_test: RepeatedFTest,

  // The group with the highest mean against the one with the lowest.
  pub readonly widest: Comparison,

  // The other pairs are worked out again on request, since a few thousand groups make millions.
  tested: Conditions,
  criteria: Criteria,
}

pub fn analyze_repeated(
  take conditions: Conditions,
  confidence: Confidence,
  margin: Margin?,
) -> RepeatedAnalysis {
  count = conditions.summaries.size
  criteria = Criteria { confidence, margin, family_size: count * (count - 1) / 2 }
  is_within = are_all_equivalent(conditions, criteria)
  (highest, lowest) = extremes(conditions.summaries)
  widest = conditions.compare(highest, lowest, criteria)
  overall = repeated_f_test(conditions)
  verdict = decide(is_within, overall.p_value < 1.0 - confidence)
  RepeatedAnalysis { verdict, f_test: overall, widest, tested: conditions, criteria }
}

// This doesn't stop at the first pair that isn't, so that it fails if any pair is out of range.
fn are_all_equivalent(conditions: Conditions, criteria: Criteria) -> Bool {
  var is_within = true
  for first in 0..conditions.summaries.size {
    for second in first + 1..conditions.summaries.size {
      if conditions.compare(first, second, criteria).verdict != :equivalent { is_within = false }
    }
  }

  is_within
}

// The groups, in the order of their first records.
pub fn RepeatedAnalysis.groups(self) -> [Summary] { @tested.summaries }

// Every group against each later one, by a paired t test. The intervals and p values allow for how
// many pairs there are (Bonferroni), so the confidence is that all the intervals hold at once.
pub fn RepeatedAnalysis.pairs(self) -> List<Comparison> {
  var pairs = List<Comparison>()
  count = @tested.summaries.size
  for first in 0..count {
    for second in first + 1..count {
      pair = @tested.compare(first, second, @criteria) catch _ {
        panic("every pair was in range when the analysis was made")
      }

      pairs.push(pair)
    }
  }

  pairs
}

pub RepeatedAnalysis is Shown {
  fn text(self) -> Text {
    var lines: List<Text> = [
      "Repeated-measures analysis of variance: {verdict_text(@verdict, @widest.margin)}",
    ]
    for group in @groups() { lines.push("{group}") }

    if @groups().size <= max_groups_with_printed_pairs {
      for pair in @pairs() { lines.push("{pair.difference_text()}: {pair.verdict.name}") }
    } else {
      lines.push("widest gap: {@widest.difference_text()}")
    }

    overall = @f_test
    degrees = "{rounded(overall.numerator_degrees)}, {rounded(overall.denominator_degrees)}"
    p = p_clause(overall.p_value, 1.0 - @widest.confidence)
    correction = "Greenhouse-Geisser epsilon = {rounded(overall.epsilon)}"
    lines.push("F({degrees}) = {rounded(overall.f)}, {p}, {correction}")

    (eta, partial) = (rounded(overall.eta_squared), rounded(overall.partial_eta_squared))
    lines.push("eta² = {eta}, partial eta² = {partial}, omega² = {rounded(overall.omega_squared)}")
    lines.join("\n  ")
  }
}
