// Repeated-measures analysis of variance: an F test of groups that share their subjects, and a
// paired interval for each pair of them.

import ./analyses { extremes }
import ./comparisons { Comparison, Confidence, Criteria }
import ./conditions { Conditions }
import ./f_tests { RepeatedFTest, repeated_f_test }
import ./rounding { p_clause, rounded }
import ./summaries { Summary }
import ./verdicts { Margin, Verdict, decide, verdict_text }

// With more groups than this, only the widest gap is printed.
const max_groups_with_printed_pairs = 5

pub type RepeatedAnalysis {
  pub readonly verdict: Verdict,
  pub readonly f_test: RepeatedFTest,

  // The group with the highest mean against the one with the lowest.
  pub readonly widest: Comparison,

  // The other pairs are worked out again on request, since a few thousand groups make millions.
  tested: Conditions,
  criteria: Criteria,
}
  claim (@verdict == :equivalent) == all_pairs_are_equivalent(@tested, @criteria)
  claim @widest.follows(@criteria) and @criteria.scale == :difference
  claim (@verdict == :different)
    == (@verdict != :equivalent and @f_test.p_value < 1.0 - @widest.confidence)
  claim @f_test.f.is_finite()

  // The widest pair is two of the groups, and no group's mean is outside theirs.
  claim any i in 0..@tested.summaries.size {
    identical(@tested.summaries[i], @widest.first) and any j in 0..@tested.summaries.size {
      j != i and identical(@tested.summaries[j], @widest.second)
    }
  }

  claim every group in @tested.summaries { @widest.second.mean <= group.mean <= @widest.first.mean }

  // The intervals allow for every pair that the groups make.
  claim 2 * @criteria.family_size == @tested.summaries.size * (@tested.summaries.size - 1)

pub fn analyze_repeated(
  take conditions: Conditions,
  confidence: Confidence,
  margin: Margin?,
) -> RepeatedAnalysis {
  claim if succeeds {
    identical(result.tested, conditions)
      and result.widest.margin == margin
      and result.widest.confidence == confidence
  }

  count = conditions.summaries.size
  criteria = Criteria { confidence, margin, family_size: count * (count - 1) / 2 }
  is_within = are_all_equivalent(conditions, criteria)
  (highest, lowest) = extremes(conditions.summaries)
  widest = conditions.compare(highest, lowest, criteria)
  overall = repeated_f_test(conditions)
  verdict = decide(is_within, overall.p_value < 1.0 - confidence)
  RepeatedAnalysis { verdict, f_test: overall, widest, tested: conditions, criteria }
}

spec fn all_pairs_are_equivalent(conditions: Conditions, criteria: Criteria) -> Bool {
  every first in 0..conditions.summaries.size {
    every second in first + 1..conditions.summaries.size {
      is_equivalent(conditions, first, second, criteria)
    }
  }
}

fn is_equivalent(conditions: Conditions, first: Size, second: Size, criteria: Criteria) -> Bool {
  (conditions.compare(first, second, criteria).verdict == :equivalent) catch _ { false }
}

// This doesn't stop at the first pair that isn't, so that it fails if any pair is out of range.
fn are_all_equivalent(conditions: Conditions, criteria: Criteria) -> Bool {
  claim if succeeds { result == all_pairs_are_equivalent(conditions, criteria) }

  var is_within = true
  for first in 0..conditions.summaries.size {
    for second in first + 1..conditions.summaries.size {
      if conditions.compare(first, second, criteria).verdict != :equivalent { is_within = false }
    }
  }

  is_within
}

// The groups, in the order of their first records.
pub fn RepeatedAnalysis.groups(self) -> [Summary] { @tested.summaries }

// Whether these are the values that were analyzed, and they're enough to test.
pub spec fn RepeatedAnalysis.rests_on(self, values: [List<F64>]) -> Bool {
  @tested.describes(values)
}

// Every group against each later one, by a paired t test. The intervals and p values allow for how
// many pairs there are (Bonferroni), so the confidence is that all the intervals hold at once.
pub fn RepeatedAnalysis.pairs(self) -> List<Comparison> {
  // Each interval allows for as many pairs as there are in the list.
  claim result.size == @widest.family_size and every pair in result {
    pair.family_size == result.size and pair.confidence == @widest.confidence
  }

  claim if @verdict == :equivalent {
    every pair in result {
      @widest.margin is some(margin) and -margin < pair.interval.low and pair.interval.high < margin
    }
  }

  var pairs = List<Comparison>()
  count = @tested.summaries.size
  for first in 0..count {
    invariant 2 * pairs.size == first * (2 * count - first - 1)

    for second in first + 1..count {
      invariant every earlier in pairs {
        earlier.follows(@criteria) and (@verdict != :equivalent or earlier.verdict == :equivalent)
      }

      pair = @tested.compare(first, second, @criteria) catch _ {
        panic("every pair was in range when the analysis was made")
      }

      pairs.push(pair)
    }
  }

  pairs
}

pub RepeatedAnalysis is Shown {
  fn text(self) -> Text {
    var lines: List<Text> = [
      "Repeated-measures analysis of variance: {verdict_text(@verdict, @widest.margin)}",
    ]
    for group in @groups() { lines.push("{group}") }

    if @groups().size <= max_groups_with_printed_pairs {
      for pair in @pairs() { lines.push("{pair.difference_text()}: {pair.verdict.name}") }
    } else {
      lines.push("widest gap: {@widest.difference_text()}")
    }

    overall = @f_test
    degrees = "{rounded(overall.numerator_degrees)}, {rounded(overall.denominator_degrees)}"
    p = p_clause(overall.p_value, 1.0 - @widest.confidence)
    correction = "Greenhouse-Geisser epsilon = {rounded(overall.epsilon)}"
    lines.push("F({degrees}) = {rounded(overall.f)}, {p}, {correction}")

    (eta, partial) = (rounded(overall.eta_squared), rounded(overall.partial_eta_squared))
    lines.push("eta² = {eta}, partial eta² = {partial}, omega² = {rounded(overall.omega_squared)}")
    lines.join("\n  ")
  }
}
