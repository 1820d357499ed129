// One-way analysis of variance: an F test of all the groups, and an interval for each pair of them.

part proofs/analyses

import ./comparisons { Comparison, Criteria, Confidence }
import ./explanations { Explanation }
import ./f_tests { FTest, f_test }
import ./independent { Groups, Variances }
import ./rounding { p_clause, rounded }
import ./rules { usable_values, varies }
import ./summaries { Summary }
import ./verdicts { Margin, Verdict, decide, verdict_text }

pub type Analysis {
  pub readonly verdict: Verdict,
  pub readonly f_test: FTest,

  // The group with the highest mean against the one with the lowest.
  pub readonly widest: Comparison,

  // The other pairs are worked out on request, since a few thousand groups make millions of them.
  tested: Groups,
  criteria: Criteria,
}
  claim (@verdict == :equivalent)
    == (@widest.verdict == :equivalent and all_pairs_are_equivalent(@tested, @criteria))
  claim @widest.follows(@criteria) and @criteria.scale == :difference
  claim (@verdict == :different)
    == (@verdict != :equivalent and @f_test.p_value < 1.0 - @widest.confidence)
  claim @f_test.f.is_finite()

  // The widest pair is two of the groups, and no group's mean is outside theirs.
  claim any i in 0..@tested.summaries.size {
    identical(@tested.summaries[i], @widest.first) and any j in 0..@tested.summaries.size {
      j != i and identical(@tested.summaries[j], @widest.second)
    }
  }

  claim every group in @tested.summaries { @widest.second.mean <= group.mean <= @widest.first.mean }

  // The intervals allow for every pair that the groups make.
  claim 2 * @criteria.family_size == @tested.summaries.size * (@tested.summaries.size - 1)

pub fn analyze(take groups: Groups, confidence: Confidence, margin: Margin?) -> Analysis {
  claim if succeeds {
    identical(result.groups(), groups.summaries)
      and result.variances() == groups.variances
      and result.widest.margin == margin
      and result.widest.confidence == confidence
  }

  claim succeeds or fails Explanation.out_of_range

  count = groups.summaries.size
  criteria = Criteria { confidence, margin, family_size: count * (count - 1) / 2 }
  overall = f_test(groups)

  (highest, lowest) = extremes(groups.summaries)
  widest = groups.compare(highest, lowest, criteria)

  // The widest pair doesn't settle it, since a noisy group between them has wider intervals.
  is_within = widest.verdict == :equivalent and are_all_equivalent(groups, criteria)
  verdict = decide(is_within, overall.p_value < 1.0 - confidence)
  Analysis { verdict, f_test: overall, widest, tested: groups, criteria }
}

// The positions of the groups with the highest and the lowest mean. Of tied groups, it takes the
// one whose mean is least sure: the smallest, and then the one that varies most. Names settle the
// rest, so that the order of the records never does.
pub fn extremes(groups: [Summary]) -> (Size, Size) {
  require groups.size >= 2

  claim result.0 < groups.size and result.1 < groups.size and result.0 != result.1
  claim every group in groups { groups[result.1].mean <= group.mean <= groups[result.0].mean }

  var order = List.filled_by(groups.size, at => at)
  order.sort_by(at => (groups[at].size, -groups[at].standard_deviation, groups[at].name[..]))
  var highest = order[0], lowest = order[0]
  for step, at in order {
    invariant not groups[order[0]].is_above(groups[highest])
      and (highest == order[0] or groups[highest].is_above(groups[order[0]]))
      and (lowest == order[0] or groups[order[0]].is_above(groups[lowest]))
    invariant every earlier in order[..step] {
      groups[lowest].mean <= groups[earlier].mean <= groups[highest].mean
    }

    if groups[at].is_above(groups[highest]) { highest = at }
    if groups[lowest].is_above(groups[at]) { lowest = at }
  }

  // If all the means tie, any other group is as low.
  (highest, if lowest == highest { order[1] } else { lowest })
}

spec fn all_pairs_are_equivalent(groups: Groups, criteria: Criteria) -> Bool {
  every first in 0..groups.summaries.size {
    every second in first + 1..groups.summaries.size {
      is_equivalent(groups, first, second, criteria)
    }
  }
}

fn is_equivalent(groups: Groups, first: Size, second: Size, criteria: Criteria) -> Bool {
  (groups.compare(first, second, criteria).verdict == :equivalent) catch _ { false }
}

fn are_all_equivalent(groups: Groups, criteria: Criteria) -> Bool {
  claim succeeds and result == all_pairs_are_equivalent(groups, criteria)

  for first in 0..groups.summaries.size {
    for second in first + 1..groups.summaries.size {
      // An interval that overflows is wider than any margin.
      pair = groups.compare(first, second, criteria) catch _ { return false }
      if pair.verdict != :equivalent { return false }
    }
  }

  true
}

// The groups, in the order of their first records.
pub fn Analysis.groups(self) -> [Summary] { @tested.summaries }

pub fn Analysis.variances(self) -> Variances { @tested.variances }

// Whether one of the groups has these values, and they're enough to test.
pub spec fn Analysis.includes(self, values: [F64]) -> Bool {
  values.size >= 2
    and (@variances() == :equal or varies(values))
    and any group in @groups() { group.describes(values) }
}

// Every group against each later one. The intervals and p values allow for how many pairs there are
// (Bonferroni), so the confidence is that all the intervals hold at once. It fails with
// `:out_of_range` if floating point can't hold one of them.
pub fn Analysis.pairs(self) -> List<Comparison> fails Explanation {
  // Each interval allows for as many pairs as there are in the list.
  claim if succeeds {
    result.size == @widest.family_size and every pair in result {
      pair.family_size == result.size and pair.confidence == @widest.confidence
    }
  }

  claim if succeeds and @verdict == :equivalent {
    every pair in result {
      @widest.margin is some(margin) and -margin < pair.interval.low and pair.interval.high < margin
    }
  }

  var pairs = List<Comparison>()
  count = @tested.summaries.size
  for first in 0..count {
    invariant 2 * pairs.size == first * (2 * count - first - 1)

    for second in first + 1..count {
      invariant every pair in pairs {
        pair.follows(@criteria) and (@verdict != :equivalent or pair.verdict == :equivalent)
      }

      pairs.push(@tested.compare(first, second, @criteria))
    }
  }

  pairs
}

pub Analysis is Shown {
  fn text(self) -> Text {
    author = match @variances() {
      :unequal => "Welch"
      :equal => "Fisher"
    }

    overall = @f_test
    degrees = "{overall.numerator_degrees}, {rounded(overall.denominator_degrees)}"
    var lines: List<Text> = [
      "{author}'s analysis of variance: {verdict_text(@verdict, @widest.margin)}",
    ]
    for group in @groups() { lines.push("{group}") }

    lines.push("widest gap: {@widest.difference_text()}")
    p = p_clause(overall.p_value, 1.0 - @widest.confidence)
    lines.push("F({degrees}) = {rounded(overall.f)}, {p}")
    lines.push("eta² = {rounded(overall.eta_squared)}, omega² = {rounded(overall.omega_squared)}")
    lines.join("\n  ")
  }
}
