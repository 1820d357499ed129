// What both analyses of variance have in common: a family of comparisons, one for each pair of
// groups. Each analysis decides for itself what to do about a pair whose interval overflows.

import ./comparisons { Comparison, Confidence, Criteria }
import ./explanations { Explanation }
import ./levels { p_clause }
import ./rounding { rounded }
import ./summaries { Summary }
import ./verdicts { Margin, Verdict, decide, verdict_text }

// Groups of which any two can be compared.
pub trait Comparable: Owned {
  groups(self) -> [Summary] uses nothing

  compare(self, first_at: Size, second_at: Size, criteria: Criteria) -> Comparison
    fails Explanation uses nothing
    claim if succeeds {
      result.follows(criteria)
        and identical(result.first, @groups()[first_at])
        and identical(result.second, @groups()[second_at])
    }
}

// Only the widest pair is kept, since a few thousand groups make millions of others.
pub type Family<Tested: Comparable> {
  pub readonly tested: Tested,
  criteria: Criteria,

  // The group with the highest mean against the one with the lowest.
  pub readonly widest: Comparison,
}
  claim @widest.follows(@criteria)
    and every group in @tested.groups() { group.scale == :difference }

  // The widest pair is two of the groups, and no group's mean is outside theirs.
  claim any i in 0..@tested.groups().size {
    identical(@tested.groups()[i], @widest.first) and any j in 0..@tested.groups().size {
      j != i and identical(@tested.groups()[j], @widest.second)
    }
  }

  claim every group in @tested.groups() { @widest.second.mean <= group.mean <= @widest.first.mean }

  // The intervals allow for every pair that the groups make.
  claim 2 * @criteria.family_size == @tested.groups().size * (@tested.groups().size - 1)

// Fails if the widest pair is out of range.
pub fn Family.new(take tested: Tested, confidence: Confidence, margin: Margin?) -> Family<Tested> {
  require every group in tested.groups() { group.scale == :difference }

  claim if succeeds {
    identical(result.tested, tested)
      and result.widest.margin == margin
      and result.widest.confidence == confidence
  }

  count = tested.groups().size
  criteria = Criteria { confidence, margin, family_size: count * (count - 1) / 2 }
  (highest, lowest) = extremes(tested.groups())
  widest = tested.compare(highest, lowest, criteria)
  Family { tested, criteria, widest }
}

// The positions of the groups with the highest and the lowest mean. Of tied groups, it takes the
// one whose mean is least sure: the smallest, and then the one that varies most. Names settle the
// rest, so that the order of the records never does.
fn extremes(groups: [Summary]) -> (Size, Size) {
  require groups.size >= 2

  claim result.0 < groups.size and result.1 < groups.size and result.0 != result.1
  claim every group in groups { groups[result.1].mean <= group.mean <= groups[result.0].mean }

  var order = List.filled_by(groups.size, at => at)
  order.sort_by(at => (groups[at].size, -groups[at].standard_deviation, groups[at].name[..]))
  var highest = order[0], lowest = order[0]
  for step, at in order {
    invariant not groups[order[0]].is_above(groups[highest])
      and (highest == order[0] or groups[highest].is_above(groups[order[0]]))
      and (lowest == order[0] or groups[order[0]].is_above(groups[lowest]))
    invariant every earlier in order[..step] {
      groups[lowest].mean <= groups[earlier].mean <= groups[highest].mean
    }

    if groups[at].is_above(groups[highest]) { highest = at }
    if groups[lowest].is_above(groups[at]) { lowest = at }
  }

  // If all the means tie, any other group is as low.
  (highest, if lowest == highest { order[1] } else { lowest })
}

pub fn Family.group_count(self) -> Size { @tested.groups().size }

pub fn Family.pair(self, first: Size, second: Size) -> Comparison {
  @tested.compare(first, second, @criteria)
}

pub spec fn Family.all_pairs_are_equivalent(self) -> Bool {
  every first in 0..@tested.groups().size {
    every second in first + 1..@tested.groups().size { @is_equivalent(first, second) }
  }
}

// Only claims use this, so that they share no slip with the analyses' own loops.
fn Family.is_equivalent(self, first: Size, second: Size) -> Bool {
  (@tested.compare(first, second, @criteria).verdict == :equivalent) catch _ { false }
}

// Every group against each later one. It fails if any of them is out of range.
pub fn Family.pairs(self) -> List<Comparison> {
  claim if succeeds { share_confidence(result, @widest) }
  claim if succeeds and @all_pairs_are_equivalent() { are_inside(result, @widest.margin) }

  var pairs = List<Comparison>()
  count = @group_count()
  for first in 0..count {
    invariant 2 * pairs.size == first * (2 * count - first - 1)

    for second in first + 1..count {
      invariant every pair in pairs {
        pair.follows(@criteria) and (not @all_pairs_are_equivalent() or pair.verdict == :equivalent)
      }

      pairs.push(@pair(first, second))
    }
  }

  pairs
}

// Whether each interval, and the widest, allows for as many pairs as there are in the list.
pub spec fn share_confidence(pairs: [Comparison], widest: Comparison) -> Bool {
  pairs.size == widest.family_size and every pair in pairs {
    pair.family_size == pairs.size and pair.confidence == widest.confidence
  }
}

pub spec fn are_inside(pairs: [Comparison], margin: Margin?) -> Bool {
  every pair in pairs {
    margin is some(limit) and -limit < pair.interval.low and pair.interval.high < limit
  }
}

// An analysis's verdict, from whether all its pairs are equivalent and from its F test's p.
pub fn Family.verdict(self, is_within: Bool, p_value: F64) -> Verdict {
  decide(is_within, p_value < 1.0 - @widest.confidence)
}

// Whether an analysis's F is finite, and its p decides any verdict that isn't equivalent.
pub spec fn follows_f_test(verdict: Verdict, f: F64, p_value: F64, confidence: F64) -> Bool {
  f.is_finite()
    and (verdict == :different) == (verdict != :equivalent and p_value < 1.0 - confidence)
}

// Writes an analysis: its verdict, its groups, and then the lines of `findings`.
pub fn Family.report_text(self, title: Str, verdict: Verdict, findings: [Text]) -> Text {
  var lines: List<Text> = ["{title}: {verdict_text(verdict, @widest.margin, @widest.scale)}"]
  for group in @tested.groups() { lines.push("{group}") }
  lines.extend(findings)
  lines.join("\n  ")
}

pub fn Family.widest_line(self) -> Text { "widest gap: {@widest.difference_text()}" }

// Such as "F(2, 17.1) = 5.18, p = 0.0174".
pub fn Family.f_line(self, f: F64, degrees: (F64, F64), p_value: F64) -> Text {
  p = p_clause(p_value, @widest.confidence)
  "F({rounded(degrees.0)}, {rounded(degrees.1)}) = {rounded(f)}, {p}"
}
