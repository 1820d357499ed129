// Shuffling the records changes nothing that a caller acts on.

import groupmeans { Margin, Variances }
import random
import ./calls { explanation, run_anova, run_paired, run_repeated, run_unpaired }
import ./plain { agree }
import ./samples { Row, numbered }

// Two to six groups of a few small scores. Their means often tie, and their spreads and sizes too.
fn scores(edit rng: random.Rng) -> List<Row> {
  numbered(List.filled_by(2 + rng.below(5), _ => {
    others = List.filled_by(rng.below(3), _ => F64(rng.below(5)))
    others + [F64(rng.below(2)), F64(3 + rng.below(2))]
  }))
}

fn expect_alike(records: [Row], shuffled: [Row], margin: Margin?, variances: Variances) {
  expect run_unpaired(records, margin, 0.95, variances, first: "0", second: "1").outcome
    == run_unpaired(shuffled, margin, 0.95, variances, first: "0", second: "1").outcome
  expect run_paired(records, margin, first: "0", second: "1").outcome
    == run_paired(shuffled, margin, first: "0", second: "1").outcome

  before = run_anova(records, margin, 0.95, variances)
  after = run_anova(shuffled, margin, 0.95, variances)
  expect explanation(before) == explanation(after)
  if before.outcome is :tested(a) and after.outcome is :tested(b) {
    expect a.verdict == b.verdict and a.widest == b.widest
    expect agree(a.f_test.f, b.f_test.f) and agree(a.f_test.p_value, b.f_test.p_value)
  }
}

test "the order of the records changes no outcome" (seed: u32, variances: Variances) {
  var rng = random.new(seed)
  records = scores(edit rng)
  var shuffled = copy records
  rng.shuffle(edit shuffled)
  expect_alike(records, shuffled, Margin.of(F64(rng.below(40))), variances)
}

test "the order of the records changes no repeated-measures analysis" (seed: u32) {
  var rng = random.new(seed)
  groups = List.filled_by(2 + rng.below(5), _ => List.filled_by(5, _ => F64(rng.below(4)) / 10.0))
  var records = numbered(groups)
  margin = Margin.of(F64(rng.below(10)) / 10.0)
  before = run_repeated(records, margin).outcome
  rng.shuffle(edit records)
  after = run_repeated(records, margin).outcome
  expect (before is :tested(_)) == (after is :tested(_))
  if before is :tested(a) and after is :tested(b) {
    expect a.verdict == b.verdict and a.widest == b.widest
    expect agree(a.f_test.f, b.f_test.f) and agree(a.f_test.p_value, b.f_test.p_value)
  }
}

// The widest pair is steady, so it's the groups between them that decide. The last spread's
// intervals overflow.
test "a margin never costs an analysis its verdict" (seed: u32, variances: Variances) {
  var rng = random.new(seed), groups: List<List<F64>> = [[-1.0, 0.0, 1.0], [3.0, 4.0, 5.0]]
  spreads = [0.5, 100.0, 1e300, 5e307]
  for _ in 0..1 + rng.below(4) {
    spread = spreads[rng.below(spreads.size)]
    groups.push([-spread, spread, 6.0])
  }

  records = numbered(groups)
  var shuffled = copy records
  rng.shuffle(edit shuffled)
  margin = each(100.0, 1e305)
  expect explanation(run_anova(shuffled, margin, 0.95, variances))
    == explanation(run_anova(records, none, 0.95, variances))
  expect_alike(records, shuffled, margin, variances)
}
