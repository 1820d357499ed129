import random

fn expect_exact(a: F64, b: F64, c: F64) {
  (fast, exact) = (sum_of_three(a, b, c), math.exact_sum([a, b, c]))
  expect fast == exact or (fast.is_nan() and exact.is_nan())
}

test "the sum of any three floats is the exact one" (a: F64, b: F64, c: F64) {
  expect_exact(a, b, c)
}

test "the sum is exact however the three overlap or cancel" (seed: u32) {
  var rng = random.new(seed)
  for _ in 0..100 {
    terms = List.filled_by(3, _ => (rng.float() - 0.5).ldexp(rng.below(120)))
    expect_exact(terms[0], terms[1], terms[2])
    expect_exact(terms[0], terms[1], -(terms[0] + terms[1]))
  }
}

// 1 plus half an epsilon is a tie, which the smallest third term has to break.
test "the sum is exact at ties and at the ends of floating point" {
  top = F64.max_value()
  sizes = [
    0.0,
    5e-324,
    1e-40,
    F64.epsilon() / 2.0,
    1.0,
    top.ldexp(-54),
    top / 2.0,
    top,
    F64.infinity(),
  ]
  terms = sizes.flat_map(size => [size, -size])
  for a in terms {
    for b in terms {
      for c in terms { expect_exact(a, b, c) }
    }
  }
}
