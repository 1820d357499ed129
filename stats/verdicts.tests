fn judge(low: F64, high: F64, margin: Margin?) -> Verdict { Interval { low, high }.verdict(margin) }

test judge {
  0.1, 2.0, none   => :different
  -2.0, -0.1, none => :different
  0.0, 2.0, none   => :inconclusive
  -0.1, 0.1, none  => :inconclusive
  -0.9, 0.9, 1.0   => :equivalent
  0.1, 0.9, 1.0    => :equivalent
  -0.9, 1.0, 1.0   => :inconclusive
  -1.0, 0.9, 1.0   => :inconclusive
  0.1, 1.1, 1.0    => :different
  -5.0, 5.0, 1.0   => :inconclusive
}

test "a margin is positive and finite" {
  expect Margin.of(each(0.0, -1.0, F64.nan(), F64.infinity())) is none
}
