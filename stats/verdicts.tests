fn judge(low: F64, high: F64, margin: Margin?) -> Verdict { Interval { low, high }.verdict(margin) }

test judge {
  0.1, 2.0, none   => :different
  -2.0, -0.1, none => :different
  0.0, 2.0, none   => :inconclusive
  -0.1, 0.1, none  => :inconclusive
  -0.9, 0.9, 1.0   => :equivalent
  0.1, 0.9, 1.0    => :equivalent
  -0.9, 1.0, 1.0   => :inconclusive
  -1.0, 0.9, 1.0   => :inconclusive
  0.1, 1.1, 1.0    => :different
  -5.0, 5.0, 1.0   => :inconclusive
}

fn judge_ratio(low: F64, high: F64, margin: Margin?) -> Verdict {
  Interval { low, high }.verdict(margin, :ratio)
}

test judge_ratio {
  1.01, 2.0, none  => :different
  0.5, 0.99, none  => :different
  1.0, 2.0, none   => :inconclusive
  0.5, 1.0, none   => :inconclusive
  0.81, 1.24, 1.25 => :equivalent
  1.1, 1.2, 1.25   => :equivalent
  0.8, 1.24, 1.25  => :inconclusive
  0.81, 1.25, 1.25 => :inconclusive
  0.78, 0.9, 1.25  => :different
}

test "a margin is positive and finite" {
  expect Margin.of(each(0.0, -1.0, F64.nan(), F64.infinity())) is none
}
