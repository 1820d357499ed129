// The rule that turns an interval into a verdict.

// The largest difference that doesn't matter, in the values' own units.
pub type Margin = F64 where 0.0 < it <= F64.max_value()

pub type Verdict = different | equivalent | inconclusive

pub data Interval { low: F64, high: F64 } where low <= high

// Whether the whole interval is between -margin and margin. One that touches the margin isn't.
pub fn Interval.is_inside(self, margin: Margin) -> Bool {
  claim result == every x: F64 {
    if @low <= x <= @high { x.abs() < margin }
  }

  -margin < @low and @high < margin
}

// Equivalence comes first, because a difference that's surely within the margin doesn't matter to
// the caller, however surely it isn't zero.
pub table decide(is_equivalent: Bool, is_significant: Bool) -> Verdict {
  true  | _     => :equivalent
  false | true  => :different
  false | false => :inconclusive
}

pub fn Interval.verdict(self, margin: Margin?) -> Verdict {
  claim (result == :equivalent) == (margin is some(m) and -m < @low and @high < m)
  claim (result == :inconclusive) == (result != :equivalent and @low <= 0.0 <= @high)

  // Groups aren't called different while no difference at all is still plausible.
  claim if result == :different {
    every x: F64 {
      if @low <= x <= @high { x != 0.0 }
    }
  }

  decide(margin is some(m) and @is_inside(m), @low > 0.0 or @high < 0.0)
}

pub fn verdict_text(verdict: Verdict, margin: Margin?) -> Text {
  limit = margin else return verdict.name
  match verdict {
    :equivalent => "equivalent within ±{limit}"
    :different | :inconclusive => "{verdict.name} (not shown to be within ±{limit})"
  }
}
