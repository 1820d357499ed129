// The rule that turns an interval into a verdict.

import ./scales { Scale }

// The largest difference that doesn't matter, in the values' own units. By ratio, it's a factor.
pub type Margin = F64 where 0.0 < it <= F64.max_value()

// A factor of 1 or less leaves no ratio between its limits.
pub fn is_margin_in_range(margin: Margin?, scale: Scale) -> Bool {
  not (scale == :ratio and margin is some(factor) and factor <= 1.0)
}

pub type Verdict = different | equivalent | inconclusive

pub data Interval { low: F64, high: F64 } where low <= high

// Equivalence comes first, because a difference that's surely within the margin doesn't matter to
// the caller, however surely it isn't zero.
pub table decide(is_equivalent: Bool, is_significant: Bool) -> Verdict {
  true  | _     => :equivalent
  false | true  => :different
  false | false => :inconclusive
}

internal fn Interval.is_inside_by(self, scale: Scale, margin: Margin) -> Bool {
  scale.lower_limit(margin) < @low and @high < margin
}

internal fn Interval.verdict_by(self, scale: Scale, margin: Margin?) -> Verdict {
  decide(
    margin is some(m) and @is_inside_by(scale, m),
    @low > scale.parity() or @high < scale.parity(),
  )
}

// The next two methods are for the package's users, and so have the public calls' default scale.
// The package itself calls the two above, where a scale can't be left out.

// Whether the whole interval is between the margin's limits. One that touches a limit isn't.
pub fn Interval.is_inside(self, margin: Margin, scale: Scale = :difference) -> Bool {
  claim result == every x: F64 {
    if @low <= x <= @high {
      if scale == :ratio { 1.0 / margin < x < margin } else { x.abs() < margin }
    }
  }

  @is_inside_by(scale, margin)
}

pub fn Interval.verdict(self, margin: Margin?, scale: Scale = :difference) -> Verdict {
  spec alike = if scale == :ratio { 1.0 } else { 0.0 }

  claim (result == :equivalent)
    == (margin is some(m) and (if scale == :ratio { 1.0 / m } else { -m }) < @low and @high < m)
  claim (result == :inconclusive) == (result != :equivalent and @low <= alike <= @high)

  // Groups aren't called different while no difference at all is still plausible.
  claim if result == :different {
    every x: F64 {
      if @low <= x <= @high { x != alike }
    }
  }

  @verdict_by(scale, margin)
}

pub fn verdict_text(verdict: Verdict, margin: Margin?, scale: Scale) -> Text {
  limit = margin else return verdict.name
  reach: Text = match scale {
    :difference => "±{limit}"
    :ratio => "a factor of {limit}"
  }

  match verdict {
    :equivalent => "equivalent within {reach}"
    :different | :inconclusive => "{verdict.name} (not shown to be within {reach})"
  }
}
