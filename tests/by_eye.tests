// Reads printed text back, as a person would.

import groupmeans { Interval, Margin, Scale, Verdict }

// Reads the number that stands between the first `before` and the next `after`.
pub fn number_in(text: Str, before: Str, after: Str) -> F64 {
  rest = text.cut_text(before).1 else panic("the text has no {before}")
  rest.cut_text(after).0.to_float() else panic("no number follows {before}")
}

// The first interval in the text.
pub fn printed_interval(text: Str) -> Interval {
  ends = text.cut_text("CI ").1 else panic("the text has no interval")
  Interval { low: number_in(ends, "[", ","), high: number_in(ends, ", ", "]") }
}

// What README.md's table makes of that interval.
pub fn verdict_by_eye(text: Str, margin: Margin?, scale: Scale) -> Verdict {
  ends = printed_interval(text)
  if margin is some(limit) {
    lowest = if scale == :ratio { 1.0 / limit } else { -limit }
    if lowest < ends.low and ends.high < limit { return :equivalent }
  }

  alike = if scale == :ratio { 1.0 } else { 0.0 }
  if ends.low <= alike <= ends.high { :inconclusive } else { :different }
}
