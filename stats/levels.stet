// Words a confidence, and the p values that are judged by it.
//
// A confidence that was worked out, such as 1 - 0.07, has noise in its last digits, and subtracting
// it from 1 brings that noise to the front. Each of the three numbers that come from it is read
// differently, and so is cleaned differently:
// - The percentage is printed, and is large, so a fixed number of places does. It only needs more
//   to stay under 100.
// - The level is never printed. It's only a line that a rounded p mustn't cross, so it's enough to
//   round the float, even if that takes a tiny level to zero.
// - The bar is printed, and can be tiny, so it's worked out in decimal and keeps three digits.

import ./comparisons { Confidence }
import ./rounding { Written, rounded_to_scale, written }

// Past this many places, a confidence's digits may be noise.
const sure_places = 15

// Writes "95%", to at most twelve places unless those would make it 100%.
pub fn percent_text(confidence: Confidence) -> Text {
  "{rounded_to_scale(confidence * 100.0, 1e-10, [100.0])}%"
}

// Writes "p = 0.0159", on the right side of the level that it's judged by.
pub fn p_clause(p: F64, confidence: Confidence) -> Text {
  // A reader takes 1 - 0.95 to be 0.05, though as a float it's a little more.
  level = (1.0 - confidence).round_to(sure_places)
  p_beside(p, level)
}

// Writes "p = 0.0363 (equivalence needs under 0.025)".
pub fn equivalence_clause(p: F64, confidence: Confidence, is_equivalent: Bool) -> Text {
  bar = equivalence_bar(confidence)

  // The interval decides. If its end is on the margin, p is on the bar, and the noise in p's last
  // digits mustn't put it on the other side from the verdict.
  shown = if is_equivalent { min(p, bar.nextafter(0.0)) } else { max(p, bar) }
  "{p_beside(shown, bar)} (equivalence needs under {bar})"
}

// A p that has underflowed isn't passed off as zero.
fn p_beside(p: F64, line: F64) -> Text {
  if p < 1e-100 { "p < 1e-100" } else { "p = {rounded_to_scale(p, p, [line])}" }
}

// Half of 1 - confidence.
fn equivalence_bar(confidence: Confidence) -> F64 {
  given = written(confidence) else panic("a confidence is finite")
  one = Int(10).pow(given.places)

  // Halving is multiplying by 5, and moving the point by one place.
  bar = Written { digits: 5 * (one - given.digits), places: given.places + 1 }
  is_noisy = given.places > sure_places
  bar.to_places(if is_noisy { max(sure_places, bar.places_for(3)) } else { bar.places })
}
