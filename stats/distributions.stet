// Tail probabilities of Student's t and Fisher's F distributions. Both are areas under a beta
// distribution. A small tail is never found by subtracting from 1, so it keeps its digits.

import math { tau }

// The chance that a t variable is farther from zero than `t`, on either side.
pub fn t_two_tails(t: F64, degrees: F64) -> F64 { f_tail(t * t, 1.0, degrees) }

// The chance that a t variable is above `t`.
pub fn t_upper_tail(t: F64, degrees: F64) -> F64 {
  half = t_two_tails(t, degrees) / 2.0
  if t < 0.0 { 1.0 - half } else { half }
}

// The chance that an F variable is above `f`.
pub fn f_tail(f: F64, numerator_degrees: F64, denominator_degrees: F64) -> F64 {
  require f >= 0.0, numerator_degrees > 0.0, denominator_degrees > 0.0

  point = BetaPoint.of_f(f, numerator_degrees, denominator_degrees)
  if point.gap() >= 0.0 { point.lower_tail() } else { 1.0 - point.mirrored().lower_tail() }
}

// The positive t whose two tails add up to `chance`.
pub fn t_critical(chance: F64, degrees: F64) -> F64 {
  require 0.0 < chance <= 0.5, degrees > 0.0

  // This is Newton's method on the logarithms of t and its tails. That curve is concave, so the
  // steps can't cycle. The first guess is a bound on the normal distribution's answer.
  var t = (-2.0 * chance.ln()).sqrt()
  for _ in 0..100 {
    tails = t_two_tails(t, degrees)
    slope = 2.0 * BetaPoint.of_f(t * t, 1.0, degrees).kernel() / tails
    step = (tails / chance).ln() / slope
    t *= step.exp()

    // Each step squares the error, so none is left after one this small.
    if step.abs() < 1e-9 { return t }
  }

  panic("Newton's method converges on a concave curve")
}

// A point x of the beta distribution with shapes a and b. y is 1 - x, which is kept too because
// the subtraction would lose it when x is near 1.
type BetaPoint { a: F64, b: F64, x: F64, y: F64 }

// The point whose lower tail is the upper tail of `f`.
fn BetaPoint.of_f(f: F64, numerator_degrees: F64, denominator_degrees: F64) -> BetaPoint {
  odds = f * (numerator_degrees / denominator_degrees)
  BetaPoint {
    a: denominator_degrees / 2.0,
    b: numerator_degrees / 2.0,
    x: 1.0 / (1.0 + odds),
    y: if odds.is_finite() { odds / (1.0 + odds) } else { 1.0 },
  }
}

fn BetaPoint.mirrored(self) -> BetaPoint { BetaPoint { a: @b, b: @a, x: @y, y: @x } }

// How far x is below the distribution's mean, times a + b.
fn BetaPoint.gap(self) -> F64 { @a * @y - @b * @x }

// The area below x, for an x at or below the mean. This is the continued fraction of DiDonato and
// Morris (1992), evaluated by Lentz's method. Unlike the better-known fraction in x alone, it stays
// accurate with millions of degrees of freedom.
fn BetaPoint.lower_tail(self) -> F64 {
  a = @a
  b = @b
  x = @x
  lead = @gap() + 1.0
  var fraction = a * lead / (a + 1.0), c = fraction, d = 0.0

  // The number of terms grows more slowly than the square root of the smaller shape.
  for term in 1..1_000_000 {
    m = F64(term)
    width = a + (2.0 * m - 1.0)
    shared_part = m * (b - m) * x / width
    numerator = (a + (m - 1.0)) * (a + b + (m - 1.0)) * x / width * shared_part
    denominator = m + shared_part + (a + m) * (lead + m * (1.0 + @y)) / (width + 2.0)
    c = denominator + numerator / c
    d = 1.0 / (denominator + numerator * d)
    fraction *= c * d
    if (c * d - 1.0).abs() <= 2.0 * F64.epsilon() { return @kernel() / fraction }
  }

  panic("the continued fraction converges below the mean")
}

// x^a * y^b / Beta(a, b). Stirling's formula cancels the large terms beforehand, where a difference
// of three ln_gammas would lose a digit for each tenfold rise in the degrees of freedom.
fn BetaPoint.kernel(self) -> F64 {
  total = @a + @b
  powers = log_power(@x, @a, total, -@gap()) + log_power(@y, @b, total, @gap())
  correction = stirling_error(total) - stirling_error(@a) - stirling_error(@b)
  (@a * @b / (tau * total)).sqrt() * (powers + correction).exp()
}

// The logarithm of (x / mean)^shape, where mean is shape / total and excess is (x - mean) * total.
fn log_power(x: F64, shape: F64, total: F64, excess: F64) -> F64 {
  is_near_mean = excess.abs() < shape / 2.0
  shape * if is_near_mean { (excess / shape).log1p() } else { (x * total / shape).ln() }
}

// ln_gamma(z) minus Stirling's approximation of it.
fn stirling_error(z: F64) -> F64 {
  if z < 15.0 {
    return z.ln_gamma() - ((z - 0.5) * z.ln() - z + F64(tau).ln() / 2.0)
  }

  w = 1.0 / (z * z)
  (1.0 / 12.0 - w * (1.0 / 360.0 - w * (1.0 / 1260.0 - w * (1.0 / 1680.0 - w / 1188.0)))) / z
}
