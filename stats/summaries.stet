// What the tests need to know about one group's values.

import math
import ./explanations { Explanation, past_floats }
import ./rounding { rounded, rounded_to_scale, shared_precision, to_significant }
import ./rules { exceeds_rounding, varies }
import ./scales { Scale }

// One value says nothing about how much a group varies, so it has no Summary.
pub type Summary {
  pub readonly name: Text,
  pub readonly size: Size,

  // By ratio, the mean and the standard deviation are those of the values' logarithms.
  internal readonly scale: Scale,
  pub readonly mean: F64,
  pub readonly standard_deviation: F64,

  // What rounding took from `mean`. With many values far from zero, such as timestamps, that can be
  // more than the standard error, and would pass for a real difference.
  mean_remainder: F64,

  // The largest absolute value, which says how coarsely the values are rounded. By ratio, it's at
  // least 1.
  internal readonly magnitude: F64,
}
  claim @size >= 2
  claim @mean.is_finite() and @mean_remainder.is_finite() and @standard_deviation.is_finite()
  claim 0.0 <= @magnitude <= F64.max_value()

// What the proofs know of how a summary follows from its values. The rest is only tested.
pub spec fn Summary.describes(self, values: [F64]) -> Bool {
  @size == values.size
    and (every value in values { value.abs() <= @magnitude })
    and (@standard_deviation == 0.0 or varies(values))
}

// The sums are exact, so the order of the values can't change any digit. By ratio, `values` are
// already logarithms.
internal fn summarize(name: Str, values: [F64], scale: Scale) -> Summary {
  claim if succeeds {
    result.describes(values) and result.name == name and result.scale == scale
  }

  claim if fails Explanation(why) { why is :too_few_values(_, _) or why == past_floats(scale) }

  if values.size < 2 { fail Explanation.too_few_values(name, values.size) }
  var magnitude = scale.least_magnitude()
  for at, value in values {
    invariant magnitude.is_nan() or every earlier in values[..at] { earlier.abs() <= magnitude }

    magnitude = max(magnitude, value.abs())
  }

  if not magnitude.is_finite() { fail past_floats(scale) }

  // Scaling by a power of two keeps the squares from overflowing or vanishing.
  (_, exponent) = magnitude.frexp()
  var scaled = values.map(value => value.ldexp(-exponent))
  (center, remainder) = split_mean(scaled)
  for edit value in scaled { value = value - center - remainder }
  variance = math.exact_dot(scaled, scaled) / F64(values.size - 1)

  // The sums give equal values no spread too, but a proof can't follow them.
  is_flat = values.all(value => value == values[0])
  standard_deviation = if is_flat { 0.0 } else { variance.sqrt().ldexp(exponent) }
  mean = center.ldexp(exponent)
  mean_remainder = remainder.ldexp(exponent)
  if not (mean.is_finite() and mean_remainder.is_finite() and standard_deviation.is_finite()) {
    fail past_floats(scale)
  }

  Summary { name, size: values.size, scale, mean, standard_deviation, mean_remainder, magnitude }
}

// Returns the rounded mean, and what the true mean exceeds it by.
fn split_mean(values: [F64]) -> (F64, F64) {
  count = F64(values.size)
  var total = math.ExactSum.new()
  total.add_all(values)
  rough = total.value() / count
  total.add_product(-rough, count)
  excess = total.value() / count
  mean = rough + excess
  (mean, excess - (mean - rough))
}

// This group's mean minus the other's.
internal fn Summary.minus(self, other: Summary) -> F64 {
  (@mean - other.mean) + (@mean_remainder - other.mean_remainder)
}

// Whether this group's mean is the higher. The remainders only decide between means that round to
// the same number. Unlike the sign of `minus`, this rounds nothing, so it's surely an order.
internal fn Summary.is_above(self, other: Summary) -> Bool {
  @mean > other.mean or (@mean == other.mean and @mean_remainder > other.mean_remainder)
}

internal fn Summary.degrees(self) -> F64 { F64(@size - 1) }

internal fn Summary.standard_error(self) -> F64 { @standard_deviation / F64(@size).sqrt() }

// Whether the values vary by no more than rounding does in numbers as large as `magnitude`. Testing
// for exactly zero would miss 0.1 + 0.2 beside 0.3, and find any difference hugely significant.
internal fn Summary.is_constant_beside(self, magnitude: F64) -> Bool {
  claim if @standard_deviation == 0.0 and magnitude >= 0.0 { result }
  claim if magnitude >= 0.0 {
    result == not exceeds_rounding(@standard_deviation, magnitude)
  }

  @standard_deviation <= 10.0 * F64.epsilon() * magnitude
}

pub Summary is Shown {
  fn text(self) -> Text {
    measures: Text = match @scale {
      :difference =>
        "mean {rounded_to_scale(@mean, @standard_error())}, SD {rounded(@standard_deviation)}"
      :ratio => {
        (mean, deviation) = (@mean.exp(), @standard_deviation.exp())
        precision = shared_precision(mean, [deviation], [1.0])
        "geometric mean {to_significant(mean, precision)}, "
          + "geometric SD {to_significant(deviation, precision)}"
      }
    }

    "{@name}: n = {@size}, {measures}"
  }
}
