// The textbook's formulas, written plainly for small numbers. They share only the t and F
// distributions with the package, and those have their own reference values.

import groupmeans { Comparison, Margin, Scale, Variances }
import /stats/distributions { t_two_tails, t_upper_tail }

pub fn agree(actual: F64, expected: F64) -> Bool {
  actual.is_near(expected, 1e-10 * max(1.0, expected.abs()))
}

pub fn plain_mean(values: [F64]) -> F64 { values.sum() / F64(values.size) }

pub fn plain_variance(values: [F64]) -> F64 {
  mean = plain_mean(values)
  values.sum(value => (value - mean) * (value - mean)) / F64(values.size - 1)
}

fn degrees_of(groups: [List<F64>]) -> F64 { F64(groups.sum(values => values.size - 1)) }

fn pooled_variance(groups: [List<F64>]) -> F64 {
  groups.sum(values => F64(values.size - 1) * plain_variance(values)) / degrees_of(groups)
}

// All that a t test's results follow from. `unit` is what its effect size is measured in.
pub data PlainTest { difference: F64, error: F64, degrees: F64, unit: F64, unit_degrees: F64 }

// Compares the groups at `first` and `second`. If the variances are equal, all the groups are
// pooled.
pub fn plain_unpaired(
  groups: [List<F64>],
  first: Int,
  second: Int,
  variances: Variances,
) -> PlainTest {
  (a, b) = (groups[first], groups[second])
  (m, n) = (F64(a.size), F64(b.size))
  (u, v) = (plain_variance(a) / m, plain_variance(b) / n)
  difference = plain_mean(a) - plain_mean(b)
  match variances {
    :unequal => PlainTest {
      difference,
      error: (u + v).sqrt(),
      degrees: (u + v) * (u + v) / (u * u / (m - 1.0) + v * v / (n - 1.0)),
      unit: pooled_variance([a, b]).sqrt(),
      unit_degrees: m + n - 2.0,
    }
    :equal => PlainTest {
      difference,
      error: (pooled_variance(groups) * (1.0 / m + 1.0 / n)).sqrt(),
      degrees: degrees_of(groups),
      unit: pooled_variance(groups).sqrt(),
      unit_degrees: degrees_of(groups),
    }
  }
}

pub fn plain_paired(changes: [F64]) -> PlainTest {
  unit = plain_variance(changes).sqrt()
  degrees = F64(changes.size - 1)
  error = unit / F64(changes.size).sqrt()
  PlainTest { difference: plain_mean(changes), error, degrees, unit, unit_degrees: degrees }
}

pub data PlainFTest { f: F64, denominator_degrees: F64, eta_squared: F64, omega_squared: F64 }

pub fn plain_f_test(groups: [List<F64>], variances: Variances) -> PlainFTest {
  k = F64(groups.size)
  grand_mean = plain_mean(groups.flat_map(values => values))
  between = groups.sum(values => F64(values.size) * (plain_mean(values) - grand_mean).powi(2))
  noise = pooled_variance(groups)
  total = between + noise * degrees_of(groups)
  fisher = PlainFTest {
    f: between / (k - 1.0) / noise,
    denominator_degrees: degrees_of(groups),
    eta_squared: between / total,
    omega_squared: (between - (k - 1.0) * noise) / (total + noise),
  }

  if variances == :equal { return fisher }
  weights = groups.sum(values => weight(values))
  center = groups.sum(values => weight(values) * plain_mean(values)) / weights
  spread = groups.sum(values => weight(values) * (plain_mean(values) - center).powi(2)) / (k - 1.0)
  lambda = groups.sum(values => (1.0 - weight(values) / weights).powi(2) / F64(values.size - 1))
  PlainFTest {
    ..fisher,
    f: spread / (1.0 + 2.0 * (k - 2.0) / (k * k - 1.0) * lambda),
    denominator_degrees: (k * k - 1.0) / (3.0 * lambda),
  }
}

fn weight(values: [F64]) -> F64 { F64(values.size) / plain_variance(values) }

pub data PlainRepeated {
  f: F64,
  epsilon: F64,
  eta_squared: F64,
  partial_eta_squared: F64,
  omega_squared: F64,
}

// Each group has its values in the same order of subjects.
pub fn plain_repeated(groups: [List<F64>]) -> PlainRepeated {
  (k, n) = (F64(groups.size), F64(groups[0].size))
  all = groups.flat_map(values => values)
  grand_mean = plain_mean(all)
  subject_means = List.filled_by(groups[0].size, at => plain_mean(groups.map(values => values[at])))
  total = all.sum(value => (value - grand_mean).powi(2))
  g = n * groups.sum(values => (plain_mean(values) - grand_mean).powi(2))
  s = k * subject_means.sum(mean => (mean - grand_mean).powi(2))
  e = total - g - s
  m = e / ((k - 1.0) * (n - 1.0))
  PlainRepeated {
    f: g / (k - 1.0) / m,
    epsilon: plain_epsilon(groups),
    eta_squared: g / total,
    partial_eta_squared: g / (g + e),
    omega_squared: (g - (k - 1.0) * m) / (total + s / (n - 1.0)),
  }
}

// Box's formula, on the groups' covariance matrix.
fn plain_epsilon(groups: [List<F64>]) -> F64 {
  k = F64(groups.size)
  matrix = groups.map(a => groups.map(b => covariance(a, b)))
  diagonal = plain_mean(groups.map(values => plain_variance(values)))
  overall = plain_mean(matrix.flat_map(row => row))
  cells = matrix.sum(row => row.sum(cell => cell * cell))
  rows = matrix.sum(row => plain_mean(row).powi(2))
  (k * (diagonal - overall)).powi(2) / (k - 1.0) / (cells - 2.0 * k * rows + (k * overall).powi(2))
}

fn covariance(a: [F64], b: [F64]) -> F64 {
  products = List.filled_by(a.size, at => (a[at] - plain_mean(a)) * (b[at] - plain_mean(b)))
  products.sum() / F64(a.size - 1)
}

// What a caller asks for, in steps that suit values which fit an i8.
pub type Level = Int where 50 <= it <= 99
pub data Request { percent: Level, margin_steps: u8? }

pub fn Request.confidence(self) -> F64 { F64(@percent) / 100.0 }

pub fn Request.margin(self, scale: Scale = :difference) -> Margin? {
  steps = F64(try @margin_steps)
  Margin.of(if scale == :ratio { 1.125 + steps / 8.0 } else { 4.0 * steps })
}

// Checks every number of a comparison that's one of `family_size`.
pub fn expect_plain(
  found: Comparison,
  plain: PlainTest,
  request: Request,
  family_size: Int = 1,
  scale: Scale = :difference,
) {
  expect found.confidence == request.confidence() and found.margin == request.margin(scale)
  expect found.family_size == family_size
  expect agree(found.difference, plain.difference) and agree(found.standard_error, plain.error)
  expect agree(found.degrees_of_freedom, plain.degrees)

  family = F64(family_size)
  t = plain.difference / plain.error
  expect agree(found.t, t)
  expect agree(found.p_value, min(1.0, family * t_two_tails(t, plain.degrees)))

  // Each end of the interval is a difference that the test would only just reject.
  expect found.interval.low < found.interval.high
  for end in [found.interval.low, found.interval.high] {
    tails = t_two_tails((end - plain.difference) / plain.error, plain.degrees)
    expect agree(family * tails, 1.0 - request.confidence())
  }

  if request.margin(scale) is some(given) {
    margin = if scale == :ratio { given.ln() } else { given }
    above = t_upper_tail((plain.difference + margin) / plain.error, plain.degrees)
    below = t_upper_tail((margin - plain.difference) / plain.error, plain.degrees)
    expect found.equivalence_p_value is some(p) and agree(p, min(1.0, family * max(above, below)))
  } else {
    expect found.equivalence_p_value is none
  }

  d = plain.difference / plain.unit
  expect agree(found.cohens_d, d)
  expect agree(found.hedges_g, d * (1.0 - 3.0 / (4.0 * plain.unit_degrees - 1.0)))

  match scale {
    :difference => expect found.ratio is none and found.ratio_interval is none
    :ratio => expect_plain_ratio(found)
  }
}

// Checks what a comparison by ratio makes of its logarithms.
fn expect_plain_ratio(found: Comparison) {
  expect found.ratio is some(ratio) and agree(ratio.ln(), found.difference)

  ends = found.ratio_interval else panic("a comparison by ratio has the ratio's interval")
  expect agree(ends.low.ln(), found.interval.low) and agree(ends.high.ln(), found.interval.high)
  if found.margin is some(factor) and 1.0 / factor < ends.low and ends.high < factor {
    expect found.verdict == :equivalent
  } else {
    expect found.verdict == if ends.low <= 1.0 <= ends.high { :inconclusive } else { :different }
  }
}
