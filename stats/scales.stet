// Whether groups are compared by subtracting their means, or by dividing their geometric means.

pub type Scale = difference | ratio

// The number that's tested in place of a value.
internal fn Scale.transform(self, value: F64) -> F64 {
  match self {
    :difference => value
    :ratio => value.ln()
  }
}

// Transformed values are rounded at least as coarsely as a number of this size. A value's last
// digit moves its logarithm by about a machine epsilon, however close to zero that logarithm is.
internal fn Scale.least_magnitude(self) -> F64 {
  match self {
    :difference => 0.0
    :ratio => 1.0
  }
}

// The difference or the ratio of groups that are alike.
internal fn Scale.parity(self) -> F64 {
  match self {
    :difference => 0.0
    :ratio => 1.0
  }
}

// A margin reaches from this up to itself.
internal fn Scale.lower_limit(self, margin: F64) -> F64 {
  match self {
    :difference => -margin
    :ratio => 1.0 / margin
  }
}
