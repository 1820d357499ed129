// Where Welch's analysis stops being trusted. Its p value is an approximation, which comes out far
// too small for many small groups.

part proofs/welch_limit

import big { Nat }
import ./rules { Fraction, inverse_squares, is_past_welch_limit }

// Whether there are seven or more groups, and 1/n² adds up to over one half. The sum is an exact
// fraction, since floats could round it across the limit, as for 50 groups of 10.
pub fn are_too_small(sizes: [Size]) -> Bool {
  require every size in sizes { size > 0 }

  claim result == is_past_welch_limit(sizes)

  if sizes.size < 7 { return false }
  var numerator = Nat.zero(), denominator = Nat.from_u64(1)
  for at, size in sizes {
    // The fraction is the sum over the groups so far.
    invariant equals_fraction(inverse_squares(sizes[..at]), numerator.value(), denominator.value())

    // It's still inside the limit, or the loop would have returned.
    invariant not inverse_squares(sizes[..at]).is_over_half()

    n = Nat.from_u64(u64(size))
    square = n.mul(n)
    share = denominator.div_rem(square) else panic("no group is empty")
    proof adding_keeps_equal(sizes, at, numerator.value(), denominator.value())

    // The denominator grows at most once for each different size, however many groups have it.
    if share.remainder.is_zero() {
      numerator = numerator.add(share.quotient)
    } else {
      numerator = numerator.mul(square).add(denominator)
      denominator = denominator.mul(square)
    }

    proof equal_sums_compare_alike(
      inverse_squares(sizes[..at + 1]),
      numerator.value(),
      denominator.value(),
    )
    if numerator.add(numerator).compare(denominator) > 0 {
      proof stays_over_half(sizes, at + 1)
      return true
    }
  }

  false
}
