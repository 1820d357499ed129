// Lemmas that tie the running sum of 1/n² to the rule's, which has another denominator.

part of welch_limit

spec fn equals_fraction(sum: Fraction, numerator: Int, denominator: Int) -> Bool {
  sum.denominator > 0
    and denominator > 0
    and numerator * sum.denominator == sum.numerator * denominator
}

proof fn adding_keeps_equal(sizes: [Int], at: Int, numerator: Int, denominator: Int) {
  require 0 <= at < sizes.size, sizes[at] > 0
  require equals_fraction(inverse_squares(sizes[..at]), numerator, denominator)

  spec square = sizes[at] * sizes[at]
  spec sum = inverse_squares(sizes[..at + 1])

  claim equals_fraction(sum, numerator * square + denominator, denominator * square)
  claim if denominator % square == 0 {
    equals_fraction(sum, numerator + denominator / square, denominator)
  }
}

proof fn equal_sums_compare_alike(sum: Fraction, numerator: Int, denominator: Int) {
  require equals_fraction(sum, numerator, denominator)

  claim sum.is_over_half() == (2 * numerator > denominator)
}

proof fn stays_over_half(sizes: [Int], count: Int) {
  require 0 <= count <= sizes.size, every size in sizes { size > 0 }
  require inverse_squares(sizes[..count]).is_over_half()
  decreases sizes.size - count

  claim inverse_squares(sizes).is_over_half()

  if count < sizes.size { stays_over_half(sizes, count + 1) }
}
