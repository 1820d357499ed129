// The rules of NOTES.md in terms of the caller's own records, for the public calls' claims. None of
// this runs, and it calls none of the code that it judges.

import ./explanations { Explanation }
import ./scales { Scale }
import ./screening { Reason }

// Whether a finite value can be compared on this scale.
pub spec fn fits_scale(value: F64, scale: Scale) -> Bool { scale == :difference or value > 0.0 }

// What a test compares in place of a usable value.
pub spec fn on_scale(value: F64, scale: Scale) -> F64 {
  if scale == :ratio { value.ln() } else { value }
}

// Whether an explanation's words can be true of a comparison on this scale.
pub spec fn suits_scale(why: Explanation, scale: Scale) -> Bool {
  match why {
    :too_few_groups(_) | :too_few_values(_, _) | :too_few_pairs(_) | :too_few_subjects(_, _) => true
    :constant_groups | :constant_group(_) | :groups_too_small(_) => true
    :constant_differences | :constant_pair(_, _) | :out_of_range => scale == :difference
    :constant_ratios | :ratio_out_of_range | :too_many_not_positive(_, _, _) => scale == :ratio
  }
}

// Why a record is excluded from an analysis of variance, if it is.
pub spec fn anova_reason<G: Exact + Equal>(group: G?, value: F64?) -> Reason? {
  if group is none { return :no_group }
  number = value else return :no_value
  if number.is_finite() { none } else { :not_finite }
}

// The same for an unpaired test of `first` and `second`.
pub spec fn unpaired_reason<G: Exact + Equal>(
  group: G?,
  value: F64?,
  first: G,
  second: G,
  scale: Scale,
) -> Reason? {
  if group is some(known) and known != first and known != second { return :other_group }
  if anova_reason(group, value) is some(reason) { return reason }
  if value is some(number) and not fits_scale(number, scale) { :not_positive } else { none }
}

// All the records of a paired test, by what the caller's functions say of each.
pub spec data Columns<G: Exact + Equal, K: Exact + Equal> {
  groups: List<G?>,
  values: List<F64?>,
  keys: List<K?>,
  first: G,
  second: G,
  scale: Scale,
}

// Whether the record at `at` is usable, and has `key`.
pub spec fn Columns.offers(self, at: Int, key: K) -> Bool {
  0 <= at < min(@groups.size, min(@values.size, @keys.size))
    and unpaired_reason(@groups[at], @values[at], @first, @second, @scale) is none
    and @keys[at] == key
}

// Whether `key` is on two usable records of one group.
pub spec fn Columns.is_ambiguous(self, key: K) -> Bool {
  any i in 0..@groups.size {
    any j in 0..i {
      @offers(i, key) and @offers(j, key) and @groups[i] == @groups[j]
    }
  }
}

// Whether `key` is on a usable record outside `group`.
pub spec fn Columns.has_partner(self, group: G?, key: K) -> Bool {
  any i in 0..@groups.size { @offers(i, key) and @groups[i] != group }
}

// Why one of the records is excluded from a paired test, if it is.
pub spec fn Columns.paired_reason(self, group: G?, value: F64?, maybe_key: K?) -> Reason? {
  if unpaired_reason(group, value, @first, @second, @scale) is some(reason) { return reason }
  key = maybe_key else return :no_key
  if @is_ambiguous(key) { return :ambiguous_key }
  if @has_partner(group, key) { none } else { :no_partner }
}

// The first record's value minus the second's, or by ratio their logarithms, if the two are a pair.
pub spec fn Columns.change(self, first: Int, second: Int) -> F64? {
  key = try try @keys.get(first)
  if not (@offers(first, key) and @offers(second, key)) or @is_ambiguous(key) { return none }
  if @groups[first] != @first or @groups[second] != @second or @first == @second { return none }
  on_scale(try @values[first], @scale) - on_scale(try @values[second], @scale)
}

// Whether there are two pairs that don't differ by the same amount.
pub spec fn Columns.has_varying_changes(self) -> Bool {
  any a in 0..@keys.size {
    any b in 0..@keys.size {
      any c in 0..@keys.size {
        any d in 0..@keys.size {
          @change(a, b) is some(x) and @change(c, d) is some(y) and x != y
        }
      }
    }
  }
}

// All the records of a repeated-measures analysis, by what the caller's functions say of each.
pub spec data Study<G: Exact + Equal, K: Exact + Equal> {
  groups: List<G?>,
  values: List<F64?>,
  keys: List<K?>,
}

// Whether the record at `at` is usable, and has `key`.
pub spec fn Study.offers(self, at: Int, key: K) -> Bool {
  0 <= at < min(@groups.size, min(@values.size, @keys.size))
    and anova_reason(@groups[at], @values[at]) is none
    and @keys[at] == key
}

// Whether `key` is on two usable records of one group.
pub spec fn Study.is_ambiguous(self, key: K) -> Bool {
  any i in 0..@groups.size {
    any j in 0..i {
      @offers(i, key) and @offers(j, key) and @groups[i] == @groups[j]
    }
  }
}

// Whether `key` is on exactly one usable record of every group that any record names.
pub spec fn Study.is_complete(self, key: K) -> Bool {
  not @is_ambiguous(key) and every group in @groups {
    group is none or any at in 0..@groups.size { @offers(at, key) and @groups[at] == group }
  }
}

// Why one of the records is excluded, if it is.
pub spec fn Study.reason(self, group: G?, value: F64?, maybe_key: K?) -> Reason? {
  if anova_reason(group, value) is some(reason) { return reason }
  key = maybe_key else return :no_key
  if @is_ambiguous(key) { return :ambiguous_key }
  if @is_complete(key) { none } else { :incomplete_subject }
}

// Whether `subjects` has each complete subject once, and no others.
pub spec fn Study.has_subjects(self, subjects: [K]) -> Bool {
  subjects.all_distinct(key => key)
    and (every key in subjects { @is_complete(key) })
    and every maybe_key in @keys {
      if maybe_key is some(key) and @is_complete(key) { subjects.has(key) }
    }
}

// Whether `values` are those subjects' values in `group`, in the same order.
pub spec fn Study.has_values(self, group: G, subjects: [K], values: [F64]) -> Bool {
  values.size == subjects.size and every i, key in subjects {
    any at in 0..@groups.size {
      @offers(at, key) and @groups[at] == group and identical(@values[at], some(values[i]))
    }
  }
}

// The usable values of the group that's `wanted`, given each record's group and value. By ratio,
// it gives their logarithms.
pub spec fn usable_values<G: Exact + Equal>(
  wanted: G,
  groups: [G?],
  values: [F64?],
  scale: Scale,
) -> [F64] {
  if groups.size == 0 or groups.size != values.size { return [] }
  last = groups.size - 1
  earlier = usable_values(wanted, groups[..last], values[..last], scale)
  if groups[last] == wanted
      and values[last] is some(value)
      and value.is_finite()
      and fits_scale(value, scale) {
    earlier + [on_scale(value, scale)]
  } else {
    earlier
  }
}

// The finite values of the group that's `wanted`, whatever their signs and keys.
pub spec fn finite_values<G: Exact + Equal>(wanted: G, groups: [G?], values: [F64?]) -> [F64] {
  usable_values(wanted, groups, values, :difference)
}

pub spec fn count_not_positive(values: [F64]) -> Int { values.count(value => value <= 0.0) }

// Whether a group is compared by ratio, and over a third of its finite values are zero or negative.
pub spec fn is_past_zero_limit(finite: [F64], scale: Scale) -> Bool {
  scale == :ratio and 3 * count_not_positive(finite) > finite.size
}

// Whether a group is past that limit, and `count` and `total` are those of the first that is.
pub spec fn explains_zero_limit(
  count: Int,
  total: Int,
  firsts: [F64],
  seconds: [F64],
  scale: Scale,
) -> Bool {
  finite = if is_past_zero_limit(firsts, scale) { firsts } else { seconds }
  is_past_zero_limit(finite, scale) and count == count_not_positive(finite) and total == finite.size
}

// Each group once, in the order that they're first named.
pub spec fn distinct<G: Exact + Equal>(named: [G]) -> [G] {
  if named.size == 0 { return [] }
  last = named.size - 1
  earlier = distinct(named[..last])
  if named[..last].has(named[last]) { earlier } else { earlier + [named[last]] }
}

pub spec data Fraction { numerator: Int, denominator: Int }

pub spec fn Fraction.is_over_half(self) -> Bool { 2 * @numerator > @denominator }

// The sum of 1/n² over the sizes.
pub spec fn inverse_squares(sizes: [Int]) -> Fraction {
  claim result.denominator >= 0

  n = sizes.last() else return Fraction { numerator: 0, denominator: 1 }
  earlier = inverse_squares(sizes[..sizes.size - 1])
  Fraction {
    numerator: earlier.numerator * (n * n) + earlier.denominator,
    denominator: earlier.denominator * (n * n),
  }
}

// Whether there are seven or more groups, and 1/n² adds up to over one half.
pub spec fn is_past_welch_limit(sizes: [Int]) -> Bool {
  sizes.size >= 7 and inverse_squares(sizes).is_over_half()
}

pub spec fn varies(values: [F64]) -> Bool {
  any value in values { value != values[0] }
}

// Whether the values line up in pairs that don't all differ by the same amount.
pub spec fn changes_vary(firsts: [F64], seconds: [F64]) -> Bool {
  firsts.size == seconds.size
    and any at in 0..firsts.size { firsts[at] - seconds[at] != firsts[0] - seconds[0] }
}

// Whether a standard deviation is more than ten machine epsilons of `value`.
pub spec fn exceeds_rounding(deviation: F64, value: F64) -> Bool {
  claim if result { deviation > 0.0 }

  deviation > 2.220446049250313e-15 * value.abs()
}

// Whether values with this standard deviation vary by more than rounding does in any of them.
pub spec fn varies_beyond_rounding(values: [F64], deviation: F64) -> Bool {
  varies(values) and every value in values { exceeds_rounding(deviation, value) }
}

pub proof fn smaller_values_round_less(deviation: F64, magnitude: F64, value: F64) {
  require exceeds_rounding(deviation, magnitude), value.abs() <= magnitude

  claim exceeds_rounding(deviation, value)
}
