// The rules of NOTES.md in terms of the caller's own records, for the public calls' claims. None of
// this runs, and it calls none of the code that it judges.

import ./explanations { Explanation }
import ./scales { Scale }
import ./screening { Reason }

// Whether a finite value can be compared on this scale.
pub spec fn fits_scale(value: F64, scale: Scale) -> Bool { scale == :difference or value > 0.0 }

// What a test compares in place of a usable value.
pub spec fn on_scale(value: F64, scale: Scale) -> F64 {
  if scale == :ratio { value.ln() } else { value }
}

// Whether an explanation's words can be true of a comparison on this scale.
pub spec fn suits_scale(why: Explanation, scale: Scale) -> Bool {
  match why {
    :too_few_groups(_) | :too_few_values(_, _) | :too_few_pairs(_) | :too_few_subjects(_, _) => true
    :constant_groups | :constant_group(_) | :groups_too_small(_) => true
    :constant_differences | :constant_pair(_, _) | :out_of_range => scale == :difference
    :constant_ratios | :ratio_out_of_range | :too_many_not_positive(_, _, _) => scale == :ratio
  }
}

// All the records of a call, by what the caller's functions say of each, and what the call asks
// for. The terms for `paired` and `repeated` also take `keys`, which has each record's key.
pub spec data Study<G: Exact + Equal> {
  groups: List<G?>,
  values: List<F64?>,

  // The groups to compare, which may be repeated.
  named: List<G>,
  scale: Scale,
}

pub spec fn Study.compared(self) -> [G] { distinct(@named) }

// Why a record isn't usable, if it isn't. All four calls begin with this.
pub spec fn Study.screening_reason(self, group: G?, value: F64?) -> Reason? {
  known = group else return :no_group
  if not @named.has(known) { return :other_group }
  number = value else return :no_value
  if not number.is_finite() { return :not_finite }
  if fits_scale(number, @scale) { none } else { :not_positive }
}

// A group's usable values, or by ratio their logarithms.
pub spec fn Study.usable(self, group: G) -> [F64] { usable_values(group, @groups, @values, @scale) }

// How many usable values each group has.
pub spec fn Study.sizes(self) -> [Int] { @compared().map(group => @usable(group).size) }

// A group's finite values, whatever their signs and keys.
pub spec fn Study.finite(self, group: G) -> [F64] {
  usable_values(group, @groups, @values, :difference)
}

// Whether the record at `at` is usable, and has `key`.
pub spec fn Study.offers<G: Exact + Equal, K: Exact + Equal>(
  self,
  keys: [K?],
  at: Int,
  key: K,
) -> Bool {
  0 <= at < min(@groups.size, min(@values.size, keys.size))
    and @screening_reason(@groups[at], @values[at]) is none
    and keys[at] == key
}

// Whether `key` is on two usable records of one group.
pub spec fn Study.is_ambiguous<G: Exact + Equal, K: Exact + Equal>(
  self,
  keys: [K?],
  key: K,
) -> Bool {
  any i in 0..@groups.size {
    any j in 0..i {
      @offers(keys, i, key) and @offers(keys, j, key) and @groups[i] == @groups[j]
    }
  }
}

// Whether `key` is on a usable record outside `group`.
pub spec fn Study.has_partner<G: Exact + Equal, K: Exact + Equal>(
  self,
  keys: [K?],
  group: G?,
  key: K,
) -> Bool {
  any i in 0..@groups.size { @offers(keys, i, key) and @groups[i] != group }
}

// Why the record at `at` is excluded from `paired`, if it is.
pub spec fn Study.paired_reason<G: Exact + Equal, K: Exact + Equal>(
  self,
  keys: [K?],
  at: Int,
) -> Reason? {
  require 0 <= at < min(@groups.size, min(@values.size, keys.size))

  if @screening_reason(@groups[at], @values[at]) is some(reason) { return reason }
  key = keys[at] else return :no_key
  if @is_ambiguous(keys, key) { return :ambiguous_key }
  if @has_partner(keys, @groups[at], key) { none } else { :no_partner }
}

// The first record's value minus the second's, or by ratio their logarithms, if the two are a pair.
pub spec fn Study.change<G: Exact + Equal, K: Exact + Equal>(
  self,
  keys: [K?],
  first: Int,
  second: Int,
) -> F64? {
  key = try try keys.get(first)
  if not (@offers(keys, first, key) and @offers(keys, second, key)) { return none }
  if @is_ambiguous(keys, key) or @compared().size != 2 { return none }
  if @groups[first] != @compared()[0] or @groups[second] != @compared()[1] { return none }
  on_scale(try @values[first], @scale) - on_scale(try @values[second], @scale)
}

// Whether there are two pairs that don't differ by the same amount.
pub spec fn Study.has_varying_changes<G: Exact + Equal, K: Exact + Equal>(
  self,
  keys: [K?],
) -> Bool {
  any a in 0..keys.size {
    any b in 0..keys.size {
      any c in 0..keys.size {
        any d in 0..keys.size {
          @change(keys, a, b) is some(x) and @change(keys, c, d) is some(y) and x != y
        }
      }
    }
  }
}

// Whether `key` is on exactly one usable record of every group that's compared.
pub spec fn Study.is_complete<G: Exact + Equal, K: Exact + Equal>(
  self,
  keys: [K?],
  key: K,
) -> Bool {
  not @is_ambiguous(keys, key) and every group in @compared() {
    any at in 0..@groups.size { @offers(keys, at, key) and @groups[at] == group }
  }
}

// Why the record at `at` is excluded from `repeated`, if it is.
pub spec fn Study.repeated_reason<G: Exact + Equal, K: Exact + Equal>(
  self,
  keys: [K?],
  at: Int,
) -> Reason? {
  require 0 <= at < min(@groups.size, min(@values.size, keys.size))

  if @screening_reason(@groups[at], @values[at]) is some(reason) { return reason }
  key = keys[at] else return :no_key
  if @is_ambiguous(keys, key) { return :ambiguous_key }
  if @is_complete(keys, key) { none } else { :incomplete_subject }
}

// Whether `subjects` has each complete subject once, and no others.
pub spec fn Study.has_subjects<G: Exact + Equal, K: Exact + Equal>(
  self,
  keys: [K?],
  subjects: [K],
) -> Bool {
  subjects.all_distinct(key => key)
    and (every key in subjects { @is_complete(keys, key) })
    and every maybe_key in keys {
      if maybe_key is some(key) and @is_complete(keys, key) { subjects.has(key) }
    }
}

// Whether `values` are those subjects' values in `group`, in the same order.
pub spec fn Study.has_values<G: Exact + Equal, K: Exact + Equal>(
  self,
  keys: [K?],
  group: G,
  subjects: [K],
  values: [F64],
) -> Bool {
  values.size == subjects.size and every i, key in subjects {
    any at in 0..@groups.size {
      @offers(keys, at, key) and @groups[at] == group and identical(@values[at], some(values[i]))
    }
  }
}

// The usable values of the group that's `wanted`, given each record's group and value. By ratio,
// it gives their logarithms.
pub spec fn usable_values<G: Exact + Equal>(
  wanted: G,
  groups: [G?],
  values: [F64?],
  scale: Scale,
) -> [F64] {
  if groups.size == 0 or groups.size != values.size { return [] }
  last = groups.size - 1
  earlier = usable_values(wanted, groups[..last], values[..last], scale)
  if groups[last] == wanted
      and values[last] is some(value)
      and value.is_finite()
      and fits_scale(value, scale) {
    earlier + [on_scale(value, scale)]
  } else {
    earlier
  }
}

pub spec fn count_not_positive(values: [F64]) -> Int { values.count(value => value <= 0.0) }

// Whether a group is compared by ratio, and over a third of its finite values are zero or negative.
pub spec fn Study.is_past_zero_limit(self, group: G) -> Bool {
  @scale == :ratio and 3 * count_not_positive(@finite(group)) > @finite(group).size
}

pub spec fn Study.is_inside_zero_limit(self) -> Bool {
  every group in @compared() { not @is_past_zero_limit(group) }
}

// Whether a group is past that limit, and `count` and `total` are those of the first that is.
pub spec fn Study.explains_zero_limit(self, count: Int, total: Int) -> Bool {
  groups = @compared()
  any at in 0..groups.size {
    @is_past_zero_limit(groups[at])
      and count == count_not_positive(@finite(groups[at]))
      and total == @finite(groups[at]).size
      and every earlier in 0..at { not @is_past_zero_limit(groups[earlier]) }
  }
}

// Each group once, in the order that they're first named.
pub spec fn distinct<G: Exact + Equal>(named: [G]) -> [G] {
  claim result.size <= named.size and result.all_distinct(group => group)
  claim (every group in named { result.has(group) }) and every group in result { named.has(group) }
  claim if named.size == 2 and named[0] != named[1] { identical(result, named) }

  if named.size == 0 { return [] }
  last = named.size - 1
  earlier = distinct(named[..last])
  if named[..last].has(named[last]) { earlier } else { earlier + [named[last]] }
}

pub spec data Fraction { numerator: Int, denominator: Int }

pub spec fn Fraction.is_over_half(self) -> Bool { 2 * @numerator > @denominator }

// The sum of 1/n² over the sizes.
pub spec fn inverse_squares(sizes: [Int]) -> Fraction {
  claim result.denominator >= 0

  n = sizes.last() else return Fraction { numerator: 0, denominator: 1 }
  earlier = inverse_squares(sizes[..sizes.size - 1])
  Fraction {
    numerator: earlier.numerator * (n * n) + earlier.denominator,
    denominator: earlier.denominator * (n * n),
  }
}

// Whether there are seven or more groups, and 1/n² adds up to over one half.
pub spec fn is_past_welch_limit(sizes: [Int]) -> Bool {
  sizes.size >= 7 and inverse_squares(sizes).is_over_half()
}

pub spec fn varies(values: [F64]) -> Bool {
  any value in values { value != values[0] }
}

// Whether the values line up in pairs that don't all differ by the same amount.
pub spec fn changes_vary(firsts: [F64], seconds: [F64]) -> Bool {
  firsts.size == seconds.size
    and any at in 0..firsts.size { firsts[at] - seconds[at] != firsts[0] - seconds[0] }
}

// Whether a standard deviation is more than ten machine epsilons of `value`.
pub spec fn exceeds_rounding(deviation: F64, value: F64) -> Bool {
  claim if result { deviation > 0.0 }

  deviation > 2.220446049250313e-15 * value.abs()
}

// Whether values with this standard deviation vary by more than rounding does in any of them.
pub spec fn varies_beyond_rounding(values: [F64], deviation: F64) -> Bool {
  varies(values) and every value in values { exceeds_rounding(deviation, value) }
}

pub proof fn smaller_values_round_less(deviation: F64, magnitude: F64, value: F64) {
  require exceeds_rounding(deviation, magnitude), value.abs() <= magnitude

  claim exceeds_rounding(deviation, value)
}
