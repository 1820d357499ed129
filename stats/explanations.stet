// Why there's no verdict. The tests fail with one of these, and a report holds it.

import ./scales { Scale }

pub type Explanation =
  | too_few_groups(Size)        // How many distinct groups there are.
  | too_few_values(Text, Size)  // A group's name, and how many usable values it has.
  | too_few_pairs(Size)
  | constant_groups
  | constant_group(Text)  // Its name. Only Welch's tests need every group to vary.
  | constant_differences
  | out_of_range
  | groups_too_small(Size)  // How many groups there are. Only Welch's analysis has this limit.
  | too_few_subjects(Size, Size)  // How many complete subjects there are, and how many groups.
  | constant_pair(Text, Text)  // The names of two groups whose differences are constant.

  // Only by ratio: a group's name, how many of its finite values are zero or less, and of how many.
  | too_many_not_positive(Text, Size, Size)
  | constant_ratios     // By ratio, in place of `constant_differences`.
  | ratio_out_of_range  // By ratio, in place of `out_of_range`.

pub table constant_changes(scale: Scale) -> Explanation {
  :difference => :constant_differences
  :ratio      => :constant_ratios
}

pub table past_floats(scale: Scale) -> Explanation {
  :difference => :out_of_range
  :ratio      => :ratio_out_of_range
}

Explanation is Shown {
  fn text(self) -> Text {
    match self {
      :too_few_groups(count) =>
        "found {count.with_noun("group", "groups")}, and a test needs at least 2"
      :too_few_values(group, size) =>
        "{group} has {size.with_noun("usable value", "usable values")}, and a test needs at least 2"
      :too_few_pairs(count) =>
        "found {count.with_noun("complete pair", "complete pairs")}, and a test needs at least 2"
      :constant_groups =>
        "no group varies by more than rounding in the largest value, so the noise can't be measured"
      :constant_group(group) => "{group} doesn't vary by more than rounding in its largest value, "
        + "and Welch's test needs every group to"
      :constant_differences =>
        "the pairs' differences don't vary by more than rounding in the largest value, "
          + "so the noise can't be measured"
      :out_of_range =>
        "the results would be too large or too small for floating point, so use other units"
      :groups_too_small(count) =>
        "Welch's analysis can't be trusted on {count} groups this small, so measure more values, "
          + "compare fewer groups, or assume equal variances if that's fair"
      :too_few_subjects(count, groups) =>
        "found {count.with_noun("subject", "subjects")} with one value in each of the "
          + "{groups.with_noun("group", "groups")}, and a test needs at least 2"
      :constant_pair(first, second) =>
        "the differences between {first} and {second} don't vary by more than rounding in their "
          + "largest value, so the noise can't be measured"
      :too_many_not_positive(group, count, total) =>
        "{group} has {count.with_commas()} of its {total.with_commas()} values at zero or below, "
          + "and a test by ratio allows at most a third"
      :constant_ratios =>
        "the pairs' ratios don't vary by more than rounding, so the noise can't be measured"
      :ratio_out_of_range =>
        "the results would be too large or too small for floating point, in any units"
    }
  }
}
