// Why there's no verdict. The tests fail with one of these, and a report holds it.

pub type Explanation =
  | too_few_groups(Size)        // How many distinct groups there are.
  | too_few_values(Text, Size)  // A group's name, and how many usable values it has.
  | too_few_pairs(Size)
  | constant_groups
  | constant_group(Text)  // Its name. Only Welch's analysis of variance needs every group to vary.
  | constant_differences
  | out_of_range

Explanation is Shown {
  fn text(self) -> Text {
    match self {
      :too_few_groups(count) =>
        "found {count.with_noun("group", "groups")}, and a test needs at least 2"
      :too_few_values(group, size) =>
        "{group} has {size.with_noun("usable value", "usable values")}, and a test needs at least 2"
      :too_few_pairs(count) =>
        "found {count.with_noun("complete pair", "complete pairs")}, and a test needs at least 2"
      :constant_groups =>
        "the values don't vary within any group, so there's no noise to judge a difference against"
      :constant_group(group) =>
        "{group} doesn't vary, and Welch's analysis of variance needs every group to"
      :constant_differences =>
        "every pair differs by the same amount, so there's no noise to judge it against"
      :out_of_range =>
        "the results would be too large or too small for floating point, so use other units"
    }
  }
}
