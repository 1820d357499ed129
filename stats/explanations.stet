// Why there's no verdict. The tests fail with one of these, and a report holds it.

pub type Explanation =
  | too_few_values(Text, Size)  // A group's name, and how many usable values it has.
  | out_of_range

Explanation is Shown {
  fn text(self) -> Text {
    match self {
      :too_few_values(group, size) =>
        "{group} has {size.with_noun("usable value", "usable values")}, and a test needs at least 2"
      :out_of_range =>
        "the results would be too large or too small for floating point, so use other units"
    }
  }
}
