expect Roster<Int>.new([20, 10, 20]).names() == ["20", "10"]

fn fate(group: Int?, value: F64?) -> Fate {
  Roster<Int>.new([20, 10, 20]).fate_of(group, value, :difference)
}

expect fate(20, 1.5) == :used(Reading { group: 0, value: 1.5 })
expect fate(10, 0.0) == :used(Reading { group: 1, value: 0.0 })

test fate {
  none, none         => :excluded(:no_group)
  30, none           => :excluded(:other_group)
  10, none           => :excluded(:no_value)
  10, F64.nan()      => :excluded(:not_finite)
  10, F64.infinity() => :excluded(:not_finite)
}

fn ratio_fate(group: Int?, value: F64?) -> Fate {
  Roster<Int>.new([20, 10]).fate_of(group, value, :ratio)
}

test ratio_fate {
  none, 0.0           => :excluded(:no_group)
  30, 0.0             => :excluded(:other_group)
  10, none            => :excluded(:no_value)
  10, F64.nan()       => :excluded(:not_finite)
  10, -F64.infinity() => :excluded(:not_finite)
  10, -1.0            => :not_positive(1)
  10, -0.0            => :not_positive(1)
  10, 0.0             => :not_positive(1)
}

expect ratio_fate(10, 1.0) == :used(Reading { group: 1, value: 0.0 })
expect ratio_fate(10, 5e-324) == :used(Reading { group: 1, value: -744.4400719213812 })

test "values go to their groups, and the rest are listed by position" {
  fates = [fate(10, 1.0), fate(30, 2.0), fate(20, 3.0), fate(10, none), fate(10, 5.0)]
  expect count_used(fates) == 3
  expect values_by_group(fates, 2) == [[3.0], [1.0, 5.0]]
  expect exclusions(fates)
    == [Exclusion { index: 1, reason: :other_group }, Exclusion { index: 3, reason: :no_value }]
}

expect exclusions([ratio_fate(10, 1.0), ratio_fate(20, 0.0)])
  == [Exclusion { index: 1, reason: :not_positive }]
