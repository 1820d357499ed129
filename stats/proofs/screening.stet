// A lemma that takes the values of a group from its fates back to the caller's records.

part of screening

// Whether the records that are used at `position` are just the usable ones of the `wanted` group.
pub spec fn gathers<G: Exact + Equal>(
  fates: [Fate],
  position: Int,
  wanted: G,
  groups: [G?],
  values: [F64?],
  scale: Scale,
) -> Bool {
  fates.size == groups.size == values.size and every at, fate in fates {
    if fate is :used(reading) and reading.group == position {
      groups[at] == wanted
        and values[at] is some(value)
        and value.is_finite()
        and fits_scale(value, scale)
        and identical(reading.value, on_scale(value, scale))
    } else {
      not (groups[at] == wanted
        and values[at] is some(value)
        and value.is_finite()
        and fits_scale(value, scale))
    }
  }
}

pub proof fn values_agree<G: Exact + Equal>(
  fates: [Fate],
  position: Int,
  wanted: G,
  groups: [G?],
  values: [F64?],
  scale: Scale,
) {
  require gathers(fates, position, wanted, groups, values, scale)
  decreases fates.size

  claim identical(values_in(fates, position), usable_values(wanted, groups, values, scale))

  if fates.size > 0 {
    last = fates.size - 1
    values_agree(fates[..last], position, wanted, groups[..last], values[..last], scale)
  }
}
