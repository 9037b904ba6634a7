// How much of a study has data.
import ../rules/design { Design, Factor }
import ../rules/nesting { holder }
import ./checking { Value }

pub fn missing_count(values: [Value]) -> Size { values.count(value => value == :missing) }

// Whether this unit of the tier `given_to` has a measurement in the group. A number has no groups,
// so any measurement will do.
pub spec fn has_data(
  design: Design,
  values: [Value],
  factor: Factor,
  group: Int,
  unit: Int,
) -> Bool {
  any row in 0..values.size { is_data_for(design, values, factor, group, unit, row) }
}

spec fn is_data_for(
  design: Design,
  values: [Value],
  factor: Factor,
  group: Int,
  unit: Int,
  row: Int,
) -> Bool {
  (tiers, innermost) = (design.nesting.tiers, design.nesting.tiers.size - 1)
  values.get(row) is some(:category | :number(_))
    and holder(tiers, innermost, row, factor.given_to) == unit
    and (not factor.has_groups()
      or factor.assignment.get(holder(tiers, innermost, row, factor.tier)) == group)
}

pub fn units_with_data(design: Design, values: [Value], factor: Factor, group: Size) -> Size {
  // A tray or a person counts once, however many rows it has.
  claim result == range_list(0, design.nesting.size_of(factor.given_to))
    .count(unit => has_data(design, values, factor, group, unit))

  nesting = design.nesting
  var is_counted = List.filled(nesting.size_of(factor.given_to), false)
  for row, value in values {
    if value == :missing or (factor.has_groups() and group_of(design, factor, row) != group) {
      continue
    }

    is_counted[nesting.ancestor(nesting.innermost(), row, factor.given_to)] = true
  }

  is_counted.count(it => it)
}

pub fn group_of(design: Design, factor: Factor, row: Size) -> Size {
  factor.assignment[design.nesting.ancestor(design.nesting.innermost(), row, factor.tier)]
}

// Times are taken as groups only if there's nothing else to compare.
pub fn is_compared(design: Design, factor: Factor) -> Bool {
  factor.has_named_groups() or (factor.kind == :time and design.factors.size == 1)
}

pub fn has_thin_group(design: Design, values: [Value]) -> Bool {
  design.factors.any(factor => is_compared(design, factor) and is_thin(design, values, factor))
}

fn is_thin(design: Design, values: [Value], factor: Factor) -> Bool {
  for group in 0..factor.groups.size {
    if units_with_data(design, values, factor, group) < 2 { return true }
  }

  false
}

// How many measurements each unit of a tier has, leaving out those that have none.
pub fn measurements_in_each(design: Design, values: [Value], tier: Size) -> List<Int> {
  nesting = design.nesting
  var counts = List.filled(nesting.size_of(tier), 0)
  for row, value in values {
    if value != :missing {
      counts[nesting.ancestor(nesting.innermost(), row, tier)] += 1
    }
  }

  counts.filter(count => count > 0)
}
