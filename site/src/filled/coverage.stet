// How much of a study has data.
import ../rules/design {
  Design, Factor, combination_count, combination_of, dividers, numbered, recipients, ways,
}
import ../rules/nesting { Tier, holder, units_in }
import ./checking { Filled, Value }
import ./grouping { is_regrouped }

pub fn missing_count(values: [Value]) -> Size { values.count(value => value == :missing) }

// Whether this unit of the tier `given_to` has a measurement in the group. A number has no groups,
// so any measurement will do.
pub spec fn has_data(
  design: Design,
  values: [Value],
  factor: Factor,
  group: Int,
  unit: Int,
) -> Bool {
  any row in 0..values.size { is_data_for(design, values, factor, group, unit, row) }
}

spec fn is_data_for(
  design: Design,
  values: [Value],
  factor: Factor,
  group: Int,
  unit: Int,
  row: Int,
) -> Bool {
  (tiers, innermost) = (design.nesting.tiers, design.nesting.tiers.size - 1)
  values.get(row) is some(:category | :number(_))
    and holder(tiers, innermost, row, factor.given_to) == unit
    and (not factor.has_groups()
      or factor.assignment.get(holder(tiers, innermost, row, factor.tier)) == group)
}

pub spec fn counted(design: Design, values: [Value], factor: Factor, group: Int) -> Int {
  range_list(0, units_in(design.nesting.tiers, factor.given_to))
    .count(unit => has_data(design, values, factor, group, unit))
}

pub fn units_with_data(design: Design, values: [Value], factor: Factor, group: Size) -> Size {
  // A tray or a person counts once, however many rows it has.
  claim result == counted(design, values, factor, group)

  nesting = design.nesting
  var is_counted = List.filled(nesting.size_of(factor.given_to), false)
  for row, value in values {
    invariant every unit in 0..is_counted.size {
      is_counted[unit]
        == any done in 0..row { is_data_for(design, values, factor, group, unit, done) }
    }

    if value is :missing or (factor.has_groups() and design.group_of(factor, row) != group) {
      continue
    }

    is_counted[nesting.unit_of(row, factor.given_to)] = true
  }

  is_counted.count(it => it)
}

// A group never has more units with data than its sample size.
pub proof fn data_add_no_units(design: Design, values: [Value], factor: Factor, group: Size) {
  require design.factors.has(factor) and factor.has_groups()
  claim counted(design, values, factor, group) <= recipients(design.nesting, factor, group)

  spec tiers = design.nesting.tiers
  prove every row in 0..values.size {
    holder(tiers, tiers.size - 1, row, factor.given_to) == holder(
      tiers,
      factor.tier,
      holder(tiers, tiers.size - 1, row, factor.tier),
      factor.given_to,
    )
  } by {
    holders_nest(tiers, tiers.size - 1, row, factor.tier, factor.given_to)
  }
}

// Nor does it when the groups are taken from her table, and the sample size from her answers.
pub proof fn own_groups_add_no_units(design: Design, filled: Filled, index: Size, group: Size) {
  require is_regrouped(design, filled.design)
  require index < design.factors.size and design.factors[index].has_groups()
  claim counted(filled.design, filled.values, filled.design.factors[index], group)
    <= recipients(design.nesting, design.factors[index], group)

  data_add_no_units(filled.design, filled.values, filled.design.factors[index], group)
}

proof fn holders_nest(tiers: [Tier], tier: Int, unit: Int, middle: Int, outer: Int) {
  require 0 <= outer <= middle <= tier < tiers.size
  claim holder(tiers, tier, unit, outer)
    == holder(tiers, middle, holder(tiers, tier, unit, middle), outer)

  if middle < tier {
    holders_nest(tiers, tier - 1, tiers[tier].parents.get(unit) else 0, middle, outer)
  }
}

// Whether this outermost unit has a measurement anywhere inside it.
spec fn is_measured(design: Design, values: [Value], unit: Int) -> Bool {
  tiers = design.nesting.tiers
  any row in 0..values.size {
    values[row] is not :missing and holder(tiers, tiers.size - 1, row, 0) == unit
  }
}

pub spec fn outermost_counted(design: Design, values: [Value]) -> Int {
  range_list(0, units_in(design.nesting.tiers, 0)).count(unit => is_measured(design, values, unit))
}

// How many outermost units have data, and the combination of groups with this number.
pub spec fn combination_counted(design: Design, values: [Value], combination: Int) -> Int {
  range_list(0, units_in(design.nesting.tiers, 0)).count(
    unit => is_measured(design, values, unit) and numbered(dividers(design, 0), unit) == combination
  )
}

// How many outermost units have data, in each combination of their groups. With no such groups,
// there's one combination.
pub fn outermost_with_data(design: Design, values: [Value]) -> List<Size> {
  claim result.size == ways(dividers(design, 0))
  claim every combination, count in result {
    count == combination_counted(design, values, combination)
  }

  claim result.sum() == outermost_counted(design, values)

  factors = design.grouped_at(0)
  var counts = List.filled(combination_count(factors), Size(0))
  for unit, has_any in are_measured(design, values) {
    invariant every combination, count in counts {
      count == range_list(0, unit)
        .count(done => is_measured(design, values, done) and numbered(factors, done) == combination)
    }

    if has_any { counts[combination_of(factors, unit)] += 1 }
  }

  counts
}

fn are_measured(design: Design, values: [Value]) -> List<Bool> {
  claim result.size == units_in(design.nesting.tiers, 0)
  claim every unit, has_any in result { has_any == is_measured(design, values, unit) }

  nesting = design.nesting
  var found = List.filled(nesting.size_of(0), false)
  for row, value in values {
    if value is not :missing { found[nesting.unit_of(row, 0)] = true }
  }

  found
}

// How many measurements each unit of a tier has, leaving out those that have none.
pub fn measurements_in_each(design: Design, values: [Value], tier: Size) -> List<Int> {
  nesting = design.nesting
  var counts = List.filled(nesting.size_of(tier), 0)
  for row, value in values {
    if value != :missing { counts[nesting.unit_of(row, tier)] += 1 }
  }

  counts.filter(count => count > 0)
}
