// What the proofs need to follow a line's groups to its things.
part of checking

spec fn is_named(
  named: Map<Thing, Named>,
  design: Design,
  name: Str,
  row: Size,
  index: Size,
) -> Bool {
  factor = design.factors.get(index) else return false
  tiers = design.nesting.tiers
  Size.of(holder(tiers, tiers.size - 1, row, factor.tier)) is some(unit)
    and named.get(Thing { tier: factor.tier, unit }) is some(given)
    and given.groups.get(index) is some(group)
    and factor.groups.get(group) == name
}

spec fn are_named(
  named: Map<Thing, Named>,
  design: Design,
  columns: [Column],
  line: Line,
  row: Size,
) -> Bool {
  every index, factor in design.factors {
    if factor.is_had_once() {
      is_named(named, design, label(line, column_of(columns, index)), row, index)
    }
  }
}

proof fn names_are_taken(
  named: Map<Thing, Named>,
  design: Design,
  hers: Design,
  columns: [Column],
  line: Line,
  row: Size,
) {
  require row < design.nesting.measurements() and are_named(named, design, columns, line, row)
  require is_regrouped(design, hers) and follows(hers, named)
  claim has_groups_of(hers, columns, line, row)

  prove every factor in design.factors {
    holder(design.nesting.tiers, design.nesting.tiers.size - 1, row, factor.tier)
      == design.nesting.unit_of(row, factor.tier)
  }
}
