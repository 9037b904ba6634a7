// The lemmas behind the page's promises.
part of guarantees

proof fn each_unit_counts_once(nesting: Nesting, factor: Factor, groups: Int) {
  require factor.given_to == factor.tier and factor.tier < nesting.tiers.size and groups >= 0
  require factor.assignment.size == nesting.size_of(factor.tier)
  claim every group in 0..groups {
    recipients(nesting, factor, group) == factor.assignment.count(it => it == group)
  }

  claim range_list(0, groups).sum(group => recipients(nesting, factor, group))
    == factor.assignment.count(it => it < groups)

  if groups > 0 {
    each_unit_counts_once(nesting, factor, groups - 1)
    prove recipients(nesting, factor, groups - 1) == factor.assignment.count(it => it == groups - 1)
  }
}

proof fn all_receive(nesting: Nesting, factor: Factor, group: Size) {
  require has_no_empty_unit(nesting.tiers) and factor.given_to < factor.tier < nesting.tiers.size
  require faithful.reaches_all(
    factor.assignment,
    nesting.tiers[factor.tier].parents,
    nesting.tiers[factor.tier - 1].parents.size,
    group,
  )
  claim recipients(nesting, factor, group) == nesting.size_of(factor.given_to)

  prove every unit in 0..nesting.size_of(factor.given_to) {
    received(nesting, factor, unit, group)
  } by {
    holds_some_unit(nesting, factor.given_to, unit, factor.tier - 1)
  }
}

proof fn holds_some_unit(nesting: Nesting, outer: Int, unit: Int, tier: Int) {
  require has_no_empty_unit(nesting.tiers) and 0 <= outer <= tier < nesting.tiers.size
  require 0 <= unit < nesting.tiers[outer].parents.size
  claim any inner in 0..nesting.tiers[tier].parents.size {
    holder(nesting.tiers, tier, inner, outer) == unit
  }

  if tier > outer { holds_some_unit(nesting, outer, unit, tier - 1) }
}

// Going outward from two related units, there's a first tier where they meet, and there they're
// siblings.
proof fn related_units_have_a_grouping(
  nesting: Nesting,
  tier: Int,
  first: Int,
  second: Int,
  outer: Int,
) {
  require are_related(nesting, tier, first, second, outer)
  claim any shared in 0..tier {
    are_siblings_in(nesting.tiers[shared + 1])
      and holder(nesting.tiers, tier, first, shared) == holder(nesting.tiers, tier, second, shared)
  }

  parents = nesting.tiers[tier].parents
  if parents[first] != parents[second] {
    related_units_have_a_grouping(nesting, tier - 1, parents[first], parents[second], outer)
  }
}

// A set has one unit in each group, and from there inward each unit holds exactly one.
proof fn one_unit_all_the_way_in(design: Design, sets: Size, set: Size, group: Size, tier: Size) {
  spec tiers = design.nesting.tiers

  require are_sets(design, sets) and sets < tier < tiers.size
  require set < units_in(tiers, sets) and group < design.factors[0].groups.size
  require every inner in sets + 2..tier + 1 { not are_siblings_in(tiers[inner]) }

  claim has_one_unit(design, sets, set, group, tier)

  (factor, parents) = (design.factors[0], tiers[tier].parents)
  if tier == sets + 1 {
    prove ways([factor]) == factor.groups.size
    prove every unit in 0..parents.size {
      is_in(design, sets, set, group, tier, unit)
        == (parents[unit] == set and numbered([factor], unit) == group)
    }

    prove replicates(design, tier, set, group) == 1
    a_count_of_one(parents.size, unit => is_in(design, sets, set, group, tier, unit))
  } else {
    one_unit_all_the_way_in(design, sets, set, group, tier - 1)
    prove every unit in 0..parents.size {
      is_in(design, sets, set, group, tier, unit)
        == is_in(design, sets, set, group, tier - 1, parents[unit])
    }

    prove nesting.fills(parents, units_in(tiers, tier - 1)) and not are_siblings_in(tiers[tier])
  }
}

proof fn a_count_of_one(size: Int, passes: fn(Int) -> Bool) {
  require range_list(0, size).count(passes) == 1
  claim any only in 0..size {
    passes(only) and every other in 0..size { other == only or not passes(other) }
  }

  if not passes(size - 1) {
    a_count_of_one(size - 1, passes)
  } else {
    prove every other in 0..size - 1 { not passes(range_list(0, size - 1)[other]) }
  }
}

spec fn number_of(factors: [Factor], groups: [Size]) -> Int {
  last = factors.last() else return 0
  number_of(factors[..factors.size - 1], groups) * last.groups.size
    + (groups.get(factors.size - 1) else 0)
}

proof fn numbers_tell_picks_apart(factors: [Factor], groups: [Size], units: Int) {
  require is_pick(factors, groups)
  require every factor in factors { factor.has_groups() and assigns_all(factor, units) }
  claim 0 <= number_of(factors, groups) < ways(factors)
  claim every unit in 0..units {
    (numbered(factors, unit) == number_of(factors, groups)) == has_groups(factors, unit, groups)
  }

  if factors.size > 0 {
    numbers_tell_picks_apart(factors[..factors.size - 1], groups, units)
  }
}
