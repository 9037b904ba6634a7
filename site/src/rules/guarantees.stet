// The page's promises, stated about the answers and single units, and not about how the design or
// the advice is worked out.
import ./advice { Plan, advise, are_sets, is_sound }
import ./answers { Answers }
import ./counts
import ./design {
  Design, Factor, assigns_all, dividers, numbered, received, recipients, replicates, ways,
}
import ./faithful { is_given_once }
import ./grounds { applies }
import ./nesting { Nesting, are_siblings_in, has_no_empty_unit, holder, units_above, units_in }
import ./reconstruct { reconstruct }
import ./said

// Take a treatment that each thing got just once. Its sample sizes are the ones that were said, and
// they add up to the number of those things in the whole study.
pub proof fn sample_sizes_are_as_said(answers: Answers, factor: Factor, index: Size, placed: Size) {
  require factor.treatment == index and factor.has_groups()
  require index < answers.treatments.size and not answers.is_in_turn(answers.treatments[index])
  require answers.chosen_level(answers.treatments[index].level) == placed
  claim if reconstruct(answers) returns design {
    if design.factors.has(factor) {
      counts.home_level(answers, index) is some(level) and every group in 0..factor.groups.size {
        recipients(design.nesting, factor, group)
          == said.batches(answers, level) * said.in_group(answers, level, index, group)
      }
    }
  }

  claim if reconstruct(answers) returns design {
    if design.factors.has(factor) {
      range_list(0, factor.groups.size).sum(group => recipients(design.nesting, factor, group))
        == said.in_whole_study(answers, placed)
    }
  }

  if reconstruct(answers) returns design {
    if design.factors.has(factor) {
      prove is_given_once(answers, index, factor)
      each_unit_counts_once(design.nesting, factor, factor.groups.size)
    }
  }
}

proof fn each_unit_counts_once(nesting: Nesting, factor: Factor, groups: Int) {
  require factor.given_to == factor.tier and factor.tier < nesting.tiers.size and groups >= 0
  require factor.assignment.size == nesting.size_of(factor.tier)
  claim every group in 0..groups {
    recipients(nesting, factor, group) == factor.assignment.count(it => it == group)
  }

  claim range_list(0, groups).sum(group => recipients(nesting, factor, group))
    == factor.assignment.count(it => it < groups)

  if groups > 0 {
    each_unit_counts_once(nesting, factor, groups - 1)
    prove recipients(nesting, factor, groups - 1)
      == range_list(0, factor.assignment.size).count(unit => factor.assignment[unit] == groups - 1)
    prove recipients(nesting, factor, groups - 1) == factor.assignment.count(it => it == groups - 1)
  }
}

// A person who takes each treatment in turn counts once for each.
pub proof fn everyone_counts_in_every_turn(
  answers: Answers,
  factor: Factor,
  index: Size,
  group: Size,
) {
  require factor.treatment == index and group < factor.groups.size
  require index < answers.treatments.size and answers.is_in_turn(answers.treatments[index])
  claim if reconstruct(answers) returns design {
    if design.factors.has(factor) {
      answers.chosen_level(answers.treatments[index].level) is some(placed)
        and recipients(design.nesting, factor, group) == said.in_whole_study(answers, placed)
    }
  }

  if reconstruct(answers) returns design {
    if design.factors.has(factor) {
      (nesting, followed) = (design.nesting, factor.tier - 1)
      prove faithful.is_as_said(answers, nesting.tiers, factor)
      prove faithful.tells_repeats_apart(answers, factor)
      prove faithful.tier_of(answers, factor.given_to) == factor.given_to
      all_receive(nesting, factor, group)
    }
  }
}

proof fn all_receive(nesting: Nesting, factor: Factor, group: Size) {
  require has_no_empty_unit(nesting.tiers) and factor.given_to < factor.tier < nesting.tiers.size
  require faithful.reaches_all(
    factor.assignment,
    nesting.tiers[factor.tier].parents,
    nesting.tiers[factor.tier - 1].parents.size,
    group,
  )
  claim recipients(nesting, factor, group) == nesting.size_of(factor.given_to)

  prove every unit in 0..nesting.size_of(factor.given_to) {
    received(nesting, factor, unit, group)
  } by {
    holds_some_unit(nesting, factor.given_to, unit, factor.tier - 1)
  }
}

proof fn holds_some_unit(nesting: Nesting, outer: Int, unit: Int, tier: Int) {
  require has_no_empty_unit(nesting.tiers) and 0 <= outer <= tier < nesting.tiers.size
  require 0 <= unit < nesting.tiers[outer].parents.size
  claim any inner in 0..nesting.tiers[tier].parents.size {
    holder(nesting.tiers, tier, inner, outer) == unit
  }

  if tier > outer {
    holds_some_unit(nesting, outer, unit, tier - 1)
  } else {
    prove holder(nesting.tiers, tier, unit, outer) == unit
  }
}

// Take any two of the values that the advised method is given. If they come from the same tray,
// plant or person, then the method doesn't assume independence, and it's told of something that the
// two share.
pub proof fn related_values_are_never_taken_as_independent(
  design: Design,
  first: Size,
  second: Size,
  outer: Size,
) {
  spec tiers = design.nesting.tiers
  claim if advise(design) returns :analysis(plan) {
    if are_related(design.nesting, plan.tier, first, second, outer) {
      plan.method.assumes != :independent and any shared in plan.groupings {
        holder(tiers, plan.tier, first, shared) == holder(tiers, plan.tier, second, shared)
      }
    }
  }

  if advise(design) returns :analysis(plan) {
    if are_related(design.nesting, plan.tier, first, second, outer) {
      related_units_have_a_grouping(design.nesting, plan.tier, first, second, outer)
    }
  }
}

// A matched method gets exactly one value for each group from each set.
pub proof fn each_set_has_one_value_for_each_group(design: Design, set: Size, group: Size) {
  claim if advise(design) returns :analysis(plan) {
    if plan.method.assumes == :matched {
      plan.groupings.size == 1
        and design.factors.size == 1
        and if is_cell(design, plan, set, group) { has_one_value(design, plan, set, group) }
    }
  }

  if advise(design) returns :analysis(plan) {
    if plan.method.assumes == :matched and is_cell(design, plan, set, group) {
      one_unit_all_the_way_in(design, plan.groupings[0], set, group, plan.tier)
    }
  }
}

spec fn is_cell(design: Design, plan: Plan, set: Int, group: Int) -> Bool {
  plan.groupings.first() is some(sets)
    and set < units_in(design.nesting.tiers, sets)
    and design.factors.first() is some(factor)
    and group < factor.groups.size
}

spec fn has_one_value(design: Design, plan: Plan, set: Int, group: Int) -> Bool {
  plan.groupings.first() is some(sets) and has_one_unit(design, sets, set, group, plan.tier)
}

// Whether just one unit of `tier` is inside this unit of the tier `sets`, and in this group.
spec fn has_one_unit(design: Design, sets: Int, set: Int, group: Int, tier: Int) -> Bool {
  units = units_in(design.nesting.tiers, tier)
  any only in 0..units {
    is_in(design, sets, set, group, tier, only) and every other in 0..units {
      other == only or not is_in(design, sets, set, group, tier, other)
    }
  }
}

spec fn is_in(design: Design, sets: Int, set: Int, group: Int, tier: Int, unit: Int) -> Bool {
  tiers = design.nesting.tiers
  holder(tiers, tier, unit, sets) == set
    and design.factors.first() is some(factor)
    and factor.assignment.get(holder(tiers, tier, unit, factor.tier)) == group
}

// A set has one unit in each group, and from there inward each unit holds exactly one.
proof fn one_unit_all_the_way_in(design: Design, sets: Size, set: Size, group: Size, tier: Size) {
  spec tiers = design.nesting.tiers

  require are_sets(design, sets) and sets < tier < tiers.size
  require set < units_in(tiers, sets) and group < design.factors[0].groups.size
  require every inner in sets + 2..tier + 1 { not are_siblings_in(tiers[inner]) }

  claim has_one_unit(design, sets, set, group, tier)

  (factor, parents) = (design.factors[0], tiers[tier].parents)
  if tier == sets + 1 {
    prove dividers(design, tier) == [factor]
    prove ways([factor]) == factor.groups.size
    prove every unit in 0..parents.size {
      is_in(design, sets, set, group, tier, unit)
        == (parents[unit] == set and numbered([factor], unit) == group)
    }

    prove replicates(design, tier, set, group) == 1
    a_count_of_one(parents.size, unit => is_in(design, sets, set, group, tier, unit))
  } else {
    one_unit_all_the_way_in(design, sets, set, group, tier - 1)
    prove every unit in 0..parents.size {
      is_in(design, sets, set, group, tier, unit)
        == is_in(design, sets, set, group, tier - 1, parents[unit])
    }

    prove nesting.fills(parents, units_in(tiers, tier - 1)) and not are_siblings_in(tiers[tier])
  }
}

proof fn a_count_of_one(size: Int, passes: fn(Int) -> Bool) {
  require range_list(0, size).count(passes) == 1
  claim any only in 0..size {
    passes(only) and every other in 0..size { other == only or not passes(other) }
  }

  if not passes(size - 1) {
    a_count_of_one(size - 1, passes)
  } else {
    prove range_list(0, size - 1).count(passes) == 0
    prove every other in 0..size - 1 { not passes(range_list(0, size - 1)[other]) }
  }
}

// Whether these are two different units of `tier` that sit inside the same unit of `outer`.
pub spec fn are_related(nesting: Nesting, tier: Int, first: Int, second: Int, outer: Int) -> Bool {
  tiers = nesting.tiers
  0 <= outer < tier < tiers.size
    and 0 <= first < tiers[tier].parents.size
    and 0 <= second < tiers[tier].parents.size
    and first != second
    and holder(tiers, tier, first, outer) == holder(tiers, tier, second, outer)
}

// Going outward from two related units, there's a first tier where they meet, and there they're
// siblings.
proof fn related_units_have_a_grouping(
  nesting: Nesting,
  tier: Int,
  first: Int,
  second: Int,
  outer: Int,
) {
  require are_related(nesting, tier, first, second, outer)
  claim any shared in 0..tier {
    are_siblings_in(nesting.tiers[shared + 1])
      and holder(nesting.tiers, tier, first, shared) == holder(nesting.tiers, tier, second, shared)
  }

  parents = nesting.tiers[tier].parents
  if parents[first] != parents[second] {
    related_units_have_a_grouping(nesting, tier - 1, parents[first], parents[second], outer)
  }
}

// Pick a group from each factor that divides a tier. If a method is advised, every block has a unit
// with those groups, and among the outermost units there are two.
pub proof fn no_combination_is_missing(
  design: Design,
  tier: Size,
  parent: Size,
  groups: List<Size>,
) {
  spec factors = dividers(design, tier)

  require tier < design.nesting.tiers.size and parent < units_above(design.nesting.tiers, tier)
  require is_pick(factors, groups)

  spec parents = design.nesting.tiers[tier].parents
  claim if advise(design) returns :analysis(_) {
    range_list(0, parents.size)
        .count(unit => parents[unit] == parent and has_groups(factors, unit, groups))
      >= if tier == 0 { 2 } else { 1 }
  }

  if advise(design) returns :analysis(_) {
    prove not applies(design, :unreplicated) and not applies(design, :incomplete(tier))
    numbers_tell_picks_apart(factors, groups, parents.size)
    prove replicates(design, tier, parent, number_of(factors, groups))
      >= if tier == 0 { 2 } else { 1 }
  }
}

spec fn is_pick(factors: [Factor], groups: [Size]) -> Bool {
  every at, factor in factors { groups.get(at) is some(group) and group < factor.groups.size }
}

spec fn has_groups(factors: [Factor], unit: Int, groups: [Size]) -> Bool {
  every at, factor in factors { factor.assignment.get(unit) == groups.get(at) }
}

spec fn number_of(factors: [Factor], groups: [Size]) -> Int {
  last = factors.last() else return 0
  number_of(factors[..factors.size - 1], groups) * last.groups.size
    + (groups.get(factors.size - 1) else 0)
}

proof fn numbers_tell_picks_apart(factors: [Factor], groups: [Size], units: Int) {
  require is_pick(factors, groups)
  require every factor in factors { factor.has_groups() and assigns_all(factor, units) }
  claim 0 <= number_of(factors, groups) < ways(factors)
  claim every unit in 0..units {
    (numbered(factors, unit) == number_of(factors, groups)) == has_groups(factors, unit, groups)
  }

  if factors.size > 0 {
    numbers_tell_picks_apart(factors[..factors.size - 1], groups, units)
  }
}
