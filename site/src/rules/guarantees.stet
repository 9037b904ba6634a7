// The page's promises, stated about the answers and single units, and not about how the design or
// the advice is worked out.
import ./advice { Plan, advise, are_sets }
import ./answers { Answers }
import ./design {
  Design, Factor, assigns_all, dividers, numbered, received, recipients, replicates, ways,
}
import ./division
import ./faithful { is_given_once }
import ./grounds { applies }
import ./nesting { Nesting, are_siblings_in, has_no_empty_unit, holder, units_above, units_in }
import ./reconstruct { reconstruct }
import ./said
import ./setting { may_be_only_the_setting }

part proofs/guarantees

// Take a treatment that each thing got just once. Its sample sizes are the ones that were said, and
// they add up to the number of those things in the whole study.
pub proof fn sample_sizes_are_as_said(answers: Answers, factor: Factor, index: Size, placed: Size) {
  require factor.treatment == index and factor.has_groups()
  require index < answers.treatments.size and not answers.is_in_turn(answers.treatments[index])
  require answers.chosen_level(answers.treatments[index].level) == placed
  claim if reconstruct(answers) returns design {
    if design.factors.has(factor) {
      division.home_level(answers, index) is some(level) and every group in 0..factor.groups.size {
        recipients(design.nesting, factor, group)
          == said.batches(answers, level) * said.in_group(answers, level, index, group)
      }
    }
  }

  claim if reconstruct(answers) returns design {
    if design.factors.has(factor) {
      range_list(0, factor.groups.size).sum(group => recipients(design.nesting, factor, group))
        == said.in_whole_study(answers, placed)
    }
  }

  if reconstruct(answers) returns design {
    if design.factors.has(factor) {
      prove is_given_once(answers, index, factor)
      each_unit_counts_once(design.nesting, factor, factor.groups.size)
    }
  }
}

// A person who takes each treatment in turn counts once for each.
pub proof fn everyone_counts_in_every_turn(
  answers: Answers,
  factor: Factor,
  index: Size,
  group: Size,
) {
  require factor.treatment == index and group < factor.groups.size
  require index < answers.treatments.size and answers.is_in_turn(answers.treatments[index])
  claim if reconstruct(answers) returns design {
    if design.factors.has(factor) {
      answers.chosen_level(answers.treatments[index].level) is some(placed)
        and recipients(design.nesting, factor, group) == said.in_whole_study(answers, placed)
    }
  }

  if reconstruct(answers) returns design {
    if design.factors.has(factor) {
      prove faithful.is_as_said(answers, design.nesting.tiers, factor)
      prove faithful.tier_of(answers, factor.given_to) == factor.given_to
      all_receive(design.nesting, factor, group)
    }
  }
}

// Take any two of the values that the advised method is given. If they come from the same tray,
// plant or person, then the method doesn't assume independence, and it's told of something that the
// two share.
pub proof fn related_values_are_never_taken_as_independent(
  design: Design,
  first: Size,
  second: Size,
  outer: Size,
) {
  spec tiers = design.nesting.tiers
  claim if advise(design) returns :analysis(plan) {
    if are_related(design.nesting, plan.tier, first, second, outer) {
      plan.method.assumes != :independent and any shared in plan.groupings {
        holder(tiers, plan.tier, first, shared) == holder(tiers, plan.tier, second, shared)
      }
    }
  }

  if advise(design) returns :analysis(plan) {
    if are_related(design.nesting, plan.tier, first, second, outer) {
      related_units_have_a_grouping(design.nesting, plan.tier, first, second, outer)
    }
  }
}

// A matched method gets exactly one value for each group from each set.
pub proof fn each_set_has_one_value_for_each_group(design: Design, set: Size, group: Size) {
  claim if advise(design) returns :analysis(plan) {
    if plan.method.assumes == :matched {
      plan.groupings.size == 1
        and design.factors.size == 1
        and if is_cell(design, plan, set, group) { has_one_value(design, plan, set, group) }
    }
  }

  if advise(design) returns :analysis(plan) {
    if plan.method.assumes == :matched and is_cell(design, plan, set, group) {
      one_unit_all_the_way_in(design, plan.groupings[0], set, group, plan.tier)
    }
  }
}

spec fn is_cell(design: Design, plan: Plan, set: Int, group: Int) -> Bool {
  plan.groupings.first() is some(sets)
    and set < units_in(design.nesting.tiers, sets)
    and design.factors.first() is some(factor)
    and group < factor.groups.size
}

spec fn has_one_value(design: Design, plan: Plan, set: Int, group: Int) -> Bool {
  plan.groupings.first() is some(sets) and has_one_unit(design, sets, set, group, plan.tier)
}

// Whether just one unit of `tier` is inside this unit of the tier `sets`, and in this group.
spec fn has_one_unit(design: Design, sets: Int, set: Int, group: Int, tier: Int) -> Bool {
  units = units_in(design.nesting.tiers, tier)
  any only in 0..units {
    is_in(design, sets, set, group, tier, only) and every other in 0..units {
      other == only or not is_in(design, sets, set, group, tier, other)
    }
  }
}

spec fn is_in(design: Design, sets: Int, set: Int, group: Int, tier: Int, unit: Int) -> Bool {
  tiers = design.nesting.tiers
  holder(tiers, tier, unit, sets) == set
    and design.factors.first() is some(factor)
    and factor.assignment.get(holder(tiers, tier, unit, factor.tier)) == group
}

// Whether these are two different units of `tier` that sit inside the same unit of `outer`.
pub spec fn are_related(nesting: Nesting, tier: Int, first: Int, second: Int, outer: Int) -> Bool {
  tiers = nesting.tiers
  0 <= outer < tier < tiers.size
    and 0 <= first < tiers[tier].parents.size
    and 0 <= second < tiers[tier].parents.size
    and first != second
    and holder(tiers, tier, first, outer) == holder(tiers, tier, second, outer)
}

// Pick a group from each factor that divides a tier. If a method is advised, every block has a unit
// with those groups, and among the outermost units there are two.
pub proof fn no_combination_is_missing(
  design: Design,
  tier: Size,
  parent: Size,
  groups: List<Size>,
) {
  spec factors = dividers(design, tier)

  require tier < design.nesting.tiers.size and parent < units_above(design.nesting.tiers, tier)
  require is_pick(factors, groups)

  spec parents = design.nesting.tiers[tier].parents
  claim if advise(design) returns :analysis(_) {
    range_list(0, parents.size)
        .count(unit => parents[unit] == parent and has_groups(factors, unit, groups))
      >= if tier == 0 { 2 } else { 1 }
  }

  if advise(design) returns :analysis(_) {
    prove not applies(design, :unreplicated) and not applies(design, :incomplete(tier))
    numbers_tell_picks_apart(factors, groups, parents.size)
    prove replicates(design, tier, parent, number_of(factors, groups))
      >= if tier == 0 { 2 } else { 1 }
  }
}

spec fn is_pick(factors: [Factor], groups: [Size]) -> Bool {
  every at, factor in factors { groups.get(at) is some(group) and group < factor.groups.size }
}

spec fn has_groups(factors: [Factor], unit: Int, groups: [Size]) -> Bool {
  every at, factor in factors { factor.assignment.get(unit) == groups.get(at) }
}

// Nobody is told to remove a thing that's one of several, or that was treated or gone back to.
pub proof fn a_setting_has_no_part(answers: Answers) {
  claim if reconstruct(answers) returns design {
    if may_be_only_the_setting(answers) {
      units_in(design.nesting.tiers, 0) == 1
        and design.nesting.tiers[1].kind == :things
        and every factor in design.factors { factor.kind == :time or factor.given_to > 0 }
    }
  }
}
