// What it means for a design to have what the answers say. reconstruct.stet claims that it does.
import ./answers { Answers }
import ./counts
import ./design { Factor, assigns_all }
import ./division
import ./nesting { Tier }
import ./said

// Things that were new each time sit inside the tier of repeats.
pub spec fn tier_of(answers: Answers, level: Size) -> Int { level + Int(answers.is_fresh(level)) }

// A list for one time, over and over.
pub spec fn each_time(once: [Int], times: Int) -> [Int] {
  claim result.size == max(times, 0) * once.size and result.sum() == max(times, 0) * once.sum()
  claim every item in result { once.has(item) }
  claim if times > 0 {
    every item in once { result.has(item) }
  }

  if times <= 0 { [] } else { each_time(once, times - 1) + once }
}

// Whether each parent has as many units as `held` says, and there are no others.
pub spec fn holds(parents: [Int], held: [Int]) -> Bool {
  parents.size == held.sum()
    and (every parent in parents { 0 <= parent < held.size })
    and (every parent, count in held { parents.count(it => it == parent) == count })
}

pub spec fn is_tier_for(answers: Answers, level: Size, tier: Tier, batches: Int) -> Bool {
  tier.kind == :things
    and tier.noun == answers.noun(level)
    and counts.adds_up(answers, level)
    and holds(tier.parents, each_time(said.held(answers, level), batches))
}

// Each level has a tier, with the total and the list that were typed.
pub spec fn has_levels(answers: Answers, tiers: [Tier]) -> Bool {
  every level in 0..answers.levels.size {
    tiers.get(tier_of(answers, level)) is some(tier)
      and tier.parents.size == said.in_whole_study(answers, level)
      and is_tier_for(answers, level, tier, said.batches(answers, level))
  }
}

// If things were measured again there's one more tier, with a unit for each of them each time.
pub spec fn has_repeats(answers: Answers, tiers: [Tier]) -> Bool {
  if answers.repeats.kind == :once { return tiers.size == answers.levels.size }
  tiers.size == answers.levels.size + 1
    and said.times(answers) >= 2
    and said.followed(answers) is some(level)
    and tiers[level + 1].kind != :things
    and tiers[level + 1].parents
      == each_time(range_list(0, tiers[level].parents.size), said.times(answers))
}

pub spec fn is_named_for(answers: Answers, index: Size, factor: Factor) -> Bool {
  treatment = answers.treatments.get(index) else return false
  factor.treatment == index
    and factor.name == answers.treatment_name(index)
    and match treatment.origin {
      :assigned => factor.kind == :treatment and factor.groups == treatment.group_names()
      :observed => factor.kind == :observed and factor.groups == treatment.group_names()
      :number => factor.kind == :number and factor.groups.is_empty()
    }
}

// Whether the factor divides this many batches of a level's things into the groups that were said.
pub spec fn has_sizes(
  answers: Answers,
  index: Size,
  level: Size,
  factor: Factor,
  batches: Int,
) -> Bool {
  assigns_all(factor, batches * said.at_one_time(answers, level))
    and every group in 0..factor.groups.size {
      factor.assignment.count(it => it == group)
        == batches * said.in_group(answers, level, index, group)
    }
}

// Whether it's the factor for a treatment that each thing got just once.
pub spec fn is_given_once(answers: Answers, index: Size, factor: Factor) -> Bool {
  is_named_for(answers, index, factor)
    and division.home_level(answers, index) is some(level)
    and level < answers.levels.size
    and factor.tier == tier_of(answers, level)
    and factor.given_to == factor.tier
    and has_sizes(answers, index, level, factor, said.batches(answers, level))
}

// Whether each of the followed things has a repeat in this group.
pub spec fn reaches_all(assignment: [Size], parents: [Int], followed: Int, group: Int) -> Bool {
  every unit in 0..followed {
    any part in 0..assignment.size { assignment[part] == group and parents.get(part) == unit }
  }
}

// Whether it's the factor for time, or for a treatment that was taken in turn.
pub spec fn tells_repeats_apart(answers: Answers, factor: Factor) -> Bool {
  said.followed(answers) == factor.tier - 1
    and factor.given_to < factor.tier
    and match factor.treatment {
      some(index) => is_named_for(answers, index, factor)
        and answers.is_in_turn(answers.treatments[index])
        and answers.chosen_level(answers.treatments[index].level) == factor.given_to
      none => factor.kind == :time and factor.groups.size == said.times(answers)
    }
}

pub spec fn goes_round(factor: Factor, parents: [Int], followed: Int) -> Bool {
  assigns_all(factor, parents.size) and every group in 0..factor.groups.size {
    reaches_all(factor.assignment, parents, followed, group)
  }
}

pub spec fn is_as_said(answers: Answers, tiers: [Tier], factor: Factor) -> Bool {
  if factor.given_to == factor.tier {
    return factor.treatment is some(index) and is_given_once(answers, index, factor)
  }

  tells_repeats_apart(answers, factor)
    and factor.tier < tiers.size
    and goes_round(factor, tiers[factor.tier].parents, tiers[factor.tier - 1].parents.size)
}

// Each treatment has a factor, and so does time.
pub spec fn has_every_factor(answers: Answers, factors: [Factor]) -> Bool {
  (every index in 0..answers.treatments.size {
    any factor in factors { factor.treatment == index }
  }) and (answers.repeats.kind != :over_time or any factor in factors { factor.kind == :time })
}
