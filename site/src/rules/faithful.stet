// What it means for a design to have what the answers say. reconstruct.stet claims that it does.
import ./answers { Answers }
import ./counts
import ./design { Factor, assigns_all }
import ./nesting { Tier }
import ./said

// Things that were new each time sit inside the tier of repeats.
pub spec fn tier_of(answers: Answers, level: Size) -> Int { level + Int(answers.is_fresh(level)) }

// A list for one time, over and over.
pub spec fn each_time(once: [Int], times: Int) -> [Int] {
  claim result.size == max(times, 0) * once.size and result.sum() == max(times, 0) * once.sum()
  claim every item in result { once.has(item) }

  if times <= 0 { [] } else { each_time(once, times - 1) + once }
}

// Whether each parent has as many units as `held` says, and there are no others.
pub spec fn holds(parents: [Int], held: [Int]) -> Bool {
  parents.size == held.sum()
    and (every parent in parents { 0 <= parent < held.size })
    and (every parent, count in held { parents.count(it => it == parent) == count })
}

pub spec fn is_tier_for(answers: Answers, level: Size, tier: Tier, batches: Int) -> Bool {
  tier.kind == :things
    and tier.noun == answers.noun(level)
    and counts.adds_up(answers, level)
    and holds(tier.parents, each_time(said.held(answers, level), batches))
}

// Each level has a tier, with the total and the list that were typed.
pub spec fn has_levels(answers: Answers, tiers: [Tier]) -> Bool {
  every level in 0..answers.levels.size {
    tiers.get(tier_of(answers, level)) is some(tier)
      and tier.parents.size == said.in_whole_study(answers, level)
      and is_tier_for(answers, level, tier, said.batches(answers, level))
  }
}

pub spec fn is_named_for(answers: Answers, index: Size, factor: Factor) -> Bool {
  treatment = answers.treatments.get(index) else return false
  factor.treatment == index
    and factor.name == answers.treatment_name(index)
    and match treatment.origin {
      :assigned => factor.kind == :treatment and factor.groups == treatment.group_names()
      :observed => factor.kind == :observed and factor.groups == treatment.group_names()
      :number => factor.kind == :number and factor.groups.is_empty()
    }
}

// Whether the factor divides this many batches of a level's things into the groups that were said.
pub spec fn has_sizes(
  answers: Answers,
  index: Size,
  level: Size,
  factor: Factor,
  batches: Int,
) -> Bool {
  assigns_all(factor, batches * said.at_one_time(answers, level))
    and every group in 0..factor.groups.size {
      factor.assignment.count(it => it == group)
        == batches * said.in_group(answers, level, index, group)
    }
}

// Whether it's the factor for a treatment that each thing got just once.
pub spec fn is_given_once(answers: Answers, index: Size, factor: Factor) -> Bool {
  is_named_for(answers, index, factor)
    and counts.home_level(answers, index) is some(level)
    and level < answers.levels.size
    and factor.tier == tier_of(answers, level)
    and factor.given_to == factor.tier
    and has_sizes(answers, index, level, factor, said.batches(answers, level))
}

// The parents of things that were new each time. Each time has `parent_count` parents of its own.
pub spec fn stacked(once: [Size], times: Int, parent_count: Int) -> [Int] {
  if times <= 0 { return [] }
  stacked(once, times - 1, parent_count) + once.map(parent => (times - 1) * parent_count + parent)
}

pub proof fn stacking_repeats_the_list(once: [Size], held: [Int], times: Int) {
  require holds(once, held)
  claim holds(stacked(once, times, held.size), each_time(held, times))

  if times > 0 {
    stacking_repeats_the_list(once, held, times - 1)
    start = (times - 1) * held.size
    last = once.map(parent => start + parent)
    prove every parent in 0..start { last.count(it => it == parent) == 0 }
    prove every parent in start..start + held.size {
      last.count(it => it == parent) == held[parent - start]
    }
  }
}
