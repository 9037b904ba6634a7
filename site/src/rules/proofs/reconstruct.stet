// Why the design is faithful to the answers. A draft of the study at one time is, and adding the
// repeats keeps it so.
part of reconstruct

spec fn are_in_groups(answers: Answers, level: Size, units: [Dealt]) -> Bool {
  units.size == said.at_one_time(answers, level) and every groups: List<Size> {
    every group: Size {
      dealing.in_group(units, groups, group)
        == said.shares(answers, level).sum(row => dealing.share_for(row, groups, group))
    }
  }
}

// Whether it's the factor for a treatment that was given once, as it is before repeats are added.
spec fn is_drafted(answers: Answers, factor: Factor) -> Bool {
  index = factor.treatment else return false
  is_named_for(answers, index, factor)
    and division.home_level(answers, index) == factor.tier
    and factor.tier < answers.levels.size
    and factor.given_to == factor.tier
    and has_sizes(answers, index, factor.tier, factor, 1)
}

spec fn is_one_time(answers: Answers, draft: Draft) -> Bool {
  draft.tiers.size == answers.levels.size
    and (every level, tier in draft.tiers { is_tier_for(answers, level, tier, 1) })
    and (every factor in draft.factors { is_drafted(answers, factor) })
    and (every index, treatment in answers.treatments {
      answers.is_in_turn(treatment) or any factor in draft.factors { factor.treatment == index }
    })
}

spec fn is_repeat_for(answers: Answers, repeat: Repeat) -> Bool {
  said.followed(answers) == repeat.level
    and repeat.kind != :things
    and repeat.times == said.times(answers)
    and repeat.times >= 2
    and (every factor in repeat.factors { faithful.tells_repeats_apart(answers, factor) })
    and (answers.repeats.kind != :over_time
      or any factor in repeat.factors { factor.kind == :time })
    and (every index, treatment in answers.treatments {
      if answers.is_in_turn(treatment) {
        any factor in repeat.factors { factor.treatment == index }
      }
    })
}

// The parents of things that were new each time. Each time has `parent_count` parents of its own.
spec fn stacked(once: [Size], times: Int, parent_count: Int) -> [Int] {
  claim result.size == max(times, 0) * once.size

  if times <= 0 { return [] }
  stacked(once, times - 1, parent_count) + once.map(parent => (times - 1) * parent_count + parent)
}

spec fn are_tiers_repeated(now: [Tier], once: [Tier], repeat: Repeat) -> Bool {
  now.size == once.size + 1
    and repeat.level < once.size
    and now[repeat.level + 1].kind == repeat.kind
    and now[repeat.level + 1].parents
      == each_time(range_list(0, once[repeat.level].parents.size), repeat.times)
    and every at, tier in once {
      if at <= repeat.level {
        now[at] == tier
      } else {
        now[at + 1].kind == tier.kind
          and now[at + 1].noun == tier.noun
          and now[at + 1].parents == stacked(tier.parents, repeat.times, once[at - 1].parents.size)
      }
    }
}

spec fn is_repeated(now: Factor, once: Factor, times: Int) -> Bool {
  (now.treatment, now.name, now.kind, now.groups)
      == (once.treatment, once.name, once.kind, once.groups)
    and now.tier == once.tier + 1
    and now.given_to == now.tier
    and now.assignment == faithful.each_time(once.assignment, times)
    and every group in 0..once.groups.size {
      now.assignment.count(it => it == group) == times * once.assignment.count(it => it == group)
    }
}

spec fn are_factors_repeated(now: [Factor], once: [Factor], repeat: Repeat, followed: Int) -> Bool {
  now.size == once.size + repeat.factors.size
    and (every at, factor in once {
      if factor.tier > repeat.level {
        is_repeated(now[at], factor, repeat.times)
      } else {
        now[at] == factor
      }
    })
    and (every at, bare in repeat.factors {
      is_dealt_in_turn(now[once.size + at], bare, repeat.times, followed)
    })
}

spec fn is_dealt_in_turn(now: Factor, bare: Factor, times: Int, followed: Int) -> Bool {
  now == Factor { ..bare, assignment: now.assignment }
    and faithful.goes_round(now, each_time(range_list(0, followed), times), followed)
}

spec fn is_finished(answers: Answers, once: Draft, repeat: Repeat?, now: Draft) -> Bool {
  is_one_time(answers, once) and match repeat {
    some(found) => is_repeat_for(answers, found)
      and are_tiers_repeated(now.tiers, once.tiers, found)
      and are_factors_repeated(
        now.factors,
        once.factors,
        found,
        once.tiers[found.level].parents.size,
      )
    none => answers.repeats.kind == :once and now == once
  }
}

proof fn stacking_repeats_the_list(once: [Size], held: [Int], times: Int) {
  require holds(once, held)
  claim holds(stacked(once, times, held.size), each_time(held, times))

  if times > 0 {
    stacking_repeats_the_list(once, held, times - 1)
    start = (times - 1) * held.size
    last = once.map(parent => start + parent)
    prove every parent in 0..start { last.count(it => it == parent) == 0 }
    prove every parent in start..start + held.size {
      last.count(it => it == parent) == held[parent - start]
    }
  }
}

proof fn a_level_fills_its_parents(answers: Answers, level: Size, tier: Tier, batches: Int) {
  require is_tier_for(answers, level, tier, batches) and batches >= 0
  claim fills(tier.parents, batches * said.parents(answers, level))
}

proof fn no_unit_is_left_empty(answers: Answers, tiers: [Tier]) {
  require has_levels(answers, tiers) and has_repeats(answers, tiers)
  claim has_no_empty_unit(tiers)

  last = said.followed(answers) else answers.levels.size
  prove every at, tier in tiers {
    fills(tier.parents, if at == 0 { 1 } else { tiers[at - 1].parents.size })
  } by {
    if at != last + 1 {
      level = if at > last { at - 1 } else { at }
      a_level_fills_its_parents(answers, level, tier, said.batches(answers, level))
      prove if level > 0 {
        tiers[tier_of(answers, level - 1)].parents.size
          == said.batches(answers, level - 1) * said.parents(answers, level)
      }
    }
  }
}

proof fn levels_are_kept(answers: Answers, once: Draft, repeat: Repeat?, now: Draft) {
  require is_finished(answers, once, repeat, now)
  claim has_levels(answers, now.tiers) and has_repeats(answers, now.tiers)

  prove every level in 0..answers.levels.size {
    now.tiers.get(tier_of(answers, level)) is some(tier)
      and tier.parents.size == said.in_whole_study(answers, level)
      and is_tier_for(answers, level, tier, said.batches(answers, level))
  } by {
    prove is_tier_for(answers, level, once.tiers[level], 1)
    prove if level > 0 { is_tier_for(answers, level - 1, once.tiers[level - 1], 1) }
    stacking_repeats_the_list(
      once.tiers[level].parents,
      said.held(answers, level),
      said.batches(answers, level),
    )
  }
}

proof fn factor_is_kept(answers: Answers, once: Draft, repeat: Repeat?, now: Draft, at: Size) {
  require is_finished(answers, once, repeat, now) and at < now.factors.size
  claim is_as_said(answers, now.tiers, now.factors[at])

  if at < once.factors.size { prove is_drafted(answers, once.factors[at]) }
}

proof fn is_faithful(answers: Answers, once: Draft, repeat: Repeat?, now: Draft) {
  require is_finished(answers, once, repeat, now)
  claim has_levels(answers, now.tiers) and has_repeats(answers, now.tiers)
  claim has_no_empty_unit(now.tiers) and has_every_factor(answers, now.factors)
  claim every factor in now.factors { is_as_said(answers, now.tiers, factor) }
  claim every factor in now.factors {
    now.tiers.get(factor.tier) is some(tier) and assigns_all(factor, tier.parents.size)
  }

  levels_are_kept(answers, once, repeat, now)
  no_unit_is_left_empty(answers, now.tiers)
  prove every at, factor in now.factors { is_as_said(answers, now.tiers, factor) } by {
    factor_is_kept(answers, once, repeat, now, at)
  }
}
