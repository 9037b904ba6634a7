// Builds the design that the answers describe, or fails with the first Gap in them.
import unicode
import ./answers { Answers, Repeats, name_or }
import ./counts { Gap, repeat_gap, treatment_gap }
import ./dealing { deal }
import ./design { Design, Factor, FactorKind, Outcome }
import ./faithful { is_tier_for, stacked, tier_of }
import ./nesting { Nesting, Tier, TierKind }
import ./nouns { Noun }
import ./said

type Draft { tiers: List<Tier> = [], factors: List<Factor> = [] }

pub fn reconstruct(answers: Answers) -> Design {
  claim if succeeds { faithful.has_levels(answers, result.nesting.tiers) }
  claim if succeeds {
    result.outcome.scale == answers.scale and result.complications == answers.complications
  }

  scale = answers.scale
    else fail Gap { question: :outcome, request: "Say what kind of value each measurement is." }
  check_nesting(answers)
  repeat = read_repeat(answers)
  check_treatments(answers)

  var draft = Draft {}
  for level in 0..answers.levels.size {
    invariant draft.tiers.size == level
    invariant every done in 0..level { is_tier_for(answers, done, draft.tiers[done], 1) }

    draft.add_level(answers, level)
  }

  spec once = draft.tiers
  if repeat is some(found) { draft.add_repeat(found) }
  prove every level in 0..answers.levels.size {
    draft.tiers.get(tier_of(answers, level)) is some(tier)
      and tier.parents.size == said.in_whole_study(answers, level)
      and is_tier_for(answers, level, tier, said.batches(answers, level))
  } by {
    prove is_tier_for(answers, level, once[level], 1)
    prove if level > 0 { is_tier_for(answers, level - 1, once[level - 1], 1) }
    faithful.stacking_repeats_the_list(
      once[level].parents,
      said.held(answers, level),
      said.batches(answers, level),
    )
  }

  Design {
    outcome: Outcome { name: name_or(answers.outcome, "outcome"), scale },
    nesting: Nesting { tiers: draft.tiers },
    factors: draft.factors,
    complications: answers.complications,
  }
}

pub type Progress = complete(Design) | unfinished(Gap)

pub fn progress(answers: Answers) -> Progress {
  :complete(reconstruct(answers) catch gap { return :unfinished(gap) })
}

// Just the things and how they nest, which can be drawn before the other questions are answered.
pub fn sketch(answers: Answers) -> Design? {
  var bare = Answers {
    outcome: answers.outcome,
    scale: :amount,
    levels: answers.levels,
    has_nothing_outside: true,
    repeats: Repeats { kind: :once },
    treatments: [],
  }

  // A list for new things is for one time, so a study that has one is drawn at one time.
  fresh = answers.fresh_levels()
  if fresh.any(level => answers.levels[level].spread is not none) {
    for level in fresh {
      once = counts.total(answers, level) catch _ { break }
      bare.levels[level].total = "{once}"
    }
  }

  reconstruct(bare) catch _ { return none }
}

fn check_nesting(answers: Answers) {
  for level in 0..answers.levels.size { _ = counts.spread(answers, level) }
  if not answers.has_nothing_outside {
    request = "Say whether the {answers.noun(0).many} were grouped or paired in anything bigger."
    fail Gap { question: :nesting, request }
  }
}

fn check_treatments(answers: Answers) {
  for index, treatment in answers.treatments {
    _ = placed_level(answers, index)
    keys = treatment.group_names().map(name => unicode.lower(name))
    if treatment.origin != :number and Set.of(keys).size < keys.size {
      fail treatment_gap("Give each group of {answers.treatment_name(index)} a different name.")
    }
  }
}

fn placed_level(answers: Answers, index: Size) -> Size {
  answers.chosen_level(answers.treatments[index].level)
    else fail treatment_gap("Say which things {answers.treatment_name(index)} applies to.")
}

// The factor for a treatment, with nothing assigned yet.
fn factor_for(answers: Answers, index: Size, tier: Size, given_to: Size) -> Factor {
  treatment = answers.treatments[index]
  kind: FactorKind = match treatment.origin {
    :assigned => :treatment
    :observed => :observed
    :number => :number
  }

  groups = if kind == :number { List<Text>() } else { treatment.group_names() }
  Factor { name: answers.treatment_name(index), kind, groups, tier, given_to }
}

fn Draft.add_level(edit self, answers: Answers, level: Size) {
  claim if succeeds {
    @tiers.size == (old @tiers).size + 1
      and (old @tiers).is_prefix_of(@tiers)
      and is_tier_for(answers, level, @tiers[@tiers.size - 1], 1)
  }

  units = deal(counts.shares(answers, level))
  @tiers.push(Tier { noun: answers.noun(level), parents: units.map(unit => unit.parent) })

  combinations = counts.combinations(answers, level)
  for index in 0..answers.treatments.size {
    if counts.home_level(answers, index) != level { continue }
    assignment = units.filter_map(unit => combinations[unit.combination].groups.get(index))
    @factors.push(Factor { ..factor_for(answers, index, level, level), assignment })
  }
}

// Each thing of `level` was gone back to `times` times, and `factors` tell those times apart.
type Repeat { kind: TierKind, noun: Noun, level: Size, times: Size, factors: List<Factor> = [] }

fn read_repeat(answers: Answers) -> Repeat? {
  claim if succeeds {
    every level in 0..answers.levels.size {
      if result is some(repeat) and level > repeat.level {
        answers.is_fresh(level) and said.batches(answers, level) == repeat.times
      } else {
        not answers.is_fresh(level)
      }
    }
  }

  claim if succeeds and result is some(repeat) { repeat.level < answers.levels.size }

  kind =
    answers.repeats.kind else fail repeat_gap("Say whether anything was measured more than once.")
  match kind {
    :once => none
    :readings => Repeat {
      kind: :readings,
      noun: Noun.from_plural("readings"),
      level: answers.levels.size - 1,
      times: counts.times_measured(answers),
    }
    :over_time => repeat_over_time(answers)
    :in_turn => repeat_in_turn(answers)
  }
}

fn repeat_over_time(answers: Answers) -> Repeat {
  (times, noun) = counts.occasions(answers)
  level = followed_level(answers)
  groups = List.filled_by(times, time => "{time + 1}")
  factor = Factor { name: noun.one, kind: :time, groups, tier: level + 1, given_to: level }
  Repeat { kind: :occasions, noun, level, times, factors: [factor] }
}

fn repeat_in_turn(answers: Answers) -> Repeat {
  level = followed_level(answers)
  var factors = List<Factor>()
  for index, treatment in answers.treatments {
    if not answers.is_in_turn(treatment) { continue }
    given_to = placed_level(answers, index)
    if given_to > level {
      fail treatment_gap(
        "The {answers.noun(given_to).many} were new each time, so they can’t have had every {answers.treatment_name(index)} in turn."
      )
    }

    factors.push(factor_for(answers, index, level + 1, given_to))
  }

  (times, noun) = counts.turns(answers)
  Repeat { kind: :turns, noun, level, times, factors }
}

fn followed_level(answers: Answers) -> Size {
  answers.chosen_level(answers.repeats.level)
    else fail repeat_gap("Say which things were the same each time.")
}

// Puts a tier of repeats inside the followed things, and copies all that they hold for each repeat.
// Every unit of the first repeat comes before any of the second, which is the order of measuring.
fn Draft.add_repeat(edit self, repeat: Repeat) {
  require repeat.level < @tiers.size
  claim if succeeds { @tiers.size == (old @tiers).size + 1 }
  claim if succeeds {
    every at, once in old @tiers {
      if at <= repeat.level {
        @tiers[at] == once
      } else {
        now = @tiers[at + 1]
        now.kind == once.kind
          and now.noun == once.noun
          and now.parents == stacked(once.parents, repeat.times, (old @tiers)[at - 1].parents.size)
      }
    }
  }

  (level, times) = (repeat.level, repeat.times)
  sizes = @tiers.map(tier => tier.parents.size)
  if sizes[sizes.size - 1] * times > counts.max_measurements { fail counts.too_large(:repeats) }

  for inner in level + 1..sizes.size {
    @tiers[inner].parents = renewed(@tiers[inner].parents, times, sizes[inner - 1])
  }

  for edit factor in @factors {
    if factor.tier > level { factor = repeated(factor, times) }
  }

  followed = sizes[level]
  parents = List.filled_by(times * followed, unit => Size(unit % followed))
  @tiers.insert(level + 1, Tier { kind: repeat.kind, noun: repeat.noun, parents })

  // The number of a repeat is written with a digit for each factor, which is that factor's group.
  var stride = times * followed
  for factor in repeat.factors {
    stride /= factor.groups.size
    assignment = List.filled_by(times * followed, unit => Size(unit / stride % factor.groups.size))
    @factors.push(Factor { ..factor, assignment })
  }
}

fn renewed(once: [Size], times: Size, parent_count: Size) -> List<Size> {
  claim result == stacked(once, times, parent_count)

  var parents = List<Size>()
  for time in 0..times {
    parents.append(once.map(parent => Size(time * parent_count + parent)))
  }

  parents
}

// A factor of things that were new each time, which are now a tier further in.
fn repeated(take factor: Factor, times: Size) -> Factor {
  once = factor.assignment
  assignment = List.filled_by(times * once.size, unit => once[unit % once.size])
  Factor { ..factor, tier: factor.tier + 1, given_to: factor.tier + 1, assignment }
}
