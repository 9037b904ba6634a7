// Builds the design that the answers describe, or fails with the first Gap in them.
import unicode
import ./answers { Answers, Repeats, name_or }
import ./counts
import ./dealing { Dealt, deal }
import ./design { Design, Factor, FactorKind, Outcome, assigns_all }
import ./division
import ./faithful {
  each_time, has_every_factor, has_levels, has_repeats, has_sizes, holds, is_as_said, is_named_for,
  is_tier_for, tier_of,
}
import ./gaps { Gap, repeat_gap, treatment_gap }
import ./nesting { Nesting, Tier, TierKind, fills, has_no_empty_unit }
import ./nouns { Noun }
import ./ordering
import ./said

part proofs/reconstruct

type Draft { tiers: List<Tier> = [], factors: List<Factor> = [] }

pub fn reconstruct(answers: Answers) -> Design {
  claim if succeeds { has_levels(answers, result.nesting.tiers) }
  claim if succeeds { has_repeats(answers, result.nesting.tiers) }
  claim if succeeds {
    every factor in result.factors { is_as_said(answers, result.nesting.tiers, factor) }
  }

  claim if succeeds { has_every_factor(answers, result.factors) }
  claim if succeeds { result.nesting.measurements() <= 50_000 }
  claim if succeeds {
    result.outcome.scale == answers.scale and result.complications == answers.complications
  }

  scale = answers.scale
    else fail Gap { question: :outcome, request: "Say what kind of value each measurement is." }
  check_nesting(answers)
  repeat = read_repeat(answers)
  var draft = draft_levels(answers)
  for level in 1..answers.levels.size { ordering.check_order(answers, level) }

  spec once = draft
  if repeat is some(found) { draft.add_repeat(found) }
  proof is_faithful(answers, once, repeat, draft)

  outcome = Outcome { name: name_or(answers.outcome, "outcome"), scale }
  Design(outcome, Nesting { tiers: draft.tiers }, draft.factors, answers.complications)
}

pub type Progress = complete(Design) | unfinished(Gap)

pub fn progress(answers: Answers) -> Progress {
  :complete(reconstruct(answers) catch gap { return :unfinished(gap) })
}

// Just the things and how they nest, which can be drawn before the other questions are answered.
pub fn sketch(answers: Answers) -> Design? {
  var bare = Answers {
    outcome: answers.outcome,
    scale: :amount,
    levels: answers.levels,
    has_nothing_outside: true,
    repeats: Repeats { kind: :once },
    treatments: [],
  }

  // A list for new things is for one time, so a study that has one is drawn at one time.
  fresh = answers.fresh_levels()
  if fresh.any(level => answers.levels[level].spread is not none) {
    for level in fresh {
      once = counts.total(answers, level) catch _ { break }
      bare.levels[level].total = "{once}"
    }
  }

  reconstruct(bare) catch _ { return none }
}

fn check_nesting(answers: Answers) {
  for level in 0..answers.levels.size { _ = counts.spread(answers, level) }
  if not answers.has_nothing_outside {
    request = "Say whether the {answers.noun(0).many} were grouped or paired in anything bigger."
    fail Gap { question: :nesting, request }
  }
}

// The level that each treatment is counted at. One that was taken in turn has none.
fn read_homes(answers: Answers) -> List<Size?> {
  claim if succeeds {
    result.size == answers.treatments.size and every index, home in result {
      home == division.home_level(answers, index) and match home {
        some(level) => level < answers.levels.size
        none => answers.is_in_turn(answers.treatments[index])
      }
    }
  }

  var homes = List<Size?>()
  for index, treatment in answers.treatments {
    _ = placed_level(answers, index)
    keys = treatment.group_names().map(name => unicode.lower(name))
    if treatment.origin != :number and Set.of(keys).size < keys.size {
      fail treatment_gap("Give each group of {answers.treatment_name(index)} a different name.")
    }

    homes.push(division.home_level(answers, index))
  }

  homes
}

fn placed_level(answers: Answers, index: Size) -> Size {
  answers.chosen_level(answers.treatments[index].level)
    else fail treatment_gap("Say which things {answers.treatment_name(index)} applies to.")
}

// The factor for a treatment, with nothing assigned yet.
fn factor_for(answers: Answers, index: Size, tier: Size, given_to: Size) -> Factor {
  claim is_named_for(answers, index, result) and result.tier == tier and result.given_to == given_to

  treatment = answers.treatments[index]
  kind: FactorKind = match treatment.origin {
    :assigned => :treatment
    :observed => :observed
    :number => :number
  }

  groups = if kind == :number { List<Text>() } else { treatment.group_names() }
  Factor { name: answers.treatment_name(index), kind, groups, tier, given_to, treatment: index }
}

// The study as it was at one time.
fn draft_levels(answers: Answers) -> Draft {
  claim if succeeds { is_one_time(answers, result) }

  homes = read_homes(answers)
  var draft = Draft {}
  for level in 0..answers.levels.size {
    invariant every index, home in homes {
      if home is some(done) and done < level {
        any factor in draft.factors { factor.treatment == index }
      }
    }

    draft.add_level(answers, level, homes)
  }

  draft
}

fn Draft.add_level(edit self, answers: Answers, level: Size, homes: [Size?]) {
  proved require every index, home in homes { home == division.home_level(answers, index) }
  claim if succeeds {
    @tiers.size == (old @tiers).size + 1
      and (old @tiers).is_prefix_of(@tiers)
      and is_tier_for(answers, level, @tiers[@tiers.size - 1], 1)
  }

  claim if succeeds { (old @factors).is_prefix_of(@factors) }
  claim if succeeds {
    every at in (old @factors).size..@factors.size { is_drafted(answers, @factors[at]) }
  }

  claim if succeeds {
    every index, home in homes {
      if home == level {
        any factor in @factors { factor.treatment == index }
      }
    }
  }

  units = deal_level(answers, level)
  @tiers.push(Tier { noun: answers.noun(level), parents: units.map(unit => unit.parent) })
  for index, home in homes {
    if home == level { @factors.push(assigned(answers, index, level, units)) }
  }
}

fn deal_level(answers: Answers, level: Size) -> List<Dealt> {
  claim if succeeds {
    counts.adds_up(answers, level) and are_in_groups(answers, level, result)
  }

  claim if succeeds {
    holds(result.map(unit => unit.parent), said.held(answers, level))
  }

  shares = counts.shares(answers, level)
  prove shares.map(row => row.sum()) == said.held(answers, level)
  deal(shares)
}

fn assigned(answers: Answers, index: Size, level: Size, units: [Dealt]) -> Factor {
  proved require are_in_groups(answers, level, units)
  claim is_named_for(answers, index, result) and result.tier == level and result.given_to == level
  claim has_sizes(answers, index, level, result, 1)

  var factor = factor_for(answers, index, level, level)
  if factor.has_groups() {
    groups = division.groups_by_combination(answers, level, index)
    factor.assignment = units.map(unit => groups[unit.combination])
    prove every group in 0..factor.groups.size {
      factor.assignment.count(it => it == group) == dealing.in_group(units, groups, group)
    }
  }

  factor
}

// Each thing of `level` was gone back to `times` times, and `factors` tell those times apart.
type Repeat { kind: TierKind, noun: Noun, level: Size, times: Size, factors: List<Factor> = [] }

fn read_repeat(answers: Answers) -> Repeat? {
  claim if succeeds {
    if result is some(repeat) {
      is_repeat_for(answers, repeat)
    } else {
      answers.repeats.kind == :once
    }
  }

  kind =
    answers.repeats.kind else fail repeat_gap("Say whether anything was measured more than once.")
  match kind {
    :once => none
    :readings => Repeat {
      kind: :readings,
      noun: Noun.from_plural("readings"),
      level: answers.levels.size - 1,
      times: counts.times_measured(answers),
    }
    :over_time => repeat_over_time(answers)
    :in_turn => repeat_in_turn(answers)
  }
}

fn repeat_over_time(answers: Answers) -> Repeat {
  (times, noun) = counts.occasions(answers)
  level = followed_level(answers)
  groups = List.filled_by(times, time => "{time + 1}")
  factor = Factor { name: noun.one, kind: :time, groups, tier: level + 1, given_to: level }
  Repeat { kind: :occasions, noun, level, times, factors: [factor] }
}

fn repeat_in_turn(answers: Answers) -> Repeat {
  require answers.repeats.kind == :in_turn
  claim if succeeds { is_repeat_for(answers, result) }

  level = followed_level(answers)
  var factors = List<Factor>()
  for index, treatment in answers.treatments {
    if not answers.is_in_turn(treatment) { continue }
    given_to = placed_level(answers, index)
    if given_to > level {
      fail treatment_gap(
        "The {answers.noun(given_to).many} were new each time, so they can’t have had every {answers.treatment_name(index)} in turn."
      )
    }

    factors.push(factor_for(answers, index, level + 1, given_to))
  }

  (times, noun) = counts.turns(answers)
  Repeat { kind: :turns, noun, level, times, factors }
}

fn followed_level(answers: Answers) -> Size {
  answers.chosen_level(answers.repeats.level)
    else fail repeat_gap("Say which things were the same each time.")
}

// Puts a tier of repeats inside the followed things, and copies all that they hold for each repeat.
// Every unit of the first repeat comes before any of the second, which is the order of measuring.
fn Draft.add_repeat(edit self, repeat: Repeat) {
  require repeat.level < @tiers.size
  claim if succeeds { are_tiers_repeated(@tiers, old @tiers, repeat) }
  claim if succeeds {
    @tiers[@tiers.size - 1].parents.size <= counts.max_measurements
  }

  claim if succeeds {
    are_factors_repeated(@factors, old @factors, repeat, (old @tiers)[repeat.level].parents.size)
  }

  (level, times) = (repeat.level, repeat.times)
  sizes = @tiers.map(tier => tier.parents.size)
  if sizes[sizes.size - 1] * times > counts.max_measurements { fail counts.too_large(:repeats) }

  for inner in level + 1..sizes.size {
    invariant @tiers.size == sizes.size and every at, once in old @tiers {
      if level < at < inner {
        @tiers[at].kind == once.kind
          and @tiers[at].noun == once.noun
          and @tiers[at].parents == stacked(once.parents, times, sizes[at - 1])
      } else {
        @tiers[at] == once
      }
    }

    @tiers[inner].parents = renewed(@tiers[inner].parents, times, sizes[inner - 1])
  }

  for edit factor in @factors {
    if factor.tier > level { factor = repeated(factor, times) }
  }

  followed = List.filled_by(sizes[level], unit => Size(unit))
  @tiers.insert(level + 1, Tier {
    kind: repeat.kind,
    noun: repeat.noun,
    parents: over_and_over(followed, times),
  })

  @factors.append(repeat.dealt_in_turn(followed.size))
}

// The number of a repeat is written with a digit for each factor, which is that factor's group.
fn Repeat.dealt_in_turn(self, followed: Size) -> List<Factor> {
  claim result.size == @factors.size
  claim every at, bare in @factors { is_dealt_in_turn(result[at], bare, @times, followed) }

  var dealt = List<Factor>(), stride = @times
  for at, factor in @factors {
    invariant stride <= @times and dealt.size == at
    invariant every done in 0..at {
      is_dealt_in_turn(dealt[done], @factors[done], @times, followed)
    }

    stride /= factor.groups.size
    groups = digits(@times, stride, factor.groups.size)
    dealt.push(Factor { ..factor, assignment: for_all_followed(groups, followed) })
  }

  dealt
}

fn digits(times: Size, stride: Size, base: Size) -> List<Size> {
  require stride > 0 and base > 0 and stride * base <= times
  claim result.size == times and every digit in result { digit < base }
  claim every digit in 0..base { result.has(digit) }

  found = List.filled_by(times, time => Size(time / stride % base))
  prove every digit in 0..base { digit * stride < times and found[digit * stride] == digit }
  found
}

// Gives each time's group to all of the followed things.
fn for_all_followed(groups: [Size], followed: Size) -> List<Size> {
  claim result.size == groups.size * followed and every group in result { groups.has(group) }
  claim every group in groups {
    faithful.reaches_all(result, each_time(range_list(0, followed), groups.size), followed, group)
  }

  var assignment = List<Size>()
  for time, group in groups {
    invariant assignment.size == time * followed and every given in assignment { groups.has(given) }
    invariant every done in groups[..time] {
      faithful.reaches_all(assignment, each_time(range_list(0, followed), time), followed, done)
    }

    assignment.append(List.filled(followed, group))
    prove every unit in 0..followed {
      assignment[time * followed + unit] == group
        and each_time(range_list(0, followed), time + 1)[time * followed + unit] == unit
    }
  }

  assignment
}

fn renewed(once: [Size], times: Size, parent_count: Size) -> List<Size> {
  claim result == stacked(once, times, parent_count)

  var parents = List<Size>()
  for time in 0..times {
    parents.append(once.map(parent => Size(time * parent_count + parent)))
  }

  parents
}

// A factor of things that were new each time, which are now a tier further in.
fn repeated(take factor: Factor, times: Size) -> Factor {
  claim is_repeated(result, old factor, times)

  assignment = over_and_over(factor.assignment, times)
  Factor { ..factor, tier: factor.tier + 1, given_to: factor.tier + 1, assignment }
}

fn over_and_over(once: [Size], times: Size) -> List<Size> {
  claim result == each_time(once, times)
  claim every item: Size {
    result.count(it => it == item) == times * once.count(it => it == item)
  }

  var all = List<Size>()
  for _ in 0..times { all.extend(once) }
  all
}
