import ./answers { Repeats, Scope, Treatment }
import ./examples { Example }
import ./fieldwork { fieldwork, seeds }
import ./studies { Study, design_of, simple, type_shares }

fn sizes(design: Design) -> List<Size> { design.nesting.tiers.map(tier => tier.parents.size) }

fn sample_sizes(design: Design) -> List<List<Size>> {
  design.factors.map(
    factor => List.filled_by(factor.groups.size, group => design.sample_size(factor, group))
  )
}

test "forty leaves on eight plants in four trays" {
  var answers = Example.leaves.answers()
  expect sizes(reconstruct(answers)) == [4, 8, 40]
  expect sample_sizes(reconstruct(answers)) == [[2, 2]]
  answers.treatments[0].level = 1
  expect sample_sizes(reconstruct(answers)) == [[4, 4]]
  answers.treatments[0].level = 2
  expect reconstruct(answers) fails Gap { question: :treatments, .. }  // Five leaves don't halve.
  type_shares(edit answers, 2, "3", "2")
  expect sample_sizes(reconstruct(answers)) == [[24, 16]]
}

test "each treatment of a split plot has its own sample size" {
  expect sample_sizes(design_of(:field)) == [[3, 3], [6, 6, 6]]
}

test "leaves that are new each week sit inside that plant's week" {
  weekly = Repeats { kind: :over_time, times: "2", level: 1, scope: :one_time }
  design = reconstruct(Answers { ..simple(:amount, [2, 2, 4], 2), repeats: weekly })
  expect design.nesting.tiers.map(tier => tier.kind) == [:things, :things, :occasions, :things]
  expect design.nesting.tiers[2].parents == [0, 1, 0, 1]
  expect design.nesting.tiers[3].parents == [0, 0, 1, 1, 2, 2, 3, 3]
  expect sample_sizes(design) == [[4, 4], [2, 2]]
}

test "with two treatments in turn, everyone gets each combination once" {
  var answers = Example.coffee.answers()
  answers.treatments.push(Treatment { name: "sleep", groups: ["4 h", "6 h", "8 h"] })
  design = reconstruct(answers)
  expect sizes(design) == [12, 72]
  expect design.replication(1) == (1, 1)
  expect sample_sizes(design) == [[12, 12], [12, 12, 12]]
}

test "an open question is asked, and not guessed" {
  full = Example.leaves.answers()
  expect reconstruct(Answers { ..full, scale: none }) fails Gap { question: :outcome, .. }
  expect reconstruct(Answers { ..full, has_nothing_outside: false }) fails Gap {
    question: :nesting,
    ..,
  }

  expect reconstruct(Answers { ..full, treatments: [Treatment {}] }) fails Gap {
    question: :treatments,
    ..,
  }

  twins = Treatment { groups: ["Warm", "warm "], level: 0 }
  expect reconstruct(Answers { ..full, treatments: [twins] }) fails Gap {
    question: :treatments,
    ..,
  }

  repeats = each(
    Repeats {},
    Repeats { kind: :readings, times: "1" },
    Repeats { kind: :over_time, times: "3" },
    Repeats { kind: :readings, times: "1251" },
  )
  expect reconstruct(Answers { ..full, repeats }) fails Gap { question: :repeats, .. }
}

// How many occasions or turns a generated study has.
fn times_in(answers: Answers) -> Int {
  var times = if answers.repeats.kind == :over_time { 3 } else { 1 }
  for treatment in answers.treatments {
    if answers.is_in_turn(treatment) { times *= treatment.groups.size }
  }

  times
}

test "sample sizes match arithmetic on the answers" (study: Study) {
  answers = study.answers()
  design = reconstruct(answers)
  times = times_in(answers)
  for treatment in answers.treatments {
    level = treatment.level else panic("it was placed")
    total = answers.levels[level].total.to_int() else panic("it's a number")
    things = if answers.is_fresh(level) { total * times } else { total }
    expected = if answers.is_in_turn(treatment) { things } else { things / treatment.groups.size }
    factor = design.factors.first_where(it => it.name == treatment.name) else panic("it's kept")
    for group in 0..factor.groups.size { expect design.sample_size(factor, group) == expected }
  }
}

test "the sample sizes of a treatment given once add up to the things in the whole study" (
  study: Study,
  scope: Scope?,
) {
  var answers = study.answers(), in_all = List<Int>()
  answers.repeats.scope = scope
  for level in 0..answers.levels.size {
    once = answers.levels[level].total.to_int() else panic("it's a number")
    in_all.push(if answers.is_fresh(level) { once * times_in(answers) } else { once })
    if scope != :one_time { answers.levels[level].total = "{in_all[level]}" }
  }

  if scope is none and answers.is_fresh(answers.levels.size - 1) {
    expect reconstruct(answers) fails Gap { question: :repeats, .. }
    return
  }

  design = reconstruct(answers)
  expect design.nesting.tiers.filter(it => it.kind == :things).map(it => Int(it.parents.size))
    == in_all
  for treatment in answers.treatments {
    if treatment.origin == :number or answers.is_in_turn(treatment) { continue }
    factor = design.factors.first_where(it => it.name == treatment.name) else panic("it's kept")
    expect design.sample_sizes(factor).sum() == in_all[treatment.level else panic("it was placed")]
  }
}

test "any answers give a design or a request" (answers: Answers) {
  _ = reconstruct(answers) catch gap { expect not gap.request.is_empty() }
}

test "an uneven study has the things and the sample sizes that its rows do" {
  study = fieldwork(each(0..seeds))
  design = reconstruct(study.answers)
  expect design.nesting.measurements() == study.rows.size
  expect design.nesting.tiers.filter(it => it.kind == :things).map(it => it.parents.size)
    == List.filled_by(study.answers.levels.size, level => study.things_at(level))
  for index, treatment in study.answers.treatments {
    level = treatment.level else panic("it was placed")
    factor = design.factors.first_where(it => it.name == treatment.name) else panic("it's kept")
    expect design.nesting.size_of(factor.given_to) == study.things_at(level)
    if treatment.origin == :number { continue }
    expect design.sample_sizes(factor)
      == treatment.groups.map(group => study.things_in(level, index, group))
  }
}
