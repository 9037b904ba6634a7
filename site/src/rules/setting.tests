import ./advice { Obstacle, advise }
import ./answers { Origin, Repeats }
import ./fieldwork { fieldwork, seeds }
import ./reconstruct { reconstruct }
import ./studies { simple }

test "it's said of just those designs whose one outermost thing only holds other things" {
  answers = fieldwork(each(0..seeds)).answers
  design = reconstruct(answers)
  is_single = advise(design) is :referral(reasons) and reasons.has(:single_unit)
  only_holds =
    design.nesting.tiers.get(1)?.kind == :things and design.factors.all(it => it.given_to > 0)
  expect may_be_only_the_setting(answers) == (is_single and only_holds)
}

test "what's counted at the only plant in the only tray is counted at the tray" {
  var answers = simple(:amount, [1, 1, 20], 2)
  answers.treatments[0].origin = each(Origin.assigned, Origin.observed, Origin.number)
  expect may_be_only_the_setting(answers)
  answers.treatments[0].level = each(0, 1)
  expect not may_be_only_the_setting(answers)
}

test "a tray that was gone back to, or that took treatments in turn, is more than a setting" {
  var answers = simple(:amount, [1, 20], 1)
  answers.repeats = Repeats { kind: :over_time, times: "2", level: 1 }
  expect may_be_only_the_setting(answers)
  answers.repeats.level = 0
  expect not may_be_only_the_setting(answers)

  answers.repeats = Repeats { kind: :in_turn, level: 1 }
  expect may_be_only_the_setting(answers)
  answers.treatments[0].level = 0
  expect not may_be_only_the_setting(answers)
}

test "it isn't guessed while a question that bears on it is open" {
  var answers = simple(:amount, [1, 20], 1)
  expect may_be_only_the_setting(Answers { ..answers, scale: none })
  expect not may_be_only_the_setting(Answers { ..answers, repeats: Repeats {} })
  expect not may_be_only_the_setting(Answers { ..answers, repeats: Repeats { kind: :over_time } })
  answers.treatments[0].level = none
  expect not may_be_only_the_setting(answers)
}

test "one thing with nothing inside it is the study itself" {
  readings = Repeats { kind: :readings, times: "3" }
  expect not may_be_only_the_setting(Answers {
    ..simple(:amount, [1], 0),
    treatments: [],
    repeats: readings,
  })
}
