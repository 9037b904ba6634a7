import ./answers { Level, Treatment }

fn treated_pups(total: Str) -> Answers {
  Answers {
    levels: [Level { many: "litters", total: "3" }, Level { many: "pups", total }],
    treatments: [Treatment { level: 1 }],
  }
}

test "treating the only pup of each litter is treating the litters" {
  expect home_level(treated_pups("3"), 0) == 0
  expect home_level(treated_pups("6"), 0) == 1
}

test "a pup that's new each week isn't the only pup of its litter" {
  var answers = treated_pups("3")
  answers.repeats.kind = :over_time
  answers.repeats.level = 0
  expect home_level(answers, 0) == 1
}
