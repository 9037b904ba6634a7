fn three_levels() -> Answers {
  Answers {
    levels: [Level { many: "trays" }, Level { many: "plants" }, Level { spread: "2, 3" }],
    has_nothing_outside: true,
    treatments: [Treatment { level: 0 }, Treatment { level: 1 }, Treatment { level: 2 }],
  }
}

test "removing a level keeps the other treatments where they were" {
  var answers = three_levels()
  answers.remove_level(1)
  expect answers.treatments.map(it => it.level) == [some(0), none, some(1)]
  expect answers.levels[1].spread == ""
}

test "a removed level takes its own list with it, and leaves the lists that still fit" {
  var answers = three_levels()
  answers.levels[1].spread = "1, 1"
  answers.insert_level(3)
  answers.remove_level(2)
  expect answers.levels.map(it => it.spread) == [none, some("1, 1"), none]
}

test "a new outer level reopens the questions that it could change" {
  var answers = three_levels()
  answers.insert_level(0)
  expect answers.treatments.all(it => it.level is none)
  expect not answers.has_nothing_outside
}

test "names are tidied, and a blank one gets a stand-in" {
  expect name_or("  leaf \n area ", "outcome") == "leaf area"
  expect three_levels().noun(2) == Noun { one: "thing", many: "things" }
}
