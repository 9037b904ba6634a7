import ../rules/answers { Treatment }
import ../rules/examples { Example }
import ../rules/studies { Study }
import ./script_helpers { script_for, script_if_advised }

test "leaves are averaged by tray before they're tested" {
  expect script_for(Example.leaves.answers()).text.ends_with(
    "aggregate(leaf_area ~ tray + temperature, data = study, FUN = mean)\n\nt.test(leaf_area ~ temperature, data = study)"
  )
}

test "a crossover is paired by person" {
  script = script_for(Example.coffee.answers()).text
  expect script.contains("tapply(reaction_time, list(person, drink), mean)")
  expect script.ends_with("paired = TRUE)")
}

test "a mixed model has a term for everything that's shared" {
  expect script_for(Example.diets.answers()).text
    .contains("(body_mass ~ diet * week + (1 | cage) + (1 | cage:week) + (1 | mouse),")
  expect script_for(Example.field.answers()).text
    .contains("(yield ~ watering * variety + (1 | field) + (1 | field:variety) + (1 | strip),")

  var answers = Example.coffee.answers()
  answers.treatments.push(Treatment { name: "sleep" })
  answers.treatments.push(Treatment { name: "age", origin: :number })
  expect script_for(answers).text
    .contains("~ age + drink * sleep + (1 | person) + (1 | person:drink) + (1 | person:sleep),")
}

test "related measurements are always averaged, matched or modeled" (study: Study) {
  script = script_if_advised(study.answers()) else return
  nesting = script.design.nesting
  allows_for_them =
    ["aggregate(", "tapply(", "aov(", "(1 | "].any(call => script.text.contains(call))
  expect allows_for_them == (nesting.size_of(0) < nesting.measurements())
}
