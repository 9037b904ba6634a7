import ./answers { Level, Treatment }
import ./studies { type_shares }

fn pups(total: Str, list: Text?, treated: Size = 0) -> Answers {
  Answers {
    levels: [Level { many: "litters", total: "3" }, Level { many: "pups", total, spread: list }],
    treatments: [Treatment { groups: ["sham", "drug"], level: treated }],
  }
}

fn request_for(answers: Answers, level: Size) -> Text {
  _ = shares(answers, level) catch gap { return gap.request }
  "none"
}

test "things are spread evenly only if they divide evenly" {
  expect spread(pups("12", none), 1) == [4, 4, 4]
  expect spread(pups("12", "6, 2 4"), 1) == [6, 2, 4]
  expect request_for(pups("13", none), 1)
    .starts_with("13 pups don’t divide evenly among 3 litters.")
}

test "counts that can't be right are asked for again" {
  expect request_for(pups(each("", "0", "2.5", "ten", "99999999999999999999"), none), 1)
    .starts_with("Say how many pups")
  expect request_for(pups("2", none), 1).starts_with("There are fewer pups than litters.")
  expect request_for(pups("50001", none), 1).contains("50,000 measurements at most")
  expect request_for(pups("12", each("", "6, 6", "6, 6, 0")), 1).ends_with("3 numbers, from 1 up.")
  expect request_for(pups("12", "4, 4, 5"), 1)
    == "The list adds up to 13 pups, but the total is 12."
}

test "unequal groups have to be given, and to add up" {
  var answers = pups("12", none)
  expect request_for(answers, 0).starts_with("3 litters can’t make 2 equal groups.")
  type_shares(edit answers, 0, "2", "2")
  expect request_for(answers, 0) == "The groups add up to 4 litters, but the study has 3."
  type_shares(edit answers, 0, "2", "1")
  expect shares(answers, 0) == [[2, 1]]
}

test "a total that's half typed doesn't make another treatment unequal" {
  var answers = pups("12", none, treated: 1)
  answers.treatments.push(Treatment { groups: ["low", "mid", "high"], level: 0 })
  type_shares(edit answers, 1, "4", "6")
  answers.levels[1].total = "3"
  expect is_unequal(answers, 0)
  answers.levels[1].total = "30"
  expect shares(answers, 0) == [[1, 1, 1]] and shares(answers, 1) == [[4, 6], [4, 6], [4, 6]]
}

type Held = Int where 0 <= it <= max_measurements

test "any list is read back, with or without commas in its numbers" (held: List<Held>) {
  (separator, has_commas) = each((",", false), (" ", false), (" ", true), (", ", true))
  typed = held.map(it => if has_commas { it.with_commas() } else { "{it}" }).join(separator)
  expect per_parent(typed, held.size) == held.map(it => Size(it))
}
