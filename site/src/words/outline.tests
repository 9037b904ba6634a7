import ../rules/answers { Repeats, Treatment }
import ../rules/division
import ../rules/fieldwork { fieldwork, seeds }
import ../rules/gaps { Gap }
import ../rules/reconstruct { reconstruct }
import ../rules/studies { simple }

test "any study with too many things is referred, and described with all of its totals and groups" {
  var answers = fieldwork(each(0..seeds)).answers
  answers.levels[answers.levels.size - 1].total = "50,001"
  expect reconstruct(answers) fails Gap { is_too_large: true, .. }
  text = description(answers)[0]
  expect answers.levels.all(level => text.contains(" {level.total} {level.many}"))
  for treatment in answers.treatments {
    expect treatment.origin == :number or treatment.groups.all(group => text.contains(group))
  }
}

test "each kind of treatment is described with its own things" {
  answers = Answers {
    ..simple(:count, [10, 20, 30_000], 0),
    repeats: Repeats { kind: :in_turn, level: 2 },
    treatments: [
      Treatment { name: "light", groups: ["dim", "bright"], level: 2 },
      Treatment { name: "species", origin: :observed, groups: ["oak", "ash"], level: 1 },
      Treatment { name: "depth", origin: :number, level: 0 },
    ],
    complications: [:moved],
  }

  expect reconstruct(answers) fails Gap { is_too_large: true, .. }
  expect description(answers)[0]
    == "The outcome is outcome, which is a count. The study has 30000 leaves in 20 plants in 10 trays. The same leaves are measured with each treatment. Light is given to leaves in turn: dim and bright. Species is a trait of plants: oak and ash. Depth is a number that describes trays. Things moved from one group to another."
}

test "the description has every list and size that was typed" {
  answers = fieldwork(each(0..seeds)).answers
  text = description(answers)[0]
  for level, things in answers.levels {
    when = if answers.is_fresh(level) { " (for one time)" } else { "" }
    if things.spread is some(list) {
      expect text.contains(
        "{things.many} in each {answers.noun(level - 1).one}{when} varies: {list}."
      )
    }

    expect text.contains("unequal numbers of {things.many}") == not things.shares.is_empty()
    for field in division.combinations(answers, level) {
      if things.shares.get(field.key) is some(size) {
        expect text.contains("{field.label()} ({size})")
      }
    }
  }
}
