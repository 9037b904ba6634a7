import ../rules/advice { advise }
import ../rules/fieldwork { fieldwork, seeds }
import ../rules/reconstruct { reconstruct }
import ../rules/studies { Study }

test "a description names every kind of thing, every treatment and every obstacle" (study: Study) {
  answers = study.answers()
  design = reconstruct(answers)
  advice = advise(design)
  text = description(design, advice).join(" ")
  for level in 0..answers.levels.size {
    expect text.contains(answers.noun(level).one) or text.contains(answers.noun(level).many)
  }

  for treatment in answers.treatments { expect text.contains(capitalized(treatment.name)) }
  match advice {
    :referral(obstacles) => expect obstacles.all(it => text.contains(explain(design, it)))
    :analysis(plan) =>
      expect guidance.reasons(design, plan).size >= 2 and guidance.cautions(design, plan).size >= 1
  }
}

test "the description of an uneven study has the numbers that its rows do" {
  study = fieldwork(each(0..seeds))
  design = reconstruct(study.answers)
  [layout, treatments, _] = description(design, advise(design))[..] else panic("there are three")
  expect layout.contains("The study has {study.things_at(0).with_commas()} tray")
  expect layout.contains("That makes {study.rows.size.with_commas()} measurement")
  for level in 1..study.answers.levels.size {
    expect layout.contains("({study.things_at(level).with_commas()} in all)")
  }

  times = Set.of(study.rows.map(row => row.time)).size
  kind = study.answers.repeats.kind
  expect layout.contains("has {times} readings") == (kind == :readings)
  expect layout.contains("is followed over {times} weeks") == (kind == :over_time)
  expect layout.contains("takes {times} turns") == (kind == :in_turn)
  for index, treatment in study.answers.treatments {
    if treatment.origin == :number { continue }
    for group in treatment.groups {
      size = study.things_in(treatment.level else panic("it was placed"), index, group)
      expect treatments.contains("{group} (n = {size.with_commas()} ")
    }
  }
}
