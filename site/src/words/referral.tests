import ../rules/advice { advise }
import ../rules/reconstruct { reconstruct }
import ../rules/studies { Study }

test "a description names every kind of thing, every treatment and every obstacle" (study: Study) {
  answers = study.answers()
  design = reconstruct(answers)
  advice = advise(design)
  text = description(design, advice).join(" ")
  for level in 0..answers.levels.size {
    expect text.contains(answers.noun(level).one) or text.contains(answers.noun(level).many)
  }

  for treatment in answers.treatments { expect text.contains(capitalized(treatment.name)) }
  match advice {
    :referral(obstacles) => expect obstacles.all(it => text.contains(explain(design, it)))
    :analysis(plan) =>
      expect guidance.reasons(design, plan).size >= 2 and guidance.cautions(design, plan).size >= 1
  }
}
