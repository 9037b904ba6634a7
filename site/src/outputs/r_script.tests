import ../rules/advice { advise }
import ../rules/answers { Answers, Treatment }
import ../rules/examples { Example }
import ../rules/methods { Method }
import ../rules/reconstruct { reconstruct }
import ../rules/studies { Study, simple }

fn script_for(answers: Answers) -> Text {
  design = reconstruct(answers)
  :analysis(plan) = advise(design) else panic("it's supported")
  r_script(design, plan)
}

test "leaves are averaged by tray before they're tested" {
  expect script_for(Example.leaves.answers()).ends_with(
    "aggregate(leaf_area ~ tray + temperature, data = study, FUN = mean)\n\nt.test(leaf_area ~ temperature, data = study)"
  )
}

test "a crossover is paired by person" {
  script = script_for(Example.coffee.answers())
  expect script.contains("tapply(reaction_time, list(person, drink), mean)")
  expect script.ends_with("paired = TRUE)")
}

test "a mixed model has a term for everything that's shared" {
  expect script_for(Example.diets.answers())
    .contains("(body_mass ~ diet * week + (1 | cage) + (1 | cage:week) + (1 | mouse),")
  expect script_for(Example.field.answers())
    .contains("(yield ~ watering * variety + (1 | field) + (1 | field:variety) + (1 | strip),")

  var answers = Example.coffee.answers()
  answers.treatments.push(Treatment { name: "sleep" })
  answers.treatments.push(Treatment { name: "age", origin: :number })
  expect script_for(answers)
    .contains("~ age + drink * sleep + (1 | person) + (1 | person:drink) + (1 | person:sleep),")
}

test "related measurements are always averaged, matched or modeled" (study: Study) {
  design = reconstruct(study.answers())
  :analysis(plan) = advise(design) else return
  script = r_script(design, plan)
  allows_for_them = ["aggregate(", "tapply(", "aov(", "(1 | "].any(call => script.contains(call))
  expect allows_for_them == (design.nesting.size_of(0) < design.nesting.measurements())
}

// The claims put the sets and the random effects in the script. These are the calls that use them.
table allowance(method: Method) -> Str? {
  :paired_t               => "t.test(sets[, 1], sets[, 2], paired = TRUE)"
  :signed_rank            => "wilcox.test(sets[, 1], sets[, 2], paired = TRUE)"
  :paired_sign            => "binom.test(sum(sets[, 1] > sets[, 2]), sum(sets[, 1] != sets[, 2]))"
  :mcnemar                => "mcnemar.test(factor(sets[, 1], 0:1), factor(sets[, 2], 0:1))"
  :friedman or :cochran_q => "friedman.test(sets)"
  :blocked_anova          => "aov(outcome ~ tray + heat, data = study)"
  :linear_mixed           => "lmerTest::lmer(outcome ~ heat + (1 | tray), data = study)"
  :count_mixed            => "lme4::glmer.nb(outcome ~ heat + (1 | tray), data = study)"
  :logistic_mixed         => "glmer(outcome ~ heat + (1 | tray), data = study, family = binomial)"
  :ordinal_mixed          => "ordinal::clmm(ordered(outcome) ~ heat + (1 | tray), data = study)"
  else                    => none
}

test "each method for related values makes a call that allows for them" {
  design = reconstruct(simple(:amount, [10, 20], 1))
  for method in Method.all.filter(it => it.assumes != :independent) {
    call = allowance(method) else panic("{method.name} needs a row")
    expect r_script(design, Plan { method, tier: 1, groupings: [0] }).contains(call)
  }
}
