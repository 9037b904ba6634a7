import ./answers { Answers, Repeats, Treatment }
import ./examples { Example }
import ./reconstruct { reconstruct }
import ./studies { Study, design_of, simple, type_shares }

fn advice_for(answers: Answers) -> Advice { advise(reconstruct(answers)) }

fn analysis(method: Method, tier: Size, groupings: List<Size>) -> Advice {
  :analysis(Plan { method, tier, groupings })
}

fn method_name(answers: Answers) -> Text {
  if advice_for(answers) is :analysis(plan) { plan.method.name } else { "referred" }
}

// The methods for an amount, a count, a yes or no, a rating, a category and a time to an event.
fn by_scale(answers: Answers) -> Text {
  Scale.all.map(scale => method_name(Answers { ..answers, scale })).join(" ")
}

test "the examples get the textbook's answers" {
  expect advise(design_of(:leaves)) == analysis(:welch_t, 0, [])
  expect advise(design_of(:diets)) == analysis(:linear_mixed, 2, [0, 1])
  expect advise(design_of(:coffee)) == analysis(:paired_t, 1, [0])
  expect advise(design_of(:field)) == analysis(:linear_mixed, 2, [0, 1])
  expect advise(design_of(:classes)) == analysis(:linear_mixed, 1, [0])
  expect advise(design_of(:trial)) == analysis(:fisher_exact, 0, [])
  expect advise(design_of(:tanks)) == :referral([:unreplicated])
}

test "independent things" {
  expect by_scale(Answers { ..simple(:amount, [12], 0), treatments: [] })
    == "one_sample_t count_regression binomial_test one_sample_sign goodness_of_fit kaplan_meier"
  expect by_scale(simple(:amount, [12], 0))
    == "welch_t count_regression fisher_exact mann_whitney chi_squared log_rank"
  expect by_scale(simple(:amount, [12], 0, groups: 3))
    == "one_way_anova count_regression fisher_exact kruskal_wallis chi_squared log_rank"
  expect by_scale(Answers {
    ..simple(:amount, [12], 0),
    treatments: [Treatment { origin: :number }],
  })
    == "linear_regression count_regression logistic_regression spearman multinomial_regression cox_regression"
}

test "pairs and blocks" {
  expect by_scale(simple(:amount, [6, 12], 1))
    == "paired_t signed_rank mcnemar paired_sign referred referred"
  expect by_scale(simple(:amount, [6, 18], 1, groups: 3))
    == "blocked_anova friedman cochran_q friedman referred referred"
  expect advice_for(simple(:amount, [6, 12, 60], 1)) == analysis(:paired_t, 1, [0])
  expect advice_for(simple(:amount, [6, 24], 1)) == analysis(:linear_mixed, 1, [0])
}

test "a few clusters are averaged, and many are modeled" {
  expect by_scale(simple(:amount, [8, 40], 0))
    == "welch_t welch_t welch_t welch_t referred referred"
  expect by_scale(simple(:amount, [10, 40], 0))
    == "welch_t count_mixed logistic_mixed ordinal_mixed referred referred"
}

test "one plant to a tray isn't nesting" {
  expect advice_for(simple(:amount, [8, 8], 1)) == analysis(:welch_t, 1, [])
}

test "readings are averaged, and before and after are paired" {
  plain = simple(:amount, [8], 0)
  expect advice_for(Answers { ..plain, repeats: Repeats { kind: :readings, times: "3" } })
    == analysis(:welch_t, 0, [])
  twice = Repeats { kind: :over_time, times: "2" }
  expect advice_for(Answers { ..plain, repeats: twice, treatments: [] })
    == analysis(:paired_t, 1, [0])
}

test "designs that can't be supported are referred, each for its reason" {
  plain = simple(:amount, [8], 0)
  expect advice_for(Answers { ..plain, complications: [:moved] })
    == :referral([:complication(:moved)])
  expect advice_for(simple(:amount, [1, 20], 1)) == :referral([:single_unit])
  expect advice_for(simple(:yes_no, [4, 16], 1)) == :referral([:too_few_clusters])
  expect advice_for(simple(:category, [4, 16], 0)) == :referral([:no_standard_method])
  expect advice_for(Answers { ..plain, repeats: Repeats { kind: :over_time, times: "13" } })
    == :referral([:long_series])
  dose = Treatment { origin: :number, level: 0 }
  expect advice_for(Answers { ..simple(:amount, [2, 40], 0), treatments: [dose] })
    == :referral([:too_few_for_numbers(0)])
}

test "two treatments on four trays leave one tray to each combination" {
  var answers = Example.leaves.answers()
  answers.treatments.push(Treatment { level: 0 })
  expect advice_for(answers) == :referral([:unreplicated])
}

test "plants that were said to be treated singly, but tray by tray, aren't taken as replicates" {
  var answers = simple(:amount, [2, 8], 1)
  type_shares(edit answers, 1, "4, 0", "0, 4")
  expect advice_for(answers) == :referral([:incomplete(1)])
}

test "a tray that switches treatment with the same plants in it is referred" {
  answers = Answers { ..simple(:amount, [4, 12], 0), repeats: Repeats { kind: :in_turn, level: 1 } }
  expect advice_for(answers) == :referral([:switched_together(0)])
}

test "a method for independent values gets one for each outermost unit" (study: Study) {
  design = reconstruct(study.answers())
  if advise(design) is :analysis(plan) {
    is_one_each = design.nesting.size_of(plan.tier) == design.nesting.size_of(0)
    expect (plan.method.assumes == :independent) == is_one_each
  }
}

test "independent things with two factors" {
  var answers = simple(:amount, [12], 0)
  answers.treatments.push(Treatment {})
  expect by_scale(answers)
    == "factorial_anova count_regression logistic_regression ordinal_regression multinomial_regression cox_regression"
  answers.treatments[1].origin = :number
  expect method_name(answers) == "multiple_regression"
}
