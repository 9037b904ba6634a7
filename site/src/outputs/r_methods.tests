// Holds each script to the method that the page names.
import ../rules/advice { Plan }
import ../rules/answers { Answers, Treatment }
import ../rules/design { Scale }
import ../rules/fieldwork { fieldwork, seeds }
import ../rules/methods { Method }
import ../rules/reconstruct { reconstruct }
import ../rules/studies { simple }
import ./r_script { r_script }
import ./script_helpers { between, script_if_advised }

// What each method is in R, by the name that the page gives it. TERMS stands for what explains the
// outcome. Whoever changes a row should check it against R's manual, and not against the script.
table in_r(title: Str) -> Str? {
  "one-sample t test"                 => "t.test(study$outcome, mu = 0)"
  "Welch’s t test"                    => "t.test(outcome ~ TERMS, data = study)"
  "Welch’s one-way ANOVA"             => "oneway.test(outcome ~ TERMS, data = study)"
  "factorial ANOVA"                   => "fit <- lm(outcome ~ TERMS, data = study)"
  "linear regression"                 => "fit <- lm(outcome ~ TERMS, data = study)"
  "multiple regression"               => "fit <- lm(outcome ~ TERMS, data = study)"
  "negative binomial regression"      => "fit <- MASS::glm.nb(outcome ~ TERMS, data = study)"
  "exact binomial test"               => "binom.test(sum(study$outcome), nrow(study), p = 0.5)"
  "Fisher’s exact test"               => "fisher.test(table(study$TERMS, study$outcome), workspace = 2e7)"
  "logistic regression"               => "fit <- glm(outcome ~ TERMS, data = study, family = binomial)"
  "one-sample sign test"              => "middle <- 3\nbinom.test(sum(study$outcome > middle), sum(study$outcome != middle))"
  "Mann–Whitney U test"               => "wilcox.test(outcome ~ TERMS, data = study)"
  "Kruskal–Wallis test"               => "kruskal.test(outcome ~ TERMS, data = study)"
  "Spearman’s rank correlation"       => `cor.test(study$TERMS, study$outcome, method = "spearman", exact = FALSE)`
  "ordinal regression"                => "fit <- ordinal::clm(ordered(outcome) ~ TERMS, data = study)"
  "chi-squared goodness-of-fit test"  => "chisq.test(table(study$outcome))"
  "chi-squared test of association"   => "chisq.test(table(study$TERMS, study$outcome))"
  "multinomial regression"            => "fit <- nnet::multinom(outcome ~ TERMS, data = study)"
  "Kaplan–Meier curve"                => "plot(survival::survfit(survival::Surv(outcome, event) ~ TERMS, data = study))"
  "log-rank test"                     => "survival::survdiff(survival::Surv(outcome, event) ~ TERMS, data = study)"
  "Cox regression"                    => "fit <- survival::coxph(survival::Surv(outcome, event) ~ TERMS, data = study)"
  "paired t test"                     => "t.test(sets[, 1], sets[, 2], paired = TRUE)"
  "blocked (repeated-measures) ANOVA" => "summary(aov(outcome ~ tray + TERMS, data = study))"
  "Wilcoxon signed-rank test"         => "wilcox.test(sets[, 1], sets[, 2], paired = TRUE)"
  "paired sign test"                  => "binom.test(sum(sets[, 1] > sets[, 2]), sum(sets[, 1] != sets[, 2]))"
  "Friedman test"                     => "friedman.test(sets)"
  "McNemar’s test"                    => "mcnemar.test(factor(sets[, 1], 0:1), factor(sets[, 2], 0:1))"
  "Cochran’s Q test"                  => "friedman.test(sets)"
  "linear mixed model"                => "fit <- lmerTest::lmer(outcome ~ TERMS + (1 | tray), data = study)"
  "negative binomial mixed model"     => "fit <- lme4::glmer.nb(outcome ~ TERMS + (1 | tray), data = study)"
  "logistic mixed model"              => "fit <- lme4::glmer(outcome ~ TERMS + (1 | tray), data = study, family = binomial)"
  "ordinal mixed model"               => "fit <- ordinal::clmm(ordered(outcome) ~ TERMS + (1 | tray), data = study)"
  else                                => none
}

// The call that gives each term of a fitted model its p value.
table test_of_terms(method: Method) -> Str {
  :linear_mixed                         => `anova(fit, ddf = "Kenward-Roger")`
  :ordinal_regression or :ordinal_mixed => `drop1(fit, test = "Chisq")`
  else                                  => "car::Anova(fit)"
}

data Layout { answers: Answers, terms: Text }

// Each kind of value, with each kind of comparison, on things that are alone, in a few clusters, in
// many, in uneven ones and in matched sets.
fn layouts() -> List<Layout> {
  (two, three) = (
    Treatment { name: "heat", level: 0 },
    Treatment { name: "heat", groups: ["", "", ""], level: 0 },
  )
  (water, age) =
    (Treatment { name: "water", level: 0 }, Treatment { name: "age", origin: :number, level: 0 })
  comparisons: List<(List<Treatment>, Text)> = [
    ([], "1"),
    ([two], "heat"),
    ([three], "heat"),
    ([two, water], "heat * water"),
    ([age], "age"),
    ([two, age], "age + heat"),
  ]

  var found = List<Layout>()
  for scale in Scale.all {
    var uneven = simple(scale, [12, 25], 0)
    uneven.levels[1].spread = "{"2, ".repeat(11)}3"
    for start in [simple(scale, [12], 0), simple(scale, [12, 24], 0), uneven] {
      for (treatments, terms) in comparisons {
        found.push(Layout { answers: Answers { ..start, treatments }, terms })
      }
    }

    for answers in [
      simple(scale, [4, 8], 0),
      simple(scale, [6, 12], 1),
      simple(scale, [6, 18], 1, groups: 3),
    ] {
      found.push(Layout { answers, terms: "heat" })
    }
  }

  found
}

test "each of the 32 methods has a script that runs it, and nothing else" {
  var advised = Set<Text>()
  for layout in layouts() {
    script = script_if_advised(layout.answers) else continue
    plan = script.plan
    call = in_r(plan.method.title) else panic("{plan.method.name} needs a row")
    var steps: List<Text> = ["study <- study[!is.na(study$outcome), ]"]
    if plan.averages(script.design) {
      keys = layout.answers.treatments.map(it => " + {it.name}").join("")
      steps.push("study <- aggregate(outcome ~ tray{keys}, data = study, FUN = mean)")
    }

    if call.contains("sets") {
      steps.push("sets <- na.omit(with(study, tapply(outcome, list(tray, heat), mean)))")
    }

    steps.push(call.replace("TERMS", layout.terms))
    if call.starts_with("fit <- ") {
      steps.push("summary(fit)")
      if layout.terms != "1" { steps.push(test_of_terms(plan.method)) }
    }

    expect script.steps().join("\n") == steps.join("\n")
    advised.add(plan.method.title)
  }

  expect advised.size == 32 and Method.all.size == 32
}

// The layouts' mixed models all have whole trays treated. Here the treatment is inside each tray.
test "each method for related values makes a call that allows for them" {
  design = reconstruct(simple(:amount, [10, 20], 1))
  for method in Method.all.filter(it => it.assumes != :independent) {
    call = in_r(method.title) else panic("{method.name} needs a row")
    expect r_script(design, Plan { method, tier: 1, groupings: [0] })
      .contains(call.replace("TERMS", "heat"))
  }
}

test "in any study, a fitted model adds each number, and crosses all of the groups and the time" {
  answers = fieldwork(each(0..seeds)).answers
  script = script_if_advised(answers) else return
  fit = script.steps().first_where(line => line.starts_with("fit <- ")) else return
  terms =
    between(fit, " ~ ", ",")[0].split_text(" + ").list().filter(it => not it.starts_with("(1 | "))

  var crossed = answers.treatments.filter(it => it.origin != :number).map(it => it.name)
  if answers.repeats.kind == :over_time { crossed.push("week") }
  var expected = answers.treatments.filter(it => it.origin == :number).map(it => it.name)
  if not crossed.is_empty() { expected.push(crossed.sorted().join(" * ")) }
  if expected.is_empty() { expected.push("1") }
  expect terms.map(it => it.split_text(" * ").list().sorted().join(" * ")).sorted()
    == expected.sorted()
}
