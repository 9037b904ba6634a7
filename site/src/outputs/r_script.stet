// An R script that runs the advised analysis on the data table, once that's filled in.
import ../rules/advice { Plan }
import ../rules/design { Design }
import ./data_sheet
import ./formula { column, factor_column, factor_indexes, unit_columns }

pub fn r_script(design: Design, plan: Plan) -> Text {
  var steps: List<Text> = [reading(design)]
  if plan.averages(design) { steps.push(averaging(design, plan)) }
  if plan.method.assumes == :matched and plan.method != :blocked_anova {
    steps.push(matching(design, plan))
  }

  steps.push(analysis(design, plan))
  steps.join("\n\n")
}

fn reading(design: Design) -> Text {
  labels =
    data_sheet.columns(design).filter(it => it.instruction is none).map(it => "\"{it.name}\"")
  """
    study <- read.csv("study.csv", fileEncoding = "UTF-8-BOM", na.strings = "")
    labels <- c({labels.join(", ")})
    study[labels] <- lapply(study[labels], factor)
    study <- study[!is.na(study${column(design, :outcome)}), ]
    """
}

fn averaging(design: Design, plan: Plan) -> Text {
  var keys = unit_columns(design, plan.tier)
  for name in factor_indexes(design).map(index => factor_column(design, index)) {
    if not keys.has(name) { keys.push(name) }
  }

  """
    # Average the measurements that aren't separate replicates.
    study <- aggregate({column(design, :outcome)} ~ {keys.join(" + ")}, data = study, FUN = mean)
    """
}

fn matching(design: Design, plan: Plan) -> Text {
  keys = "{column(design, :tier(plan.groupings[0]))}, {factor_column(design, 0)}"
  """
    # Put each matched set on a row, and keep the complete ones.
    sets <- na.omit(with(study, tapply({column(design, :outcome)}, list({keys}), mean)))
    """
}

fn analysis(design: Design, plan: Plan) -> Text {
  (y, x) = (column(design, :outcome), formula.fixed_effects(design))
  response = if design.outcome.scale == :time_to_event {
    "survival::Surv({y}, {column(design, :event)})"
  } else if plan.method is :ordinal_regression | :ordinal_mixed {
    "ordered({y})"
  } else {
    y
  }

  random = formula.random_effects(design, plan).map(term => " + {term}").join("")
  model = "{response} ~ {x}{random}, data = study"
  report = if design.factors.is_empty() { "summary(fit)" } else { "summary(fit)\ncar::Anova(fit)" }
  ordinal_report = if design.factors.is_empty() {
    report
  } else {
    "summary(fit)\ndrop1(fit, test = \"Chisq\")"
  }

  your_own = "  # Put in the value that you're testing against."

  match plan.method {
    :one_sample_t => "t.test(study${y}, mu = 0){your_own}"
    :welch_t => "t.test({model})"
    :one_way_anova => "oneway.test({model})"
    :factorial_anova | :linear_regression | :multiple_regression => "fit <- lm({model})\n{report}"
    :count_regression => "fit <- MASS::glm.nb({model})\n{report}"
    :binomial_test => "binom.test(sum(study${y}), nrow(study), p = 0.5){your_own}"
    :fisher_exact => "fisher.test(table(study${x}, study${y}), workspace = 2e7)"
    :logistic_regression => "fit <- glm({model}, family = binomial)\n{report}"
    :one_sample_sign =>
      "middle <- 3{your_own}\nbinom.test(sum(study${y} > middle), sum(study${y} != middle))"
    :mann_whitney => "wilcox.test({model})"
    :kruskal_wallis => "kruskal.test({model})"
    :spearman => "cor.test(study${x}, study${y}, method = \"spearman\", exact = FALSE)"
    :ordinal_regression => "fit <- ordinal::clm({model})\n{ordinal_report}"
    :goodness_of_fit =>
      "chisq.test(table(study${y}))  # Add p = c(...) if you expect unequal shares."
    :chi_squared => "chisq.test(table(study${x}, study${y}))"
    :multinomial_regression => "fit <- nnet::multinom({model})\n{report}"
    :kaplan_meier => "plot(survival::survfit({model}))"
    :log_rank => "survival::survdiff({model})"
    :cox_regression => "fit <- survival::coxph({model})\n{report}"
    :paired_t => "t.test(sets[, 1], sets[, 2], paired = TRUE)"
    :blocked_anova =>
      "summary(aov({y} ~ {column(design, :tier(plan.groupings[0]))} + {x}, data = study))"
    :signed_rank => "wilcox.test(sets[, 1], sets[, 2], paired = TRUE)"
    :paired_sign => "binom.test(sum(sets[, 1] > sets[, 2]), sum(sets[, 1] != sets[, 2]))"
    :friedman => "friedman.test(sets)"
    :mcnemar => "mcnemar.test(factor(sets[, 1], 0:1), factor(sets[, 2], 0:1))"
    :cochran_q => "friedman.test(sets)  # On 0s and 1s, this is Cochran's Q test."
    :linear_mixed if design.factors.is_empty() => "fit <- lmerTest::lmer({model})\n{report}"
    :linear_mixed => "fit <- lmerTest::lmer({model})\nsummary(fit)\nanova(fit, ddf = \"Kenward-Roger\")  # This needs the pbkrtest package."
    :count_mixed => "fit <- lme4::glmer.nb({model})\n{report}"
    :logistic_mixed => "fit <- lme4::glmer({model}, family = binomial)\n{report}"
    :ordinal_mixed => "fit <- ordinal::clmm({model})\n{ordinal_report}"
  }
}
