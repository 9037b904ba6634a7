// An R script that runs the advised analysis on the data table, once that's filled in.
import ../rules/advice { Plan }
import ../rules/design { Design }
import ../rules/joining { joining_keeps_each_part }
import ../rules/nesting { are_siblings_in, siblings_add_units }
import ./data_sheet
import ./formula { column, factor_column, unit_columns }

// Whether a mixed model has a random effect for each of the plan's groupings.
pub spec fn models_groupings(code: Str, design: Design, plan: Plan) -> Bool {
  every grouping in plan.groupings {
    code.contains(" + (1 | {unit_columns(design, grouping).join(":")})")
  }
}

// Whether a matched method takes its sets from the plan's grouping, and its groups from the factor.
pub spec fn matches_sets(code: Str, design: Design, plan: Plan) -> Bool {
  grouping = plan.groupings.first() else return false
  set = column(design, :tier(grouping))
  if plan.method == :blocked_anova {
    code.contains(" ~ {set} + {formula.fixed_effects(design)}, ")
  } else {
    code.contains("list({set}, {factor_column(design, 0)})")
  }
}

pub fn r_script(design: Design, plan: Plan) -> Text {
  claim if plan.method.assumes == :grouped { models_groupings(result, design, plan) }
  claim if plan.method.assumes == :matched { matches_sets(result, design, plan) }

  // If any unit that the plan takes one value from has several rows, they're averaged as soon as
  // the table is read.
  claim every tier in plan.tier..design.nesting.innermost() {
    if are_siblings_in(design.nesting.tiers[tier + 1]) {
      result.starts_with("{reading(design)}\n\n{averaging(design, plan)}\n\n")
    }
  }

  proof if plan.tier < design.nesting.tiers.size {
    siblings_add_units(design.nesting.tiers, plan.tier, design.nesting.innermost())
  }

  var steps: List<Text> = [reading(design)]
  if plan.averages(design) { steps.push(averaging(design, plan)) }
  if plan.method.assumes == :matched and plan.method != :blocked_anova {
    steps.push(matching(design, plan))
  }

  steps.push(analysis(design, plan))
  steps.join("\n\n")
}

// The numbers are read as text too, since read.csv refuses a "numeric" cell that's in quotes, as
// each one is in a row for a group such as +N. `study` is only made once every column has been
// converted, so text is never fitted, even if R is told to go on after an error.
fn reading(design: Design) -> Text {
  var labels = List<Text>(), numbers = List<Text>()
  for found in data_sheet.columns(design) {
    edit names = if data_sheet.holds_labels(design, found.source) { labels } else { numbers }
    names.push("\"{found.name}\"")
  }

  """
    # Read the table as text, so that names such as 1.1 and 1.10 stay different.
    typed <- read.csv("study.csv", fileEncoding = "UTF-8-BOM", na.strings = "", colClasses = "character",
                      strip.white = TRUE, check.names = FALSE)

    # Spaces around a cell are no part of it, even no-break ones or those inside its quotes.
    trim <- function(x) trimws(x, whitespace = "[\\\\h\\\\v\\ufeff]")
    names(typed) <- trim(names(typed))
    typed[] <- lapply(typed, function(x) replace(trim(x), trim(x) %in% "", NA)){unmarking(design)}

    labels <- c({labels.join(", ")})
    numbers <- c({numbers.join(", ")})

    # Each name is a level of its own. Those that are numbers go by size, so 5 comes before 10.
    as_label <- function(x) factor(x, levels = unique(x[order(suppressWarnings(as.numeric(x)), x)]))
    as_number <- function(x) \{
      x <- type.convert(x, as.is = TRUE)
      if (is.character(x)) stop("Write only numbers under: ", toString(numbers))
      as.numeric(x)
    }
    study <- data.frame(c(lapply(typed[labels], as_label), lapply(typed[numbers], as_number)))
    study <- study[!is.na(study${column(design, :outcome)}), ]
    """
}

// The download has '+N for +N, and she may leave the ' off where she types over a group.
fn unmarking(design: Design) -> Text {
  var lines = ""
  for found in data_sheet.columns(design) {
    index = data_sheet.changeable_factor(design, found.source) else continue
    if not design.factors[index].groups.any(name => data_sheet.is_marked(name)) { continue }
    cells = "typed${found.name}"
    lines.add("\n{cells} <- gsub(\"(^|[,;])'(?='*[-+=@])\", \"\\\\1\", {cells}, perl = TRUE)")
    lines.add("  # '+N is the same group as +N.")
  }

  lines
}

// The column of a matched method's pairs or blocks.
fn set_column(design: Design, plan: Plan) -> Text { column(design, :tier(plan.groupings[0])) }

// Rows are averaged together if they agree in these columns, and R drops all the others.
fn averaging_keys(design: Design, plan: Plan) -> List<Text> {
  // They're the columns of the plan's unit, of its pairs or blocks and of the factors, and no
  // others.
  claim every name: Text {
    result.has(name)
      == (unit_columns(design, plan.tier).has(name)
        or (plan.method.assumes == :matched and column(design, :tier(plan.groupings[0])) == name)
        or any index in 0..design.factors.size { factor_column(design, index) == name })
  }

  var keys = unit_columns(design, plan.tier)
  if plan.method.assumes == :matched and not keys.has(set_column(design, plan)) {
    keys = [set_column(design, plan)] + keys
  }

  for index in 0..design.factors.size {
    name = factor_column(design, index)
    if not keys.has(name) { keys.push(name) }
  }

  keys
}

fn averaging(design: Design, plan: Plan) -> Text {
  claim result.ends_with(
    "study <- aggregate({column(design, :outcome)} ~ {averaging_keys(design, plan).join(" + ")}, data = study, FUN = mean)"
  )

  keys = averaging_keys(design, plan)
  """
    # Average the measurements that aren't separate replicates.
    study <- aggregate({column(design, :outcome)} ~ {keys.join(" + ")}, data = study, FUN = mean)
    """
}

fn matching(design: Design, plan: Plan) -> Text {
  claim plan.method == :blocked_anova or matches_sets(result, design, plan)

  keys = "{set_column(design, plan)}, {factor_column(design, 0)}"
  """
    # Put each matched set on a row, and keep the complete ones.
    sets <- na.omit(with(study, tapply({column(design, :outcome)}, list({keys}), mean)))
    """
}

fn model_arguments(design: Design, plan: Plan) -> Text {
  claim models_groupings(result, design, plan)

  (y, x) = (column(design, :outcome), formula.fixed_effects(design))
  response = if design.outcome.scale == :time_to_event {
    "survival::Surv({y}, {column(design, :event)})"
  } else if plan.method is :ordinal_regression | :ordinal_mixed {
    "ordered({y})"
  } else {
    y
  }

  random = formula.random_effects(design, plan).map(term => " + {term}")
  proof joining_keeps_each_part(random, "")
  "{response} ~ {x}{random.join("")}, data = study"
}

fn analysis(design: Design, plan: Plan) -> Text {
  claim if plan.method.assumes == :grouped { models_groupings(result, design, plan) }
  claim if plan.method == :blocked_anova { matches_sets(result, design, plan) }

  (y, x) = (column(design, :outcome), formula.fixed_effects(design))
  model = model_arguments(design, plan)
  report = if design.factors.is_empty() { "summary(fit)" } else { "summary(fit)\ncar::Anova(fit)" }
  ordinal_report = if design.factors.is_empty() {
    report
  } else {
    "summary(fit)\ndrop1(fit, test = \"Chisq\")"
  }

  your_own = "  # Put in the value that you're testing against."

  match plan.method {
    :one_sample_t => "t.test(study${y}, mu = 0){your_own}"
    :welch_t => "t.test({model})"
    :one_way_anova => "oneway.test({model})"
    :factorial_anova | :linear_regression | :multiple_regression => "fit <- lm({model})\n{report}"
    :count_regression => "fit <- MASS::glm.nb({model})\n{report}"
    :binomial_test => "binom.test(sum(study${y}), nrow(study), p = 0.5){your_own}"
    :fisher_exact => "fisher.test(table(study${x}, study${y}), workspace = 2e7)"
    :logistic_regression => "fit <- glm({model}, family = binomial)\n{report}"
    :one_sample_sign =>
      "middle <- 3{your_own}\nbinom.test(sum(study${y} > middle), sum(study${y} != middle))"
    :mann_whitney => "wilcox.test({model})"
    :kruskal_wallis => "kruskal.test({model})"
    :spearman => "cor.test(study${x}, study${y}, method = \"spearman\", exact = FALSE)"
    :ordinal_regression => "fit <- ordinal::clm({model})\n{ordinal_report}"
    :goodness_of_fit =>
      "chisq.test(table(study${y}))  # Add p = c(...) if you expect unequal shares."
    :chi_squared => "chisq.test(table(study${x}, study${y}))"
    :multinomial_regression => "fit <- nnet::multinom({model})\n{report}"
    :kaplan_meier => "plot(survival::survfit({model}))"
    :log_rank => "survival::survdiff({model})"
    :cox_regression => "fit <- survival::coxph({model})\n{report}"
    :paired_t => "t.test(sets[, 1], sets[, 2], paired = TRUE)"
    :blocked_anova => "summary(aov({y} ~ {set_column(design, plan)} + {x}, data = study))"
    :signed_rank => "wilcox.test(sets[, 1], sets[, 2], paired = TRUE)"
    :paired_sign => "binom.test(sum(sets[, 1] > sets[, 2]), sum(sets[, 1] != sets[, 2]))"
    :friedman => "friedman.test(sets)"
    :mcnemar => "mcnemar.test(factor(sets[, 1], 0:1), factor(sets[, 2], 0:1))"
    :cochran_q => "friedman.test(sets)  # On 0s and 1s, this is Cochran's Q test."
    :linear_mixed if design.factors.is_empty() => "fit <- lmerTest::lmer({model})\n{report}"
    :linear_mixed => "fit <- lmerTest::lmer({model})\nsummary(fit)\nanova(fit, ddf = \"Kenward-Roger\")  # This needs the pbkrtest package."
    :count_mixed => "fit <- lme4::glmer.nb({model})\n{report}"
    :logistic_mixed => "fit <- lme4::glmer({model}, family = binomial)\n{report}"
    :ordinal_mixed => "fit <- ordinal::clmm({model})\n{ordinal_report}"
  }
}
