// Says what the missing measurements mean for the analysis, and why there may be no result.
import ../filled/checking { Value }
import ../filled/conclusion { Conclusion }
import ../filled/coverage { measurements_in_each, units_with_data }
import ../filled/shortfall { Group, Shortfall, is_compared }
import ../rules/advice { Advice, Plan }
import ../rules/design { Design, Factor }
import ../rules/methods { Method }
import ../rules/nouns { capitalized, listed, paragraph }
import ./checks
import ./referral
import ./summary { unit_noun }

// A name that's only a number needs its factor's, as in "week 2".
pub fn group_name(factor: Factor, group: Size) -> Text {
  name = factor.groups[group]
  if name.to_float() is none { name } else { "{factor.name} {name}" }
}

// The study's description, and then how much of it has data.
pub fn description(
  design: Design,
  advice: Advice,
  values: [Value],
  conclusion: Conclusion,
) -> List<Text> {
  var counts: List<Text> = [checks.missing(values)]
  for factor in design.factors {
    // A referred study may have thousands of occasions.
    if factor.kind != :time or (advice is :analysis(_) and is_compared(design, factor)) {
      counts.push(both_counts(design, values, factor))
    }
  }

  var paragraphs = referral.description(design, advice)
  paragraphs.push(paragraph(counts))
  if conclusion is :too_little(_) {
    paragraphs.push("I’d like advice on the analysis. {paragraph(notes(design, conclusion))}")
  }

  paragraphs
}

fn both_counts(design: Design, values: [Value], factor: Factor) -> Text {
  noun = design.nesting.noun(factor.given_to)
  if not factor.has_groups() {
    with_data = units_with_data(design, values, factor, 0).with_commas()
    return "For {factor.name}, n = {design.nesting.counted(factor.given_to)} ({with_data} with data)."
  }

  groups = List.filled_by(factor.groups.size, group => {
    with_data = units_with_data(design, values, factor, group).with_commas()
    "{group_name(factor, group)} has n = {noun.counted(design.sample_size(factor, group))} ({with_data} with data)"
  })

  "For {factor.name}, {listed(groups)}."
}

// Why there's no result, or else which pairs or blocks it leaves out.
pub fn notes(design: Design, conclusion: Conclusion) -> List<Text> {
  outermost = design.nesting.noun(0)
  script = "Save your table as study.csv, with commas, and run the R script above."
  match conclusion {
    :still_referred => [
      "Data can’t mend the design, so there’s no p value. The description above now says how much has data.",
    ]
    :too_little(shortfall) => explain(design, shortfall)
    :left_to_script(plan) => [
      "Your method is {method_name(plan)}{if plan.method == :fisher_exact { " of more than two groups" } else { "" }}, which the page doesn’t work out, and no simpler test can stand in for it. {script}",
    ]
    :partly_filled(_, blocks) => [
      "{units_are(design, blocks)} only partly filled. The page works out a blocked ANOVA only from complete {outermost.many}, and no simpler test can stand in for it. {script}",
    ]
    :worked(found) if found.left_out.is_empty() => []
    :worked(found) => [
      "{units_are(design, found.left_out)} left out, since the test needs a value for each {design.factors[0].name}.",
    ]
  }
}

// Gives "Welch’s t test" or "the paired t test".
pub fn method_name(plan: Plan) -> Text {
  title = plan.method.title
  if is_possessive(plan.method) { title } else { "the {title}" }
}

fn is_possessive(method: Method) -> Bool { method.title.contains("’s ") }

fn explain(design: Design, shortfall: Shortfall) -> List<Text> {
  noun = design.nesting.noun(0)
  match shortfall {
    :thin_groups(groups) => groups.map(group => thin_group(design, group))
    :too_few_units(0) => ["No {noun.one} has data, so there’s nothing to analyze."]
    :too_few_units(_) => [
      "Only one {noun.one} has data, so nothing shows whether another {noun.one} would give the same result.",
    ]
    :thin_combinations([only]) => [
      "The {combination_name(design, only)} combination has fewer than two {noun.many} with data, so its effect can’t be told from the quirks of one {noun.one}.",
    ]
    :thin_combinations(several) => [
      "The {listed(several.map(it => combination_name(design, it)))} combinations each have fewer than two {noun.many} with data, so their effects can’t be told from the quirks of single {noun.many}.",
    ]
    :too_few_sets(method, complete) => {
      test = if is_possessive(method) { Text(method.title) } else { "A {method.title}" }
      groups = if design.factors[0].groups.size == 2 { "both groups" } else { "every group" }
      [
        "{test} needs two {noun.many} with data in {groups}, and there’s {if complete == 0 { "none" } else { "only one" }}.",
      ]
    }
    :too_few_clusters(count) => ["{referral.needs_clusters(design)} Only {count} have data."]
  }
}

fn thin_group(design: Design, thin: Group) -> Text {
  factor = design.factors[thin.factor]
  noun = design.nesting.noun(factor.given_to)
  "The “{group_name(factor, thin.group)}” group has fewer than two {noun.many} with data, so its effect can’t be told from the quirks of one {noun.one}."
}

// Gives "“cool + dry”", for a combination of the outermost units' groups.
fn combination_name(design: Design, groups: [Size]) -> Text {
  factors = design.grouped_at(0)
  "“{List.filled_by(groups.size, at => group_name(factors[at], groups[at])).join(" + ")}”"
}

// Gives "Person 12 is" or "People 1, 2 and 5 to 9 are", for outermost units that are in order.
fn units_are(design: Design, units: [Size]) -> Text {
  noun = design.nesting.noun(0)
  if units.size == 1 { return "{capitalized(noun.one)} {units[0] + 1} is" }

  var runs = List<Text>(), start = 0
  for at, unit in units {
    if units.get(at + 1) == unit + 1 { continue }
    if at - start >= 2 {
      runs.push("{units[start] + 1} to {unit + 1}")
    } else {
      runs.append(units[start..=at].map(it => "{it + 1}"))
    }

    start = at + 1
  }

  "{capitalized(noun.many)} {listed(runs)} are"
}

pub fn unequal_means(design: Design, values: [Value], conclusion: Conclusion) -> Text? {
  (tier, counts) = match conclusion {
    :left_to_script(plan) | :partly_filled(plan, _) =>
      (plan.tier, measurements_in_each(design, values, plan.tier))
    :worked(found) => (
      found.plan.tier,
      found.groups.flat_map(group => group.map(cell => Int(cell.measurements.size))),
    )
    :still_referred | :too_little(_) => return none
  }

  (fewest, most) = (try counts.min(), try counts.max())
  if fewest == most { return none }
  "The {unit_noun(design.nesting, tier).one} means rest on unequal numbers of measurements, from {fewest.with_commas()} to {most.with_commas()}. Each is the mean of those that are there, and counts once."
}
