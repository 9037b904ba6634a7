// Says what the missing measurements mean for the analysis, and why there may be no result.
import ../filled/checking { Value }
import ../filled/conclusion { Assessed, Conclusion }
import ../filled/coverage { measurements_in_each, units_with_data }
import ../filled/shortfall { Group, Shortfall, is_compared }
import ../rules/advice { Advice }
import ../rules/design { Design, Factor }
import ../rules/nouns { capitalized, listed, paragraph }
import ./checks
import ./names { group_name, is_possessive, method_name }
import ./referral { fewer_than_two }
import ./summary { unit_noun }

// The study's description, and then how much of it has data.
pub fn description(advice: Advice, assessed: Assessed) -> List<Text> {
  design = assessed.filled.design
  values = assessed.filled.values
  conclusion = assessed.conclusion
  var counts: List<Text> = [checks.missing(values)]
  for factor in design.factors {
    // A referred study may have thousands of occasions.
    if factor.kind != :time or (advice is :analysis(_) and is_compared(design, factor)) {
      counts.push(both_counts(design, values, factor))
    }
  }

  var paragraphs = referral.description(design, advice)
  paragraphs.push(paragraph(counts))
  if conclusion is :too_little(_) {
    paragraphs.push("{referral.request} {paragraph(notes(design, conclusion))}")
  }

  paragraphs
}

fn both_counts(design: Design, values: [Value], factor: Factor) -> Text {
  noun = design.nesting.noun(factor.given_to)
  if not factor.has_groups() {
    with_data = units_with_data(design, values, factor, 0).with_commas()
    return "For {factor.name}, n = {design.nesting.counted(factor.given_to)} ({with_data} with data)."
  }

  groups = List.filled_by(factor.groups.size, group => {
    with_data = units_with_data(design, values, factor, group).with_commas()
    "{group_name(factor, group)} has n = {noun.counted(design.sample_size(factor, group))} ({with_data} with data)"
  })

  "For {factor.name}, {listed(groups)}."
}

// Why there's no result, or else which pairs or blocks it leaves out.
pub fn notes(design: Design, conclusion: Conclusion) -> List<Text> {
  outermost = design.nesting.noun(0)
  script = "Save your table as study.csv, with commas, and run the R script above."
  match conclusion {
    :still_referred => [
      "Data can’t mend the design, so there’s no p value. The description above now says how much has data.",
    ]
    :too_little(shortfall) => explain(design, shortfall)
    :left_to_script(plan) => [
      "Your method is {method_name(plan)}{if plan.method == :fisher_exact { " of more than two groups" } else { "" }}, which the page doesn’t work out, and no simpler test can stand in for it. {script}",
    ]
    :partly_filled(_, blocks) => [
      "{units_are(design, blocks)} only partly filled. The page works out a blocked ANOVA only from complete {outermost.many}, and no simpler test can stand in for it. {script}",
    ]
    :worked(found) if found.left_out.is_empty() => []
    :worked(found) => [
      "{units_are(design, found.left_out)} left out, since the test needs a value for each {design.factors[0].name}.",
    ]
  }
}

fn explain(design: Design, shortfall: Shortfall) -> List<Text> {
  noun = design.nesting.noun(0)
  match shortfall {
    :thin_groups(groups) => groups.map(group => thin_group(design, group))
    :too_few_units(0) => ["No {noun.one} has data, so there’s nothing to analyze."]
    :too_few_units(_) => [
      "Only one {noun.one} has data, so nothing shows whether another {noun.one} would give the same result.",
    ]
    :thin_combinations(combinations) => [thin_combinations(design, combinations)]
    :too_few_sets(method, complete) => {
      test = if is_possessive(method) { Text(method.title) } else { "A {method.title}" }
      groups = if design.factors[0].groups.size == 2 { "both groups" } else { "every group" }
      [
        "{test} needs two {noun.many} with data in {groups}, and there’s {if complete == 0 { "none" } else { "only one" }}.",
      ]
    }
    :too_few_clusters(count) => ["{referral.needs_clusters(design)} Only {count} have data."]
  }
}

fn thin_group(design: Design, thin: Group) -> Text {
  factor = design.factors[thin.factor]
  subject = "The “{group_name(factor, thin.group)}” group"
  fewer_than_two(subject, design.nesting.noun(factor.given_to), with_data: true)
}

fn thin_combinations(design: Design, combinations: [List<Size>]) -> Text {
  is_plural = combinations.size > 1
  named = listed(combinations.map(groups => combination_name(design, groups)))
  subject = "The {named} {if is_plural { "combinations" } else { "combination" }}"
  fewer_than_two(subject, design.nesting.noun(0), with_data: true, is_plural: is_plural)
}

// Gives "“cool + dry”", for a combination of the outermost units' groups.
fn combination_name(design: Design, groups: [Size]) -> Text {
  factors = design.grouped_at(0)
  "“{List.filled_by(groups.size, at => group_name(factors[at], groups[at])).join(" + ")}”"
}

// Gives "Person 12 is" or "People 1, 2 and 5 to 9 are", for outermost units that are in order.
fn units_are(design: Design, units: [Size]) -> Text {
  noun = design.nesting.noun(0)
  if units.size == 1 { return "{capitalized(noun.one)} {units[0] + 1} is" }

  var runs = List<Text>(), start = 0
  for at, unit in units {
    if units.get(at + 1) == unit + 1 { continue }
    if at - start >= 2 {
      runs.push("{units[start] + 1} to {unit + 1}")
    } else {
      runs.append(units[start..=at].map(it => "{it + 1}"))
    }

    start = at + 1
  }

  "{capitalized(noun.many)} {listed(runs)} are"
}

pub fn unequal_means(assessed: Assessed) -> Text? {
  design = assessed.filled.design
  (tier, counts) = match assessed.conclusion {
    :left_to_script(plan) | :partly_filled(plan, _) =>
      (plan.tier, measurements_in_each(design, assessed.filled.values, plan.tier))
    :worked(found) => (
      found.plan.tier,
      found.groups.flat_map(group => group.map(cell => Int(cell.measurements.size))),
    )
    :still_referred | :too_little(_) => return none
  }

  (fewest, most) = (try counts.min(), try counts.max())
  if fewest == most { return none }
  "The {unit_noun(design.nesting, tier).one} means rest on unequal numbers of measurements, from {fewest.with_commas()} to {most.with_commas()}. Each is the mean of those that are there, and counts once."
}
