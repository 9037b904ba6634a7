// Puts a test's result into figures, and into a sentence.
import ../filled/conclusion { Conclusion, Worked }
import ../rules/design { Design }
import ../rules/nouns { capitalized, listed }
import ../statistics/significance { Difference, Significance, Statistic, mean }
import ./figures { figure, freedom_figure, p_figure, span_of }
import ./names { group_name, method_name }
import ./referral
import ./summary { unit_noun }

// One figure of the result, with what it is and what goes with it.
pub data Entry { label: Text, figure: Text, detail: Text }

pub fn headline(design: Design, conclusion: Conclusion) -> Text {
  match conclusion {
    :still_referred => "This study still needs a statistician"
    :too_little(_) => referral.headline
    :left_to_script(_) | :partly_filled(_, _) => "This result is left to the R script"
    :worked(worked) if worked.significance is none => "Too little varies for a test"
    :worked(worked) => "{capitalized(worked.plan.method.title)}{tested_on(design, worked)}"
  }
}

// Gives " on the 4 tray means", for the values that were used, or nothing if they aren't means.
fn tested_on(design: Design, worked: Worked) -> Text {
  if not worked.plan.averages(design) { return "" }
  count = worked.groups.sum(group => group.size).with_commas()
  " on the {count} {unit_noun(design.nesting, worked.plan.tier).one} {kind_of_mean(design)}s"
}

pub fn kind_of_mean(design: Design) -> Str {
  if design.outcome.scale == :yes_no { "proportion" } else { "mean" }
}

// What each group's figure is, such as "mean leaf area".
pub fn measure(design: Design, worked: Worked) -> Text {
  name = design.outcome.name
  if worked.plan.method == :fisher_exact { return "share of yes for {name}" }
  if design.outcome.scale == :yes_no { "mean proportion of yes for {name}" } else { "mean {name}" }
}

pub fn group_entries(design: Design, worked: Worked) -> List<Entry> {
  factor = design.factors[0]
  means = worked.groups.map(group => mean(group.map(cell => cell.value())))
  List.filled_by(means.size, group => {
    (label, cells) = (group_name(factor, group), worked.groups[group][..])
    units = design.nesting.noun(factor.given_to).counted(cells.size)
    if worked.plan.method == :fisher_exact {
      yeses = cells.count(cell => cell.value() == 1.0).with_commas()
      Entry { label, figure: "{figure(means[group] * 100.0)}%", detail: "{yeses} of {units}" }
    } else {
      Entry { label, figure: figure(means[group], span: span_of(means)), detail: units }
    }
  })
}

fn difference_entry(design: Design, difference: Difference) -> Entry {
  (factor, span) = (design.factors[0], difference.high - difference.low)
  Entry {
    label: "{group_name(factor, 1)} minus {group_name(factor, 0)}",
    figure: figure(difference.estimate, span: span),
    detail: "95% confidence interval {figure(difference.low, span: span)} to {figure(difference.high, span: span)}",
  }
}

fn statistic_entry(statistic: Statistic) -> Entry? {
  (shown, freedom) = match statistic {
    :t(t, freedom, _) => ("t = {figure(t)}", freedom_figure(freedom))
    :f(f, top, bottom) => ("F = {figure(f)}", "{freedom_figure(top)} and {freedom_figure(bottom)}")
    :exact => return none
  }

  degrees = if freedom == "1" { "degree" } else { "degrees" }
  Entry { label: "statistic", figure: shown, detail: "on {freedom} {degrees} of freedom" }
}

// An F has only one tail to test, which covers differences in either direction.
fn p_entry(found: Significance) -> Entry {
  sides = if found.statistic is :f(_, _, _) { "for a difference either way" } else { "two-sided" }
  Entry { label: "p value", figure: p_figure(found.p), detail: sides }
}

pub fn test_entries(design: Design, found: Significance) -> List<Entry> {
  var entries = List<Entry>()
  if found.statistic is :t(_, _, difference) { entries.push(difference_entry(design, difference)) }
  if statistic_entry(found.statistic) is some(entry) { entries.push(entry) }
  entries + [p_entry(found)]
}

// It gives the figures and no verdict, so a large p value is never called "no effect".
pub fn sentence(design: Design, worked: Worked, found: Significance) -> Text {
  groups = group_entries(design, worked).map(it => "{it.figure} for {it.label} ({it.detail})")
  var text = "The {measure(design, worked)} was {listed(groups)}"
  if found.statistic is :t(_, _, difference) {
    entry = difference_entry(design, difference)
    text.add(", and {entry.label} was {entry.figure} ({entry.detail})")
  }

  text.add("; {method_name(worked.plan)}{tested_on(design, worked)}")
  if worked.plan.method.assumes == :matched {
    text.add(", matched within {design.nesting.noun(0).counted(worked.groups[0].size)},")
  }

  text.add(" gave ")
  if statistic_entry(found.statistic) is some(entry) {
    text.add("{entry.figure} {entry.detail}, and ")
  }

  "{text}{p_figure(found.p)}{if found.statistic is :f(_, _, _) { "" } else { " (two-sided)" }}."
}

pub fn why_undefined(design: Design, worked: Worked) -> Text {
  values = if worked.plan.averages(design) { "Once averaged, the values" } else { "The values" }
  place = match worked.plan.method {
    :welch_t => "within either group"
    :one_way_anova => "within at least one of the groups"
    :fisher_exact => "at all"
    else =>
      "in how they differ between the groups, from one {design.nesting.noun(0).one} to the next"
  }

  "{values} don’t vary {place}, so {method_name(worked.plan)} is undefined, and there’s no p value."
}

pub fn caption(design: Design, worked: Worked) -> Text {
  unit = unit_noun(design.nesting, worked.plan.tier).one
  dots = if worked.plan.averages(design) {
    "Each bold dot is one {unit}’s {kind_of_mean(design)}, which the test gets. The faint ones are the measurements behind it."
  } else {
    "Each dot is one measurement of {design.outcome.name}, which the test gets."
  }

  if worked.plan.method.assumes != :matched { return dots }
  "{dots} A line joins the values from one {design.nesting.noun(0).one}."
}
