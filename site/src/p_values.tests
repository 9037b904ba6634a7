// The five tests that the page works out, with their figures, plots and sentences.
import test_tabs { BrowserTab, css }
import ./app
import ./filled/tables { filled }
import ./page_helpers {
  choose_table, expect_no_p_value, open_study, open_with_table, paste_table, sentence,
  sentence_rounded_up, sizes, tested_values,
}
import ./rules/answers { Answers }
import ./rules/examples { Example, level }
import ./rules/studies { simple }

with test_tabs

fn figures(tab: BrowserTab) -> Text { tab.texts(css(".findings .stats :is(dt, dd)")).join(" | ") }

fn remarks(tab: BrowserTab) -> List<Text> { tab.texts(css(".findings :is(.note, .alert)")) }

const leaves_sentence = "The mean leaf area was 22.0 for cool (2 trays) and 30.0 for warm (2 trays), and warm minus cool was 8.00 (95% confidence interval −9.93 to 25.9); Welch’s t test on the 4 tray means gave t = 2.22 on 1.74 degrees of freedom, and p = 0.175 (two-sided)."

test "forty leaves are tested as four tray means" {
  tab = open_with_table(Example.leaves.answers(), tables.leaves())
  expect tab.texts(css(".findings h2")) == ["Welch’s t test on the 4 tray means"]
  expect tested_values(tab) == "1 cool 20.0 10 2 cool 24.0 10 3 warm 27.0 10 4 warm 33.0 10"
  expect figures(tab)
    == "cool | 22.0 | 2 trays | warm | 30.0 | 2 trays | warm minus cool | 8.00 | 95% confidence interval −9.93 to 25.9 | statistic | t = 2.22 | on 1.74 degrees of freedom | p value | p = 0.175 | two-sided"
  expect sentence(tab) == leaves_sentence and remarks(tab).is_empty()
  tab.click("Copy the sentence")
  expect tab.copied() == leaves_sentence
}

test "it's the same when pasted with tabs, the rows reversed and a column of notes" {
  var table = tables.leaves()
  table.rows[1..].reverse()
  for at, edit row in table.rows {
    row.insert(2, if at == 0 { "notes" } else { "dry, leaf {at}" })
  }

  tab = open_study(Example.leaves.answers())
  paste_table(tab, table.text(separator: '\t'))
  expect sentence(tab) == leaves_sentence
}

test "the result goes when the table no longer fits, and on a reload" {
  tab = open_with_table(Example.leaves.answers(), tables.leaves())
  tab.type("Number at level 3", "80")
  expect tab.count(css(".findings")) == 0
  tab.type("Number at level 3", "40")
  expect sentence(tab) == leaves_sentence
  tab.click("Another grouping cuts across these")
  expect_no_p_value(tab)
  tab.click("Another grouping cuts across these")
  expect sentence(tab) == leaves_sentence
  tab.reload()
  expect sizes(tab) == ["n = 2 trays", "n = 2 trays"] and tab.count(css(".findings")) == 0
}

test "values that don't vary get no p value" {
  tab = open_with_table(
    Example.leaves.answers(),
    filled(Example.leaves.answers(), "20 ".repeat(40)),
  )
  expect remarks(tab) == [
    "Once averaged, the values don’t vary within either group, so Welch’s t test is undefined, and there’s no p value.",
  ]
  expect_no_p_value(tab)
}

test "nor do pairs that all differ by the same amount" {
  study = Answers { ..Example.coffee.answers(), levels: [level(4, "people")] }
  tab = open_with_table(study, filled(study, "310 320 330 340  305 315 325 335"))
  expect remarks(tab) == [
    "The values don’t vary in how they differ between the groups, from one person to the next, so the paired t test is undefined, and there’s no p value.",
  ]
  expect_no_p_value(tab)
}

test "nor do three groups, if one of them doesn't vary" {
  study = tables.six_pots(["a", "b", "c"])
  tab = open_with_table(study, filled(study, "5 6  8 8  10 13"))
  expect remarks(tab) == [
    "The values don’t vary within at least one of the groups, so Welch’s one-way ANOVA is undefined, and there’s no p value.",
  ]
  expect_no_p_value(tab)
}

test "with three leaves missing, a tray's mean is of the other seven" {
  var table = tables.leaves()
  table.fill("leaf_area", "- - -")
  tab = open_with_table(Example.leaves.answers(), table)
  expect tab.is_visible("3 of the 40 measurements are missing.")
  expect remarks(tab)[0]
    .starts_with("The tray means rest on unequal numbers of measurements, from 7 to 10.")
  expect tested_values(tab).starts_with("1 cool 20.9 7 2 cool 24.0 10")
  expect sentence(tab).ends_with(
    "7.57 (95% confidence interval −12.6 to 27.8); Welch’s t test on the 4 tray means gave t = 2.24 on 1.51 degrees of freedom, and p = 0.195 (two-sided)."
  )
}

test "a paired t test uses the complete pairs, and names the other" {
  tab = open_with_table(Example.coffee.answers(), tables.coffee())
  expect sizes(tab) == ["n = 12 people", "12 with data", "n = 12 people", "11 with data"]
  expect remarks(tab) == ["Person 12 is left out, since the test needs a value for each drink."]
  expect sentence(tab)
    == "The mean reaction time was 313.5 for decaf (11 people) and 304.6 for espresso (11 people), and espresso minus decaf was −8.91 (95% confidence interval −13.9 to −3.94); the paired t test, matched within 11 people, gave t = −4.00 on 10 degrees of freedom, and p = 0.00254 (two-sided)."
}

test "plants' means are paired by tray" {
  tab = open_study(Example.leaves.answers())
  tab.click("Each plant")
  choose_table(tab, tables.plants().text())
  expect sentence(tab).ends_with(
    "warm minus cool was 2.50 (95% confidence interval 0.446 to 4.55); the paired t test on the 8 plant means, matched within 4 trays, gave t = 3.87 on 3 degrees of freedom, and p = 0.0305 (two-sided)."
  )
}

test "lines 1.1, 1.10 and 1.2 are three groups in Welch's ANOVA" {
  expect sentence(open_with_table(tables.pots_study(), tables.pots()))
    == "The mean height was 11.5 for line 1.1 (4 pots), 16.0 for line 1.10 (4 pots) and 13.5 for line 1.2 (4 pots); Welch’s one-way ANOVA gave F = 7.31 on 2 and 5.65 degrees of freedom, and p = 0.0270."
}

test "varieties are compared within their blocks" {
  expect sentence_rounded_up(open_with_table(tables.blocks_study(), tables.blocks()))
    == "The mean yield was 22.0 for a (6 plots), 24.0 for b (6 plots) and 24.0 for c (6 plots); the blocked (repeated-measures) ANOVA, matched within 6 blocks, gave F = 5.00 on 2 and 10 degrees of freedom, and p = 0.0313."
}

test "a trial's shares get Fisher's exact test" {
  tab = open_with_table(Example.trial.answers(), tables.trial())
  expect figures(tab)
    == "placebo | 40.0% | 12 of 30 patients | drug | 70.0% | 21 of 30 patients | p value | p = 0.0370 | two-sided"
  expect sentence(tab)
    == "The share of yes for recovery was 40.0% for placebo (12 of 30 patients) and 70.0% for drug (21 of 30 patients); Fisher’s exact test gave p = 0.0370 (two-sided)."
}

test "yes and no in trays are tested as proportions, of just the trays that have data" {
  study = simple(:yes_no, [6, 24], 0)
  tab = open_with_table(
    study,
    filled(study, "0 0 0 1  0 1 1 1  - - - -  1 1 1 1  1 1 1 0  0 1 1 0"),
  )
  expect sentence(tab).starts_with(
    "The mean proportion of yes for outcome was 0.500 for group 1 (2 trays) and 0.750 for group 2 (3 trays), and group 2 minus group 1 was 0.250 "
  )
  expect tab.texts(css(".findings h2")) == ["Welch’s t test on the 5 tray proportions"]
}

test "the difference goes by the page's order, and not the alphabet's" {
  var study = simple(:amount, [6], 0)
  study.treatments[0].groups = ["warm", "cool"]
  tab = open_with_table(study, filled(study, "101 102 103 1 2 3"))
  expect sentence(tab).contains("cool minus warm was −100.0 (")
    and sentence(tab).contains("p < 0.001")
}

// How many dots or lines each of these paths has.
fn strokes(tab: BrowserTab, layer: Str) -> Size {
  path = tab.attribute(css(".result-plot {layer}"), "d") else panic("it's a path")
  path.bytes.count(it => it == 'M')
}

test "the plot has bold means, faint leaves, joined pairs, or bars" {
  tab = open_with_table(Example.leaves.answers(), tables.leaves())
  expect tab.texts(css(".result-plot .names span")) == ["cool", "warm"]
  expect tab.texts(css(".result-plot .ticks span"))
    == ["40.0", "35.0", "30.0", "25.0", "20.0", "15.0"]
  expect [
    strokes(tab, "g:last-child .bold"),
    strokes(tab, "g:last-child .faint"),
    strokes(tab, ".joins"),
  ] == [2, 20, 0]

  tab.click("Coffee crossover")
  paste_table(tab, tables.coffee().text())
  expect [
    strokes(tab, "g:last-child .bold"),
    strokes(tab, "g:last-child .faint"),
    strokes(tab, ".joins"),
  ] == [11, 0, 11]

  tab.click("Simple trial")
  paste_table(tab, tables.trial().text())
  expect tab.texts(css(".bars :is(strong, span)"))
    == ["placebo", "12 yes", "18 no", "drug", "21 yes", "9 no"]
  widths = tab.bounding_boxes(css(".bar")).map(it => it.width)
  expect widths.map(it => (it / (widths[0] + widths[1])).to_fixed(2))
    == ["0.40", "0.60", "0.70", "0.30"]
}

test "a result fits a phone" {
  tab = open_with_table(Example.leaves.answers(), tables.leaves())
  tab.resize(360, 740)
  expect sentence(tab) == leaves_sentence and not tab.overflows_horizontally(css("html"))
}
