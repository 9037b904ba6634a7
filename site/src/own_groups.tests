// Tables whose groups have been typed over, as the page shows them.
import test_tabs { BrowserTab, css }
import ./app
import ./filled/tables { Table, filled, numbers_up_to }
import ./page_helpers {
  choose_table, open_study, open_with_table, sentence, sentence_rounded_up, sizes, tested_values,
  wrong_lines,
}
import ./rules/answers { Answers, RepeatKind, Repeats, Treatment }
import ./rules/examples { Example, level }
import ./rules/studies { measuring, simple, type_shares }

with test_tabs

const used_hers = "The page has used the groups in your table, and not the drawing’s."

fn checks(tab: BrowserTab) -> List<Text> { tab.texts(css(".your-data :is(.summary, .own-groups)")) }

fn trial() -> Table {
  recovered =
    List.filled_by(60, at => if at < (if at % 2 == 0 { 41 } else { 24 }) { "1" } else { "0" })
  var table = filled(Example.trial.answers(), recovered.join(" "))
  table.fill("medicine", "drug placebo ".repeat(30))
  table
}

test "the odd-numbered patients had the drug" {
  var table = trial()
  tab = open_with_table(Example.trial.answers(), table)
  expect checks(tab) == ["None of the 60 measurements is missing.", used_hers]
  expect sentence(tab)
    == "The share of yes for recovery was 40.0% for placebo (12 of 30 patients) and 70.0% for drug (21 of 30 patients); Fisher’s exact test gave p = 0.0370 (two-sided)."

  _ = table.rows.remove(2)
  choose_table(tab, table.text())
  expect checks(tab) == ["1 of the 60 measurements is missing.", used_hers]
  expect sizes(tab) == ["n = 30 patients", "29 with data", "n = 30 patients", "30 with data"]
  expect sentence(tab)
    == "The share of yes for recovery was 37.9% for placebo (11 of 29 patients) and 70.0% for drug (21 of 30 patients); Fisher’s exact test gave p = 0.0191 (two-sided)."
  expect tab.texts(css(".bars :is(strong, span)"))
    == ["placebo", "11 yes", "18 no", "drug", "21 yes", "9 no"]
  tab.click("Description")
  expect tab.has_text(css(".takeaways"), "placebo has n = 30 patients (29 with data)")
}

// Patient 1 is on placebo in the drawing, so going by that would put the 29 in the other group.
test "a patient with no line is missing from the group that her table leaves for him" {
  var table = trial()
  _ = table.rows.remove(1)
  tab = open_with_table(Example.trial.answers(), table)
  expect sentence(tab)
    == "The share of yes for recovery was 40.0% for placebo (12 of 30 patients) and 69.0% for drug (20 of 29 patients); Fisher’s exact test gave p = 0.0370 (two-sided)."
  tab.click("Description")
  expect tab.has_text(
    css(".takeaways .description"),
    "placebo has n = 30 patients (30 with data) and drug has n = 30 patients (29 with data)",
  )
}

test "a group that's misspelled or empty is wrong, and the page names the right ones" {
  var table = trial()
  table.set(2, "medicine", "Drug")
  table.set(61, "medicine", "")
  tab = open_with_table(Example.trial.answers(), table)
  expect checks(tab) == ["It has 2 wrong lines. The header is line 1."]
  expect wrong_lines(tab) == [
    "Line 2: It has “Drug” under medicine. Write “placebo” or “drug”.",
    "Line 61: It has no group under medicine. Write “placebo” or “drug”.",
  ]
}

test "31 patients on the drug are refused, until the study says that there were 31" {
  var table = trial()
  table.set(61, "medicine", "drug")
  tab = open_with_table(Example.trial.answers(), table)
  expect wrong_lines(tab) == ["It has 31 patients with medicine “drug”, where you described 30."]
  expect sizes(tab) == ["n = 30 patients", "n = 30 patients"] and tab.count(css(".findings")) == 0
  tab.click("The groups had unequal numbers of patients")
  tab.type("placebo: how many patients", "29")
  tab.type("drug: how many patients", "31")
  expect sizes(tab) == ["n = 29 patients", "29 with data", "n = 31 patients", "31 with data"]
  expect sentence(tab).contains("(12 of 29 patients) and 67.7% for drug (21 of 31 patients)")
}

// The link, the download, and the blank table and the drawing as they're shown.
fn as_planned(tab: BrowserTab) -> List<Text> {
  tab.click("Copy link")
  tab.click("Download study.csv")
  download = tab.downloads().last() else panic("it was downloaded")
  tab.texts(css(".blank-table, .drawing"))
    + [download.text(), tab.copied() else panic("it was copied")]
}

test "trays 1 and 3 were cool, in whichever order the rows come" {
  var table = tables.leaves()
  table.fill("temperature", ("cool ".repeat(10) + "warm ".repeat(10)).repeat(2))
  if each(false, true) { table.rows[1..].reverse() }
  tab = open_study(Example.leaves.answers())
  before = as_planned(tab)
  choose_table(tab, table.text())
  expect tested_values(tab) == "1 cool 20.0 10 3 cool 27.0 10 2 warm 24.0 10 4 warm 33.0 10"
  expect sentence(tab)
    == "The mean leaf area was 23.5 for cool (2 trays) and 28.5 for warm (2 trays), and warm minus cool was 5.00 (95% confidence interval −21.0 to 31.0); Welch’s t test on the 4 tray means gave t = 0.877 on 1.89 degrees of freedom, and p = 0.478 (two-sided)."
  expect tab.is_visible(used_hers) and before.size == 4 and as_planned(tab) == before

  choose_table(tab, tables.leaves().text())
  expect sentence(tab).contains("p = 0.175") and not tab.is_visible(used_hers)
  choose_table(tab, Table { rows: tables.leaves().rows[..1] + tables.leaves().rows[11..] }.text())
  expect checks(tab) == ["10 of the 40 measurements are missing."]
}

fn eyes_study() -> Answers {
  measuring(
    "pressure",
    [level(5, "patients"), level(10, "eyes")],
    [Treatment { name: "drops", groups: ["saline", "drug"], level: 1 }],
  )
}

fn eyes() -> Table {
  var table = filled(eyes_study(), "22 19  20 25  22 24  21 20  22 26")
  table.fill("drops", "saline drug  drug saline  drug saline  saline drug  drug saline")
  table
}

test "either of a patient's eyes may have had the drug" {
  var table = eyes()
  tab = open_with_table(eyes_study(), table)
  expect sentence(tab)
    == "The mean pressure was 23.6 for saline (5 eyes) and 20.6 for drug (5 eyes), and drug minus saline was −3.00 (95% confidence interval −4.96 to −1.04); the paired t test, matched within 5 patients, gave t = −4.24 on 4 degrees of freedom, and p = 0.0132 (two-sided)."

  table.set(6, "pressure", "")
  choose_table(tab, table.text())
  expect sizes(tab) == ["n = 5 eyes", "5 with data", "n = 5 eyes", "4 with data"]
  expect tab.texts(css(".findings .note"))[0].starts_with("Patient 3 is left out")
  expect sentence(tab).ends_with(
    "−3.25 (95% confidence interval −5.97 to −0.532); the paired t test, matched within 4 patients, gave t = −3.81 on 3 degrees of freedom, and p = 0.0319 (two-sided)."
  )
}

test "both of a patient's eyes can't have had the drug, though five eyes did in all" {
  var table = eyes()
  table.fill("drops", "drug drug  saline saline")
  tab = open_with_table(eyes_study(), table)
  expect checks(tab)[0].starts_with("It has 2 groups that are larger than you described. Check")
  expect wrong_lines(tab) == [
    "It has 2 eyes with drops “drug” in patient 1, where you described 1.",
    "It has 2 eyes with drops “saline” in patient 2, where you described 1.",
  ]
  expect tab.count(css(".findings")) == 0
}

test "only the first ten groups that are too large are explained" {
  study = simple(:amount, [12, 24], 1)
  tab = open_study(study)
  choose_table(tab, filled(study, "").text().replace("group 2", "group 1"))
  expect checks(tab)[0]
    .starts_with("It has 12 groups that are larger than you described. Here are the first ten.")
  expect wrong_lines(tab).size == 10 and wrong_lines(tab)[9].contains("in tray 10,")
}

test "a combination that's too large is named with its week or its turn" {
  (kind, place) = each((RepeatKind.over_time, "week 2"), (RepeatKind.in_turn, "the “wet” turn"))
  var study = simple(:amount, [2, 8], 1)
  study.repeats = Repeats { kind, times: "2", occasions: "weeks", level: 0, scope: :one_time }
  study.treatments[0].is_kept = true
  study.treatments.push(Treatment { name: "sex", origin: :observed, groups: ["f", "m"], level: 1 })
  if kind == :in_turn {
    study.treatments.push(Treatment { name: "water", groups: ["dry", "wet"], level: 0 })
  }

  var table = filled(study, numbers_up_to(16))
  table.set(11, "sex", "f")
  expect wrong_lines(open_with_table(study, table)) == [
    "It has 2 plants with heat “group 1” and sex “f” in {place} of tray 1, where you described 1.",
  ]
}

test "each block had its varieties in an order of its own" {
  var table =
    filled(tables.blocks_study(), "20 22 21  27 24 25  21 19 18  27 30 27  22 25 22  24 21 25")
  table.fill("variety", "a b c  c a b  b c a  a c b  c b a  b a c")
  expect sentence_rounded_up(open_with_table(tables.blocks_study(), table))
    == "The mean yield was 22.0 for a (6 plots), 24.0 for b (6 plots) and 24.0 for c (6 plots); the blocked (repeated-measures) ANOVA, matched within 6 blocks, gave F = 5.00 on 2 and 10 degrees of freedom, and p = 0.0313."
}

test "mice 2, 5 and 7 are the three females" {
  var study = measuring(
    "mass",
    [level(8, "mice")],
    [Treatment { name: "sex", origin: :observed, groups: ["female", "male"] }],
  )

  type_shares(edit study, 0, "3", "5")
  var table = filled(study, "26 21 29 25 23 30 20 27")
  table.fill("sex", "male female male male female male female male")
  expect sentence(open_with_table(study, table))
    == "The mean mass was 21.3 for female (3 mice) and 27.4 for male (5 mice), and male minus female was 6.07 (95% confidence interval 2.87 to 9.27); Welch’s t test gave t = 4.74 on 5.50 degrees of freedom, and p = 0.00401 (two-sided)."
}

test "a split plot may be changed at both levels, and is left to the script" {
  var table = tables.split_plot()
  table.set(8, "watering", each("dry", "dry "))
  tab = open_with_table(Example.field.answers(), table)
  expect checks(tab) == ["None of the 18 measurements is missing.", used_hers]
  expect tab.texts(css(".with-data")).join(", ")
    == "3 with data, 3 with data, 6 with data, 6 with data, 6 with data"
  expect tab.texts(css(".findings h2")) == ["This result is left to the R script"]
}

test "the instructions offer to change a group, but not a turn's treatment" {
  tab = open_study(Example.field.answers())
  expect tab.texts(css(".instructions li"))[..2].map(it => Text(it.cut_text(" to the one").0)) == [
    "Under watering, you may change each strip’s group",
    "Under variety, you may change each plot’s group",
  ]
  tab.click("Coffee crossover")
  expect not tab.has_text(css(".instructions"), "may change")
}
