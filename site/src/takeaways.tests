// What's under "To take with you": the blank table, the description and the R script.
import csv
import test_tabs { BrowserTab, css, open_tab }
import ./app
import ./filled/tables
import ./page_helpers { open_study, sizes }
import ./rules/answers { Answers, Treatment }
import ./rules/examples { Example }

with test_tabs

fn expect_in_script(tab: BrowserTab, code: Str) {
  tab.click("R script")
  expect tab.has_text(css(".takeaways"), code)
}

test "the blank table is shaped for the study, and follows it" {
  tab = open_tab("/")
  expect tab.is_visible("40 rows, one for each measurement.")
  expect tab.texts(css("th")) == ["tray", "plant", "leaf", "temperature", "leaf_area"]
  tab.type("Number at level 2", "4")
  tab.type("Number at level 3", "8")
  expect tab.texts(css("td")).filter(it => it != "").join(" ")
    == "1 1 1 cool 1 1 2 cool 2 2 3 cool 2 2 4 cool 3 3 5 warm 3 3 6 warm 4 4 7 warm 4 4 8 warm"
  tab.click("Coffee crossover")
  expect tab.texts(css("th")) == ["person", "order", "drink", "reaction_time"]
}

test "the download has every row" {
  tab = open_tab("/")
  tab.click("Download study.csv")
  [file] = tab.downloads() else panic("one file is downloaded")
  rows = csv.rows(file.text(), ',')
  expect file.name == "study.csv" and rows.size == 41
  expect rows[26] == ["3", "6", "26", "warm", ""]
}

test "the description has each group's own size" {
  tab = open_tab("/")
  tab.click("Simple trial")
  tab.click("The groups had unequal numbers of patients")
  tab.type("placebo: how many patients", "21")
  tab.type("drug: how many patients", "39")
  tab.click("Description")
  expect tab.is_visible(
    "Medicine is applied to patients: placebo (n = 21 patients) and drug (n = 39 patients)."
  )
}

test "the script and the description follow the design, and a referral has no script" {
  tab = open_tab("/")
  tab.click("Description")
  tab.click("Mice over time")
  expect tab.texts(css(".description p"))[1..] == [
    "Diet is applied to cages: standard (n = 3 cages) and high fat (n = 3 cages).",
    "Planned analysis: Linear mixed model, with random effects for cage, cage × week and mouse.",
  ]
  tab.click("R script")
  expect tab.has_text(css(".takeaways"), "(1 | cage)")
  tab.click("Things moved from one group to another")
  expect not tab.has_text(css(".takeaways"), "(1 | cage)") and tab.is_visible("Download study.csv")
}

test "lines 1.1, 1.10 and 1.2 are never read as numbers" {
  tab = open_study(tables.pots_study())
  expect sizes(tab) == ["n = 4 pots", "n = 4 pots", "n = 4 pots"]
  expect tab.texts(css(".advice h2")) == ["Welch’s one-way ANOVA"]
  tab.click("Download study.csv")
  expect csv.rows(tab.downloads()[0].text(), ',').map(row => row[1]).join(" ")
    == "line 1.1 1.1 1.1 1.1 1.10 1.10 1.10 1.10 1.2 1.2 1.2 1.2"
  expect_in_script(tab, `colClasses = "character"`)
}

test "blocks and varieties are made factors before they're fitted, and yield stays a number" {
  tab = open_study(tables.blocks_study())
  expect sizes(tab) == ["n = 6 plots", "n = 6 plots", "n = 6 plots"]
  expect tab.texts(css(".advice h2")) == ["Blocked (repeated-measures) ANOVA"]
  expect_in_script(tab, `labels <- c("block", "plot", "variety")`)
  expect_in_script(tab, `numbers <- c("yield")`)
  expect_in_script(tab, "aov(yield ~ block + variety, data = study)")
}

test "a drug is a factor, an age stays a number, and recovery gets a binomial fit" {
  tab = open_study(Answers {
    ..Example.trial.answers(),
    outcome: "recovered",
    treatments: [
      Treatment { name: "drug", groups: ["placebo", "drug"] },
      Treatment { name: "age", origin: :number },
    ],
  })

  expect sizes(tab) == ["n = 30 patients", "n = 30 patients", "n = 60 patients"]
  expect tab.texts(css(".advice h2")) == ["Logistic regression"]
  expect_in_script(tab, `labels <- c("patient", "drug")`)
  expect_in_script(tab, `numbers <- c("age", "recovered")`)
  expect_in_script(tab, "glm(recovered ~ age + drug, data = study, family = binomial)")
}

test "days to an event are tested along with whether it came" {
  tab = open_study(Answers { ..Example.trial.answers(), outcome: "days", scale: :time_to_event })
  expect tab.texts(css(".advice h2")) == ["Log-rank test"]
  expect tab.texts(css(".instructions li")) == [
    "Under medicine, you may change each patient’s group to the one that it really had. Keep the groups’ spelling and sizes.",
    "Under days, write the time until the event, or until you stopped watching.",
    "Under event, write 1 if the event came, and 0 if it hadn’t yet.",
    "Label your things to match these numbers, and leave a cell empty if its value is missing.",
  ]
  expect_in_script(tab, "survdiff(survival::Surv(days, event) ~ medicine, data = study)")
}
