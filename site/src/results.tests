import csv
import test_tabs { css, open_tab }
import ./app

with test_tabs

test "the method follows the design" {
  tab = open_tab("/")
  expect tab.texts(css(".advice h2")) == ["Welch’s t test on the 4 tray means"]
  expect tab.has_text(css(".reasons"), "First average the measurements in each tray.")
  expect tab.has_text(css(".cautions"), "With only 2 trays in a group")
  tab.click("Each plant")
  expect tab.texts(css(".advice h2")) == ["Paired t test on the 8 plant means"]
  expect tab.has_text(css(".reasons"), "Each tray gives one value for every temperature")
  tab.click("Yes or no")
  expect tab.texts(css(".advice h2")) == ["Paired t test on the 8 plant proportions"]
  tab.click("A rating")
  expect tab.has_text(css(".cautions"), "Averaging ratings")
  tab.click("Mice over time")
  expect tab.texts(css(".advice h2")) == ["Linear mixed model"]
  expect tab.has_text(css(".reasons"), "gives each cage and each mouse a random effect")
}

test "a trait isn't taken for a cause" {
  tab = open_tab("/")
  expect not tab.has_text(css(".cautions"), "a link but not a cause")
  tab.type("Kind of treatment 1", "observed")
  expect tab.has_text(css(".cautions"), "a link but not a cause")
}

test "one tank for each treatment is referred, with a description to send" {
  tab = open_tab("/")
  tab.click("Only two tanks")
  expect tab.texts(css(".advice h2")) == ["Take this one to a statistician"]
  expect tab.has_text(css(".cautions"), "The “normal” group has fewer than two tanks")
  paragraphs = tab.texts(css(".description p"))
  expect paragraphs[0]
    == "The outcome is growth, which is a continuous amount. The study has 2 tanks. Each tank has 25 fish (50 in all). That makes 50 measurements, but only 2 independent tanks."
  expect paragraphs[1]
    == "Water is applied to tanks: normal (n = 1 tank) and acidified (n = 1 tank)."
  expect paragraphs[2].starts_with("I’d like advice on the analysis. The “normal” group")
  tab.click("Copy the description")
  expect tab.copied() == paragraphs.join("\n\n")
}

test "a complication is referred for as long as it's ticked" {
  tab = open_tab("/")
  tab.click("Another grouping cuts across these")
  expect tab.has_text(css(".referral .description"), "crossed random effects")
  tab.click("Another grouping cuts across these")
  expect tab.texts(css(".advice h2")) == ["Welch’s t test on the 4 tray means"]
}

test "each neighbor is rejected for its own reason" {
  tab = open_tab("/")
  expect tab.texts(css(".neighbors strong")) == [
    "Welch’s t test on all 40 measurements",
    "Welch’s t test on the 8 plant means",
    "Paired t test",
    "Linear mixed model",
    "Welch’s one-way ANOVA on the 4 tray means",
    "Mann–Whitney U test on the 4 tray means",
  ]
  expect tab.texts(css(".neighbors .badge"))[..4]
    == ["Invalid", "Invalid", "Doesn’t fit", "Second best"]
  expect tab.has_text(css(".neighbors"), "It counts 40 independent values where there are 4 trays.")
  tab.click("Coffee crossover")
  expect tab.has_text(css(".neighbors"), "It forgets which values come from the same person")
}

test "the blank table is shaped for the study, and follows it" {
  tab = open_tab("/")
  expect tab.is_visible("40 rows, one for each measurement.")
  expect tab.texts(css("th")) == ["tray", "plant", "leaf", "temperature", "leaf_area"]
  tab.type("Number at level 2", "4")
  tab.type("Number at level 3", "8")
  expect tab.texts(css("td")).filter(it => it != "").join(" ")
    == "1 1 1 cool 1 1 2 cool 2 2 3 cool 2 2 4 cool 3 3 5 warm 3 3 6 warm 4 4 7 warm 4 4 8 warm"
  tab.click("Coffee crossover")
  expect tab.texts(css("th")) == ["person", "order", "drink", "reaction_time"]
}

test "the download has every row" {
  tab = open_tab("/")
  tab.click("Download study.csv")
  [file] = tab.downloads() else panic("one file is downloaded")
  rows = csv.rows(file.text(), ',')
  expect file.name == "study.csv" and rows.size == 41
  expect rows[26] == ["3", "6", "26", "warm", ""]
}

test "the script and the description follow the design, and a referral has no script" {
  tab = open_tab("/")
  tab.click("Description")
  tab.click("Mice over time")
  expect tab.texts(css(".description p"))[1..] == [
    "Diet is applied to cages: standard (n = 3 cages) and high fat (n = 3 cages).",
    "Planned analysis: Linear mixed model, with random effects for cage, cage × week and mouse.",
  ]
  tab.click("R script")
  expect tab.has_text(css(".takeaways"), "(1 | cage)")
  tab.click("Things moved from one group to another")
  expect not tab.has_text(css(".takeaways"), "(1 | cage)") and tab.is_visible("Download study.csv")
}

test "the false alarms that are counted are the ones that are drawn" {
  tab = open_tab("/")
  by_leaf = tab.count(css(".tally:first-child .alarm"))
  by_tray = tab.count(css(".tally:last-child .alarm"))
  expect tab.texts(css(".tally h3")) == ["Counting 40 measurements", "Counting 4 trays"]
  expect tab.texts(css(".tally strong")) == ["{by_leaf} of 200", "{by_tray} of 200"]
  expect 80 <= by_leaf <= 110 and 4 <= by_tray <= 16
  expect tab.count(css(".experiment [data-hue='1'] circle")) == 20

  expect tab.has_text(css(".tally:first-child small"), "a false alarm")
  run = tab.count(css(".tally:first-child .runs span:has(~ .shown)")) + 1

  tab.type("Variation between trays", "0")
  expect tab.is_visible("Run {run}. Each column is one tray.")
  expect 4 <= tab.count(css(".tally:first-child .alarm")) <= 16
  first_run = tab.attribute(css(".experiment g:first-child rect"), "y")
  tab.click("Next run")
  expect tab.is_visible("Run {run + 1}. Each column is one tray.")
  expect tab.attribute(css(".experiment g:first-child rect"), "y") != first_run

  tab.click("Only two tanks")
  expect tab.is_visible("No test is possible, with only one in each group.")
  tab.click("Simple trial")
  expect tab.count(css(".experiment")) == 0
}

test "the largest study is laid out, and a larger one is referred with a description" {
  tab = open_tab("/")
  tab.type("Number at level 3", "50,000")
  expect tab.is_visible("50,000 rows, one for each measurement.")
  expect tab.count(css(".bench .dot")) == 400
    and tab.texts(css(".bench .more")).join("") == "+6,200".repeat(8)
  tab.type("Number at level 3", "80,000")
  expect tab.texts(css(".referral .description p"))[0]
    == "The outcome is leaf area, which is a continuous amount. The study has 80,000 leaves in 8 plants in 4 trays. Each is measured once. Temperature is applied to trays: cool and warm."
}

test "the line in a tray's column is at the mean of its dots" {
  tab = open_tab("/")
  column = ".experiment g:nth-of-type(3)"
  var total = 0.0
  for dot in 1..=10 {
    total += tab.attribute(css("{column} circle:nth-of-type({dot})"), "cy")?.to_float()
      else panic("a dot has a height")
  }

  top = tab.attribute(css("{column} rect"), "y")?.to_float() else panic("a line has a height")
  expect (top + 1.5 - total / 10.0).abs() < 0.01
}

test "the description has each group's own size" {
  tab = open_tab("/")
  tab.click("Simple trial")
  tab.click("The groups had unequal numbers of patients")
  tab.type("placebo: how many patients", "21")
  tab.type("drug: how many patients", "39")
  tab.click("Description")
  expect tab.is_visible(
    "Medicine is applied to patients: placebo (n = 21 patients) and drug (n = 39 patients)."
  )
}

test "the advice and the description name every random effect that the script has" {
  tab = open_tab("/")
  tab.click("Split-plot field")
  tab.click("R script")
  expect tab.has_text(css(".takeaways"), "(1 | field) + (1 | field:variety) + (1 | strip),")
  expect tab.has_text(css(".reasons"), "field × variety")
  tab.click("Description")
  expect tab.has_text(css(".description"), "random effects for field, field × variety and strip.")
}

test "a study that's too large is described with its unequal groups" {
  tab = open_tab("/")
  tab.click("Simple trial")
  tab.type("Number at level 1", "60,000")
  tab.click("The groups had unequal numbers of patients")
  tab.type("placebo: how many patients", "59990")
  expect tab.has_text(css(".description"), "placebo (59990) and drug (not given)")
  tab.type("drug: how many patients", "10")
  expect tab.has_text(
    css(".description"),
    "The groups have unequal numbers of patients: placebo (59990) and drug (10).",
  )
}

test "five people are told that a sign test may find nothing at all" {
  tab = open_tab("/")
  tab.click("Coffee crossover")
  tab.click("A rating")
  tab.type("Number at level 1", "5")
  expect tab.texts(css(".advice h2")) == ["Paired sign test"]
  expect tab.has_text(css(".cautions"), "however large the effect")
  expect not tab.has_text(css(".cautions"), "all but a very large effect")
  tab.type("Number at level 1", "6")
  expect not tab.has_text(css(".cautions"), "however large the effect")
}
