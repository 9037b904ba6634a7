// Tables that are accepted, but get no result from the page.
import test_tabs { BrowserTab, css }
import ./app
import ./filled/tables { Table, filled, numbers_up_to }
import ./page_helpers { expect_no_p_value, open_study, open_with_table, paste_table, sizes }
import ./rules/answers { Answers, Repeats }
import ./rules/examples { Example }
import ./rules/studies { simple }

with test_tabs

// What the page says of her table, which has to come with no p value.
fn findings(tab: BrowserTab) -> List<Text> {
  expect_no_p_value(tab)
  tab.texts(css(".your-data .summary, .findings h2, .findings .note, .findings .alert"))
}

const script = "no simpler test can stand in for it. Save your table as study.csv, with commas, and run the R script above."

test "a dead tray leaves its group too small, and the statistician gets both counts" {
  tab = open_with_table(Example.leaves.answers(), Table { rows: tables.leaves().rows[..31] })
  why = "The “warm” group has fewer than two trays with data, so its effect can’t be told from the quirks of one tray."
  expect findings(tab)
    == ["10 of the 40 measurements are missing.", "Take this one to a statistician", why]
  expect sizes(tab) == ["n = 2 trays", "2 with data", "n = 2 trays", "1 with data"]
  paragraphs = tab.texts(css(".findings .description p"))
  expect paragraphs[3..] == [
    "10 of the 40 measurements are missing. For temperature, cool has n = 2 trays (2 with data) and warm has n = 2 trays (1 with data).",
    "I’d like advice on the analysis. {why}",
  ]
  tab.click("Copy the description")
  expect tab.copied() == paragraphs.join("\n\n")
}

test "one pair of weeks is too few, though each week has two trays" {
  study = Answers {
    ..simple(:amount, [3], 0),
    repeats: Repeats { kind: :over_time, times: "2", occasions: "weeks" },
    treatments: [],
  }

  tab = open_with_table(study, filled(study, "1 2 -  4 - 6"))
  expect_no_p_value(tab)
  expect tab.texts(css(".findings .description p"))[3..] == [
    "2 of the 6 measurements are missing. For week, week 1 has n = 3 trays (2 with data) and week 2 has n = 3 trays (2 with data).",
    "I’d like advice on the analysis. A paired t test needs two trays with data in both groups, and there’s only one.",
  ]
}

test "a block with an empty plot leaves the ANOVA to the script" {
  var table = tables.blocks()
  table.set(6, "yield", "")
  tab = open_with_table(tables.blocks_study(), table)
  expect sizes(tab).join(", ")
    == "n = 6 plots, 6 with data, n = 6 plots, 5 with data, n = 6 plots, 6 with data"
  expect findings(tab)[1..] == [
    "This result is left to the R script",
    "Block 2 is only partly filled. The page works out a blocked ANOVA only from complete blocks, and {script}",
  ]
}

test "so does a plot whose plants are all empty" {
  shown = findings(open_with_table(tables.plots_study(), tables.plots()))
  expect shown[1] == "This result is left to the R script"
  expect shown[2].starts_with("Block 1 is only partly filled.")
}

test "a mixed model is left to the script, with a class missing" {
  var table = filled(Example.classes.answers(), numbers_up_to(131))
  for line in 26..=43 { table.set(line, "test_score", "") }
  tab = open_with_table(Example.classes.answers(), table)
  expect sizes(tab) == ["n = 3 classes", "2 with data", "n = 3 classes", "3 with data"]
  expect tab.texts(css(".advice h2")) == ["Linear mixed model"]
  expect findings(tab) == [
    "18 of the 131 measurements are missing.",
    "This result is left to the R script",
    "Your method is the linear mixed model, which the page doesn’t work out, and {script}",
  ]
}

test "means that the script will take are warned of too" {
  study = Answers { ..simple(:amount, [3, 9], 0), treatments: [] }
  expect findings(open_with_table(study, filled(study, "1 2 3  4 5 6  - - -"))).size == 3
  expect findings(open_with_table(study, filled(study, "1 2 3  4 - -  - - -")))[3]
    == "The tray means rest on unequal numbers of measurements, from 1 to 3. Each is the mean of those that are there, and counts once."
}

test "two full tanks are accepted, and still referred" {
  tab = open_with_table(Example.tanks.answers(), filled(Example.tanks.answers(), numbers_up_to(50)))
  expect findings(tab)[..2]
    == ["None of the 50 measurements is missing.", "This study still needs a statistician"]
  expect tab.texts(css(".advice h2")) == ["Take this one to a statistician"]
  expect tab.texts(css(".referral .description p"))[3]
    == "None of the 50 measurements is missing. For water, normal has n = 1 tank (1 with data) and acidified has n = 1 tank (1 with data)."
}
