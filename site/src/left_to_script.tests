// Tables that are accepted, but whose results are left to the R script.
import test_tabs { css }
import ./app
import ./filled/tables { filled, numbers_up_to }
import ./page_helpers { findings_without_p, open_with_table, sizes }
import ./rules/answers { Answers }
import ./rules/examples { Example }
import ./rules/studies { simple }

with test_tabs

const script = "no simpler test can stand in for it. Save your table as study.csv, with commas, and run the R script above."

test "a block with an empty plot leaves the ANOVA to the script" {
  var table = tables.blocks()
  table.set(6, "yield", "")
  tab = open_with_table(tables.blocks_study(), table)
  expect sizes(tab).join(", ")
    == "n = 6 plots, 6 with data, n = 6 plots, 5 with data, n = 6 plots, 6 with data"
  expect findings_without_p(tab)[1..] == [
    "This result is left to the R script",
    "Block 2 is only partly filled. The page works out a blocked ANOVA only from complete blocks, and {script}",
  ]
}

test "so does a plot whose plants are all empty" {
  shown = findings_without_p(open_with_table(tables.plots_study(), tables.plots()))
  expect shown[1] == "This result is left to the R script"
  expect shown[2].starts_with("Block 1 is only partly filled.")
}

test "a mixed model is left to the script, with a class missing" {
  var table = filled(Example.classes.answers(), numbers_up_to(131))
  for line in 26..=43 { table.set(line, "test_score", "") }
  tab = open_with_table(Example.classes.answers(), table)
  expect sizes(tab) == ["n = 3 classes", "2 with data", "n = 3 classes", "3 with data"]
  expect tab.texts(css(".advice h2")) == ["Linear mixed model"]
  expect findings_without_p(tab) == [
    "18 of the 131 measurements are missing.",
    "This result is left to the R script",
    "Your method is the linear mixed model, which the page doesn’t work out, and {script}",
  ]
}

test "means that the script will take are warned of too" {
  study = Answers { ..simple(:amount, [3, 9], 0), treatments: [] }
  expect findings_without_p(open_with_table(study, filled(study, "1 2 3  4 5 6  - - -"))).size == 3
  expect findings_without_p(open_with_table(study, filled(study, "1 2 3  4 - -  - - -")))[3]
    == "The tray means rest on unequal numbers of measurements, from 1 to 3. Each is the mean of those that are there, and counts once."
}
