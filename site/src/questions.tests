// Answering the five questions, and what the page asks when an answer is missing.
import test_tabs { css, open_tab }
import ./app
import ./page_helpers { sizes }

with test_tabs

test "more leaves, or more readings of them, don't raise the sample size" {
  tab = open_tab("/")
  tab.type("Number at level 3", "400")
  tab.click("To be accurate")
  tab.type("How many times?", "3")
  expect tab.texts(css(".verdict h2")) == ["1,200 measurements, but only 4 independent trays"]
  expect sizes(tab) == ["n = 2 trays", "n = 2 trays"]
}

test "a count that's half typed leaves no stale result" {
  tab = open_tab("/")
  tab.type("Number at level 2", "")
  expect tab.texts(css(".request"))
    == ["Say how many plants there were, as a whole number from 1 up."]
  expect tab.count(css(".sizes")) == 0
  tab.click("Go to question 2")
  expect tab.is_focused(css("#question-nesting"))
  tab.type("Number at level 2", "20")
  expect tab.is_visible("2 leaves per plant") and tab.count(css(".request")) == 0
}

test "leaves that don't divide evenly are asked about" {
  tab = open_tab("/")
  tab.type("Number at level 3", "38")
  expect tab.is_checked("Varies by plant")
  tab.type("How many leaves did each plant have?", "5 5 5 5 5 5 5 5")
  expect tab.texts(css(".request")) == ["The list adds up to 40 leaves, but the total is 38."]
  tab.type("How many leaves did each plant have?", "5, 3, 5, 5, 5, 5, 5, 5")
  expect tab.is_visible("3 to 5 leaves per plant") and tab.count(css(".bench .dot")) == 38
  tab.type("Number at level 3", "40")
  tab.click("Varies by plant")
  expect tab.is_visible("5 leaves per plant")
}

test "going back to the same leaves differs from picking new ones" {
  tab = open_tab("/")
  tab.click("Over time")
  tab.type("How many times?", "2")
  expect tab.texts(css(".request")) == ["Say which things were the same each time."]
  expect tab.count(css(".unfinished .dot")) == 40
  tab.click("The same leaves")
  expect tab.texts(css(".ladder strong")) == ["4 trays", "8 plants", "40 leaves", "80 leaf-visits"]
  tab.click("The same plants")
  tab.click("For one time")
  expect tab.texts(css(".ladder strong")) == ["4 trays", "8 plants", "16 plant-visits", "80 leaves"]
}

test "a singular can be corrected, and goes when the thing is renamed" {
  tab = open_tab("/")
  tab.type("Things at level 1", "aquaria")
  tab.type("Singular at level 1", "aquarium")
  expect tab.is_visible("2 plants per aquarium")
  tab.type("Things at level 1", "boxes")
  expect tab.is_visible("2 plants per box")
}

test "levels can be added and removed" {
  tab = open_tab("/")
  tab.click("Remove the leaves")
  tab.click("Remove the plants")
  expect tab.texts(css(".verdict h2")) == ["4 measurements, from 4 independent trays"]
  tab.click("Add something inside the trays")
  expect tab.is_focused("Number at level 2") and tab.value("Things at level 1") == "trays"
}

test "the sample size follows where the treatment was applied" {
  tab = open_tab("/")
  tab.click("Each plant")
  expect sizes(tab) == ["n = 4 plants", "n = 4 plants"]
  expect tab.texts(css(".unit .unit .tag")).join("") == "coolwarm".repeat(4)
  tab.click("Each leaf")
  expect tab.count(css(".sizes")) == 0
  tab.type("cool: how many leaves", "3")
  tab.type("warm: how many leaves", "2")
  expect sizes(tab) == ["n = 24 leaves", "n = 16 leaves"]
  expect tab.texts(css(".bench .dot")).join("") == "AAABB".repeat(8)
}

test "a removed group doesn't hand its size to another" {
  tab = open_tab("/")
  tab.click("Add a group")
  tab.type("Group 3 of treatment 1", "hot")
  tab.type("cool: how many trays", "1")
  tab.type("warm: how many trays", "3")
  tab.type("hot: how many trays", "0")
  expect sizes(tab) == ["n = 1 tray", "n = 3 trays", "n = 0 trays"]
  tab.click("Remove group 1 of treatment 1")
  expect tab.texts(css(".request")) == ["Say how many trays were in “warm”."]
}

test "a second treatment has to be placed, and can be a number" {
  tab = open_tab("/")
  tab.click("Add a treatment or trait")
  tab.type("Name of treatment 2", "height")
  tab.type("Kind of treatment 2", "number")
  expect tab.texts(css(".request")) == ["Say which things height applies to."]
  tab.click(css("[name=level-1][aria-label='Each plant']"))
  expect sizes(tab) == ["n = 2 trays", "n = 2 trays", "n = 8 plants"]
  tab.click("Remove temperature")
  expect sizes(tab) == ["n = 8 plants"] and tab.is_checked("Each plant")
}

test "removing the treated things reopens the question" {
  tab = open_tab("/")
  tab.click("Remove the trays")
  tab.click("No, nothing")
  expect tab.texts(css(".request")) == ["Say which things temperature applies to."]
}

test "a crossover needs a treatment that changes" {
  tab = open_tab("/")
  tab.click("Coffee crossover")
  tab.click("One throughout")
  expect tab.texts(css(".request")) == ["Say which treatment was taken in turn."]
}

test "with a complication, even the trays aren't called independent" {
  tab = open_tab("/")
  tab.click("Some are closer to each other than others")
  expect tab.texts(css(".verdict h2")) == ["40 measurements, from at most 4 independent trays"]
}

test "a group's size may have a comma, as a total may" {
  tab = open_tab("/")
  tab.click("Simple trial")
  tab.type("Number at level 1", "2,251")
  tab.type("placebo: how many patients", "1,200")
  tab.type("drug: how many patients", "1,051")
  expect sizes(tab) == ["n = 1,200 patients", "n = 1,051 patients"]
}
