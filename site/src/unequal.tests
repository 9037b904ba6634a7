// What was said to be unequal stays so, whatever is edited afterwards.
import test_tabs { BrowserTab, css, open_tab }
import ./app
import ./page_helpers { expect_only_request, sizes }

with test_tabs

fn ten_and_fourteen_mice() -> BrowserTab {
  tab = open_tab("/")
  tab.click("Simple trial")
  tab.click("An amount")
  tab.type("Number at level 1", "24")
  tab.type("Things at level 1", "mice")
  tab.type("Group 1 of treatment 1", "plain")
  tab.type("Group 2 of treatment 1", "rich")
  tab.click("The groups had unequal numbers of mice")
  tab.type("plain: how many mice", "10")
  tab.type("rich: how many mice", "14")
  expect sizes(tab) == ["n = 10 mice", "n = 14 mice"]
  tab
}

fn add_cages(tab: BrowserTab, total: Str) {
  tab.click("Yes, add it")
  tab.type("Number at level 1", total)
  tab.type("Things at level 1", "cages")
  tab.click("No, nothing")
}

test "unequal groups of mice are asked for again once they're in cages" {
  tab = ten_and_fourteen_mice()
  add_cages(tab, "4")
  tab.click("Each mouse")
  expect_only_request(tab, "Say how many mice in each cage were in “plain”.")
  expect tab.is_checked("The groups had unequal numbers of mice")
  tab.type("plain: how many mice", "2 2 3 3")
  tab.type("rich: how many mice", "4 4 3 3")
  expect sizes(tab) == ["n = 10 mice", "n = 14 mice"]
  tab.click("The groups had unequal numbers of mice")
  expect sizes(tab) == ["n = 12 mice", "n = 12 mice"]
}

test "with a cage for each mouse, the groups of cages are unequal" {
  tab = ten_and_fourteen_mice()
  add_cages(tab, "24")
  tab.click("Each mouse")
  expect_only_request(tab, "Say how many cages were in “plain”.")
  tab.type("plain: how many cages", "10")
  tab.type("rich: how many cages", "14")
  expect sizes(tab) == ["n = 10 cages", "n = 14 cages"]
  tab.type("Number at level 1", "4")
  expect_only_request(tab, "Say how many mice in each cage were in “plain”.")
  tab.type("plain: how many mice", "2")
  tab.type("Number at level 1", "24")
  expect_only_request(tab, "Say how many cages were in “plain”.")
}

test "a level that's added and removed leaves the groups unequal" {
  tab = ten_and_fourteen_mice()
  tab.click("Yes, add it")
  tab.click("Remove the groups")
  tab.click("No, nothing")
  expect_only_request(tab, "Say how many mice were in “plain”.")
}

test "unequal groups go with their treatment to the cages" {
  tab = ten_and_fourteen_mice()
  add_cages(tab, "4")
  tab.click("Each cage")
  expect_only_request(tab, "Say how many cages were in “plain”.")
  tab.type("plain: how many cages", "2")
  tab.type("rich: how many cages", "2")
  expect sizes(tab) == ["n = 2 cages", "n = 2 cages"]
}

test "without their trays, the groups of plants are still unequal" {
  tab = open_tab("/")
  tab.type("Number at level 2", "24")
  tab.type("Number at level 3", "48")
  tab.click("Each plant")
  tab.click("The groups had unequal numbers of plants")
  tab.type("cool: how many plants", "2")
  tab.type("warm: how many plants", "4")
  expect sizes(tab) == ["n = 8 plants", "n = 16 plants"]
  tab.click("Remove the trays")
  tab.click("No, nothing")
  expect_only_request(tab, "Say how many plants were in “cool”.")
}

test "leaves still vary by plant after a level is added and removed" {
  tab = open_tab("/")
  tab.click("Varies by plant")
  tab.type("How many leaves did each plant have?", "2 8 5 5 3 7 5 5")
  expect tab.texts(css(".advice h2")) == ["Linear mixed model"]
  tab.click("Add something inside the plants")
  tab.click("Remove the groups")
  tab.click("Each tray")
  expect_only_request(tab, "List how many leaves each plant had: 8 numbers, from 1 up.")
  expect tab.is_checked("Varies by plant")
  tab.type("How many leaves did each plant have?", "2 8 5 5 3 7 5 5")
  expect tab.texts(css(".advice h2")) == ["Linear mixed model"]
}

test "unticking the box leaves no sizes that would be shown and not used" {
  tab = open_tab("/")
  tab.click("Each leaf")
  tab.type("cool: how many leaves", "3")
  tab.type("warm: how many leaves", "2")
  tab.click("Each tray")
  expect_only_request(tab, "Say how many trays were in “cool”.")
  tab.click("The groups had unequal numbers of trays")
  tab.click("Each leaf")
  expect tab.count(css(".sizes")) == 0 and tab.value("cool: how many leaves") == ""
}

test "sizes that were typed over don't come back" {
  tab = ten_and_fourteen_mice()
  tab.click("Add a treatment or trait")
  tab.type("plain + group 1: how many mice", "5")
  tab.type("plain + group 2: how many mice", "6")
  tab.type("rich + group 1: how many mice", "6")
  tab.type("rich + group 2: how many mice", "7")
  expect sizes(tab)[..2] == ["n = 11 mice", "n = 13 mice"]
  tab.type("Kind of treatment 2", "number")
  expect_only_request(tab, "Say how many mice were in “plain”.")
}
