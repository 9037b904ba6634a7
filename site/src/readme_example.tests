// Follows the example in README.md step by step, so change the two together.
import test_tabs { css, open_tab }
import ./app
import ./page_helpers { paste_table, sentence, sizes }

with test_tabs

const heights = """
  tray,plant,heat,height
  1,1,cool,10
  1,2,cool,12
  2,3,cool,13
  2,4,cool,15
  3,5,warm,17
  3,6,warm,19
  4,7,warm,21
  4,8,warm,23
  """

test "the README's example runs as shown" {
  tab = open_tab("/")
  tab.click("Describe a new study")
  tab.type("What you measured", "height")
  tab.click("An amount")
  tab.type("Number at level 1", "8")
  tab.type("Things at level 1", "plants")
  tab.click("Yes, add it")
  tab.type("Number at level 1", "4")
  tab.type("Things at level 1", "trays")
  tab.click("No, nothing")
  tab.click("No, just once")
  tab.type("Name of treatment 1", "heat")
  tab.type("Group 1 of treatment 1", "cool")
  tab.type("Group 2 of treatment 1", "warm")
  tab.click("Each tray")
  expect tab.texts(css(".verdict h2")) == ["8 measurements, but only 4 independent trays"]
  expect sizes(tab) == ["n = 2 trays", "n = 2 trays"]
  expect tab.texts(css(".advice h2")) == ["Welch’s t test on the 4 tray means"]

  paste_table(tab, heights)
  expect sentence(tab)
    == "The mean height was 12.5 for cool (2 trays) and 20.0 for warm (2 trays), and warm minus cool was 7.50 (95% confidence interval −4.11 to 19.1); Welch’s t test on the 4 tray means gave t = 3.00 on 1.85 degrees of freedom, and p = 0.104 (two-sided)."
}
