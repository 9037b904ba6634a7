import test_tabs { css, open_tab }
import ./app

with test_tabs

test "the method follows the design" {
  tab = open_tab("/")
  expect tab.texts(css(".advice h2")) == ["Welch’s t test on the 4 tray means"]
  expect tab.has_text(css(".reasons"), "First average the measurements in each tray.")
  expect tab.has_text(css(".cautions"), "With only 2 trays in a group")
  tab.click("Each plant")
  expect tab.texts(css(".advice h2")) == ["Paired t test on the 8 plant means"]
  expect tab.has_text(css(".reasons"), "Each tray gives one value for every temperature")
  tab.click("Yes or no")
  expect tab.texts(css(".advice h2")) == ["Paired t test on the 8 plant proportions"]
  tab.click("Mice over time")
  expect tab.texts(css(".advice h2")) == ["Linear mixed model"]
  expect tab.has_text(css(".reasons"), "gives each cage and each mouse a random effect")
}

test "a trait isn't taken for a cause" {
  tab = open_tab("/")
  expect not tab.has_text(css(".cautions"), "a link but not a cause")
  tab.type("Kind of treatment 1", "observed")
  expect tab.has_text(css(".cautions"), "a link but not a cause")
}
