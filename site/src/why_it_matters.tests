// The simulated runs under "Why it matters", and the false alarms that they raise.
import test_tabs { css, open_tab }
import ./app

with test_tabs

test "the false alarms that are counted are the ones that are drawn" {
  tab = open_tab("/")
  by_leaf = tab.count(css(".tally:first-child .alarm"))
  by_tray = tab.count(css(".tally:last-child .alarm"))
  expect tab.texts(css(".tally h3")) == ["Counting 40 measurements", "Counting 4 trays"]
  expect tab.texts(css(".tally strong")) == ["{by_leaf} of 200", "{by_tray} of 200"]
  expect 80 <= by_leaf <= 110 and 4 <= by_tray <= 16
  expect tab.count(css(".experiment [data-hue='1'] circle")) == 20

  expect tab.has_text(css(".tally:first-child small"), "a false alarm")
  run = tab.count(css(".tally:first-child .runs span:has(~ .shown)")) + 1

  tab.type("Variation between trays", "0")
  expect tab.is_visible("Run {run}. Each column is one tray.")
  expect 4 <= tab.count(css(".tally:first-child .alarm")) <= 16
  first_run = tab.attribute(css(".experiment g:first-child rect"), "y")
  tab.click("Next run")
  expect tab.is_visible("Run {run + 1}. Each column is one tray.")
  expect tab.attribute(css(".experiment g:first-child rect"), "y") != first_run

  tab.click("Only two tanks")
  expect tab.is_visible("No test is possible, with only one in each group.")
  tab.click("Simple trial")
  expect tab.count(css(".experiment")) == 0
}

test "the line in a tray's column is at the mean of its dots" {
  tab = open_tab("/")
  column = ".experiment g:nth-of-type(3)"
  var total = 0.0
  for dot in 1..=10 {
    total += tab.attribute(css("{column} circle:nth-of-type({dot})"), "cy")?.to_float()
      else panic("a dot has a height")
  }

  top = tab.attribute(css("{column} rect"), "y")?.to_float() else panic("a line has a height")
  expect (top + 1.5 - total / 10.0).abs() < 0.01
}
