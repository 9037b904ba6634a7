// The page as a whole: how it draws the examples, and that it survives any use.
import test_tabs { css, open_tab }
import ./page_helpers { sizes }

with test_tabs

test "forty leaves on eight plants in four trays are a sample of two and two" {
  tab = open_tab("/")
  expect tab.texts(css(".verdict h2")) == ["40 measurements, but only 4 independent trays"]
  expect tab.texts(css(".ladder strong")) == ["4 trays", "8 plants", "40 leaves"]
  expect tab.texts(css(".ladder small"))
    == ["independent", "2 plants per tray", "5 leaves per plant"]
  expect tab.texts(css(".sizes .name")) == ["cool", "warm"]
  expect sizes(tab) == ["n = 2 trays", "n = 2 trays"]
  expect tab.texts(css(".bench .tag")) == ["cool", "cool", "warm", "warm"]
  expect tab.count(css(".unit .unit")) == 8 and tab.count(css(".unit .unit .dot")) == 40
}

test "a split plot shows each treatment on its own things" {
  tab = open_tab("/")
  tab.click("Split-plot field")
  expect sizes(tab).join(", ")
    == "n = 3 strips, n = 3 strips, n = 6 plots, n = 6 plots, n = 6 plots"
  expect tab.texts(css(".sizes .dot")).join("") == "ABCDE"
  expect tab.texts(css(".bench .tag")).join("") == "irrigateddry".repeat(3)
  expect tab.texts(css(".bench .dot")).join("") == "CDE".repeat(6)
}

test "repeats are strung together, and add nothing to the sample size" {
  tab = open_tab("/")
  tab.click("Mice over time")
  expect tab.texts(css(".ladder strong")) == ["6 cages", "18 mice", "72 mouse-weeks"]
  expect sizes(tab) == ["n = 3 cages", "n = 3 cages"]
  expect tab.count(css(".repeats")) == 18 and tab.count(css(".repeats .dot")) == 72
  tab.click("Coffee crossover")
  expect sizes(tab) == ["n = 12 people", "n = 12 people"]
}

test "uneven classes are drawn at their own sizes" {
  tab = open_tab("/")
  tab.click("Uneven classes")
  expect tab.is_visible("15 to 27 pupils per class")
  expect List.filled_by(6, at => tab.count(css(".unit:nth-child({at + 1}) .dot")))
    == [24, 18, 22, 27, 15, 25]
}

test "every example fits a phone" {
  set_time_limit(120s)
  tab = open_tab("/")
  tab.resize(360, 740)
  for example in Example.all {
    tab.click(example.title)
    expect not tab.overflows_horizontally(css("html"))
  }
}

test "random use never breaks the page" {
  set_time_limit(180s)
  open_tab("/").run_random_steps(150)
}
