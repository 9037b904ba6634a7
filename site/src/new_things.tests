// Studies in which some things were new each time.
import test_tabs { BrowserTab, css, open_tab }
import ./app
import ./reading { expect_only_request, sizes }

with test_tabs

fn three_harvests_of(plants: Str) -> BrowserTab {
  tab = open_tab("/")
  tab.click("Remove the leaves")
  tab.type("Number at level 1", "8")
  tab.type("Number at level 2", plants)
  tab.click("Each plant")
  tab.click("Over time")
  tab.type("How many times?", "3")
  tab.type("Call those times", "harvests")
  tab.click("The same trays")
  tab
}

test "forty-eight plants are for the whole study or for one harvest, and the page asks which" {
  tab = three_harvests_of("48")
  expect_only_request(tab, "Say whether you counted 48 plants for the whole study or for one time.")
  expect not tab.is_checked("For the whole study") and not tab.is_checked("For one time")
  tab.click("For the whole study")
  expect tab.texts(css(".verdict h2")) == ["48 measurements, but only 8 independent trays"]
  expect tab.is_visible("48 rows, one for each measurement.")
  expect sizes(tab) == ["n = 24 plants", "n = 24 plants"]
  tab.click("For one time")
  expect tab.texts(css(".verdict h2")) == ["144 measurements, but only 8 independent trays"]
  expect tab.is_visible("144 rows, one for each measurement.")
  expect sizes(tab) == ["n = 72 plants", "n = 72 plants"]
}

test "a total that doesn't divide among the times gets no result" {
  tab = three_harvests_of("32")
  tab.click("For the whole study")
  expect_only_request(
    tab,
    "32 plants don’t divide among 3 harvests. This page needs the same number each time.",
  )
}

test "trials for the whole study are divided among the turns" {
  tab = open_tab("/")
  tab.click("Coffee crossover")
  tab.click("Add something inside the people")
  tab.type("Number at level 2", "240")
  tab.type("Things at level 2", "trials")
  tab.click("Each person")
  tab.click("The same people")
  expect_only_request(
    tab,
    "Say whether you counted 240 trials for the whole study or for one time.",
  )
  tab.click("For the whole study")
  expect tab.texts(css(".verdict h2")) == ["240 measurements, but only 12 independent people"]
  expect tab.is_visible("10 trials per turn")
  expect sizes(tab) == ["n = 12 people", "n = 12 people"]
  tab.click("For one time")
  expect tab.texts(css(".verdict h2")) == ["480 measurements, but only 12 independent people"]
  expect sizes(tab) == ["n = 12 people", "n = 12 people"]
}

test "one answer covers all of the new things, and is asked again if others become new" {
  tab = open_tab("/")
  tab.click("Over time")
  tab.type("How many times?", "2")
  tab.click("The same leaves")
  expect not tab.is_visible("For one time")
  tab.click("The same plants")
  tab.click("For one time")
  tab.click("The same trays")
  expect_only_request(
    tab,
    "Say whether you counted 8 plants and 40 leaves for the whole study or for one time.",
  )
  expect not tab.is_checked("For one time")
  tab.click("For the whole study")
  expect tab.texts(css(".ladder strong")) == ["4 trays", "8 tray-visits", "8 plants", "40 leaves"]
  tab.click("No, just once")
  expect tab.texts(css(".ladder strong")) == ["4 trays", "8 plants", "40 leaves"]
}
