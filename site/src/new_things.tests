// Studies in which some things were new each time.
import test_tabs { BrowserTab, css, open_tab }
import ./app
import ./page_helpers { expect_only_request, sizes }

with test_tabs

fn three_harvests_of(plants: Str) -> BrowserTab {
  tab = open_tab("/")
  tab.click("Remove the leaves")
  tab.type("Number at level 1", "8")
  tab.type("Number at level 2", plants)
  tab.click("Each plant")
  tab.click("Over time")
  tab.type("How many times?", "3")
  tab.type("Call those times", "harvests")
  tab.click("The same trays")
  tab
}

test "forty-eight plants are for the whole study or for one harvest, and the page asks which" {
  tab = three_harvests_of("48")
  expect_only_request(tab, "Say whether you counted 48 plants for the whole study or for one time.")
  expect not tab.is_checked("For the whole study") and not tab.is_checked("For one time")
  tab.click("For the whole study")
  expect tab.texts(css(".verdict h2")) == ["48 measurements, but only 8 independent trays"]
  expect tab.is_visible("48 rows, one for each measurement.")
  expect sizes(tab) == ["n = 24 plants", "n = 24 plants"]
  tab.click("For one time")
  expect tab.texts(css(".verdict h2")) == ["144 measurements, but only 8 independent trays"]
  expect tab.is_visible("144 rows, one for each measurement.")
  expect sizes(tab) == ["n = 72 plants", "n = 72 plants"]
}

test "a total that doesn't divide among the times gets no result" {
  tab = three_harvests_of("32")
  tab.click("For the whole study")
  expect_only_request(
    tab,
    "32 plants don’t divide among 3 harvests. This page needs the same number each time.",
  )
}

test "trials for the whole study are divided among the turns" {
  tab = open_tab("/")
  tab.click("Coffee crossover")
  tab.click("Add something inside the people")
  tab.type("Number at level 2", "240")
  tab.type("Things at level 2", "trials")
  tab.click("Each person")
  tab.click("The same people")
  expect_only_request(
    tab,
    "Say whether you counted 240 trials for the whole study or for one time.",
  )
  tab.click("For the whole study")
  expect tab.texts(css(".verdict h2")) == ["240 measurements, but only 12 independent people"]
  expect tab.is_visible("10 trials per turn")
  expect sizes(tab) == ["n = 12 people", "n = 12 people"]
  tab.click("For one time")
  expect tab.texts(css(".verdict h2")) == ["480 measurements, but only 12 independent people"]
  expect sizes(tab) == ["n = 12 people", "n = 12 people"]
}

test "one answer covers all of the new things, and is asked again if others become new" {
  tab = open_tab("/")
  tab.click("Over time")
  tab.type("How many times?", "2")
  tab.click("The same leaves")
  expect not tab.is_visible("For one time")
  tab.click("The same plants")
  tab.click("For one time")
  tab.click("The same trays")
  expect_only_request(
    tab,
    "Say whether you counted 8 plants and 40 leaves for the whole study or for one time.",
  )
  expect not tab.is_checked("For one time")
  tab.click("For the whole study")
  expect tab.texts(css(".ladder strong")) == ["4 trays", "8 tray-visits", "8 plants", "40 leaves"]
  tab.click("No, just once")
  expect tab.texts(css(".ladder strong")) == ["4 trays", "8 plants", "40 leaves"]
}

test "question 2 agrees with the choice" {
  tab = three_harvests_of("48")
  hint = css("#question-nesting .hint")
  expect tab.has_text(hint, "Question 3 asks how you counted the plants.")
  tab.click("For one time")
  expect tab.has_text(hint, "Count the plants for one time.")
  expect not tab.has_text(css("#question-nesting"), "whole study")
  tab.click("For the whole study")
  expect tab.has_text(hint, "Give the totals for the whole study")
  expect not tab.has_text(css("#question-nesting"), "one time")
  tab.type("Number at level 2", "12")
  expect_only_request(
    tab,
    "12 plants in the whole study make 4 each time, which is too few for 8 trays.",
  )
}

test "lists and group sizes for new things are for one time, and say so" {
  (total, scope) = each(("72", "For the whole study"), ("24", "For one time"))
  tab = three_harvests_of(total)
  tab.click(scope)
  tab.click("Varies by tray")
  list = "How many plants did each tray have (for one time)?"
  tab.type(list, "6 12 9 9 9 9 9 9")
  expect_only_request(tab, "The list adds up to 72 plants, but the total (for one time) is 24.")
  tab.type(list, "2 4 3 3 3 3 3 3")
  expect tab.count(css(".unfinished .dot")) == 24
  expect tab.has_text(css("#question-treatments"), "per tray were in each group (for one time)?")
  tab.type("cool: how many plants (for one time)", "1")
  tab.type("warm: how many plants (for one time)", "1 3 2 2 2 2 2 2")
  expect sizes(tab) == ["n = 24 plants", "n = 48 plants"]
}

test "the limit is on the whole study, and a description says what its numbers are for" {
  tab = three_harvests_of("50,000")
  tab.type("How many times?", "5")
  tab.click("For the whole study")
  expect tab.is_visible("50,000 rows, one for each measurement.")
  expect sizes(tab) == ["n = 25,000 plants", "n = 25,000 plants"]
  tab.click("For one time")
  expect tab.is_visible("This study is too large for the page")
  expect tab.has_text(css(".description"), "are counted here for one time.")
  tab.click("For the whole study")
  tab.type("Number at level 2", "80,000")
  expect tab.has_text(css(".description"), "are counted here for the whole study.")
}

test "a number that's recorded for each tray's one new plant gets a method" {
  tab = three_harvests_of("24")
  tab.click("For the whole study")
  tab.type("Kind of treatment 1", "number")
  expect sizes(tab) == ["n = 24 plants"]
  expect not tab.has_text(css(".cautions"), "a model would fit them perfectly")
  expect tab.texts(css(".advice h2")) == ["Linear mixed model"]
  tab.click("R script")
  expect tab.has_text(css(".takeaways"), "leaf_area ~ temperature + harvest + (1 | tray), data")

  // Two trays, two harvests and a slope do use up four plants.
  tab.type("Number at level 1", "2")
  tab.type("Number at level 2", "4")
  tab.type("How many times?", "2")
  expect tab.has_text(css(".cautions"), "a model would fit them perfectly")
}

test "a study that the page can't lay out can still be taken to a statistician" {
  tab = three_harvests_of("32")
  tab.click("For the whole study")
  tab.click("The questions miss part of the design")
  expect tab.texts(css(".advice h2")) == ["Take this one to a statistician"]
  expect tab.has_text(css(".referral .description"), "The study has 32 plants in 8 trays.")
  expect tab.count(css(".request")) == 1 and tab.count(css(".sizes, .takeaways")) == 0

  tab.click("The questions miss part of the design")
  expect tab.has_text(css(".unfinished"), "tick “The questions miss part of the design”")
}

test "plants that were new each time aren't taken for the same ones once their trays are removed" {
  tab = three_harvests_of("48")
  tab.click("For one time")
  expect sizes(tab) == ["n = 72 plants", "n = 72 plants"]
  if each(false, true) {
    tab.click("Yes, add it")
    tab.click("Remove the clusters")
  }

  tab.click("Remove the trays")
  tab.click("No, nothing")
  expect sizes(tab).is_empty()
  expect_only_request(tab, "Say whether anything was measured more than once.")
}
