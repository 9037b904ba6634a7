// Studies that are all inside one thing.
import test_tabs { BrowserTab, css, open_tab }
import ./app
import ./page_helpers { sizes }

with test_tabs

const way_out = "If the hospital is only where the study took place, remove it in question 2, and report your result as being for that hospital alone."

fn trial_in_one_hospital() -> BrowserTab {
  tab = open_tab("/")
  tab.click("Simple trial")
  tab.type("What you measured", "blood pressure")
  tab.click("An amount")
  tab.click("Yes, add it")
  tab.type("Number at level 1", "1")
  tab.type("Things at level 1", "hospitals")
  tab.click("No, nothing")
  tab.click("Each patient")
  tab
}

test "a trial in one hospital is referred, and told how to get a method" {
  tab = trial_in_one_hospital()
  expect tab.texts(css(".advice h2")) == ["Take this one to a statistician"]
  expect sizes(tab) == ["n = 30 patients", "n = 30 patients"]
  expect tab.texts(css(".referral .way-out")) == [way_out]
  tab.click("Copy the description")
  copied = tab.copied() else panic("it was copied")
  expect copied.contains("Everything comes from one hospital") and not copied.contains("took place")

  tab.click("Remove the hospitals")
  tab.click("No, nothing")
  expect tab.texts(css(".advice h2")) == ["Welch’s t test"]
  expect sizes(tab) == ["n = 30 patients", "n = 30 patients"]
}

test "a referral that has no design says so too" {
  tab = trial_in_one_hospital()
  tab.click("Things moved from one group to another")
  tab.type("Number at level 2", each("61", "60,000"))
  expect sizes(tab).is_empty() and tab.texts(css(".referral .way-out")) == [way_out]
  expect not tab.has_text(css(".description"), "took place")
}

test "nobody is told to remove a tank that was treated" {
  tab = open_tab("/")
  tab.click("Only two tanks")
  expect tab.count(css(".referral")) == 1 and tab.count(css(".way-out")) == 0

  tab.type("Number at level 1", "1")
  tab.type("Number at level 2", "40")
  tab.type("Group 1 of treatment 1", "cool")
  tab.type("Group 2 of treatment 1", "warm")
  tab.click("With each treatment")
  tab.click("The same tanks")
  tab.click("For the whole study")
  expect sizes(tab) == ["n = 1 tank", "n = 1 tank"]
  expect tab.count(css(".referral")) == 1 and tab.count(css(".way-out")) == 0
}
