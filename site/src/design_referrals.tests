// Studies that are referred to a statistician for their design, whatever their data.
import test_tabs { BrowserTab, css, open_tab }
import ./app
import ./filled/tables { filled, numbers_up_to }
import ./page_helpers { findings_without_p, open_with_table, sizes }
import ./rules/examples { Example }

with test_tabs

test "one tank for each treatment is referred, with a description to send" {
  tab = open_tab("/")
  tab.click("Only two tanks")
  expect tab.texts(css(".advice h2")) == ["Take this one to a statistician"]
  expect tab.has_text(css(".cautions"), "The “normal” group has fewer than two tanks")
  paragraphs = tab.texts(css(".description p"))
  expect paragraphs[0]
    == "The outcome is growth, which is a continuous amount. The study has 2 tanks. Each tank has 25 fish (50 in all). That makes 50 measurements, but only 2 independent tanks."
  expect paragraphs[1]
    == "Water is applied to tanks: normal (n = 1 tank) and acidified (n = 1 tank)."
  expect paragraphs[2].starts_with("I’d like advice on the analysis. The “normal” group")
  tab.click("Copy the description")
  expect tab.copied() == paragraphs.join("\n\n")
}

test "a complication is referred for as long as it's ticked" {
  tab = open_tab("/")
  tab.click("Another grouping cuts across these")
  expect tab.has_text(css(".referral .description"), "crossed random effects")
  tab.click("Another grouping cuts across these")
  expect tab.texts(css(".advice h2")) == ["Welch’s t test on the 4 tray means"]
}

test "a study that's too large is described with its unequal groups" {
  tab = open_tab("/")
  tab.click("Simple trial")
  tab.type("Number at level 1", "60,000")
  tab.click("The groups had unequal numbers of patients")
  tab.type("placebo: how many patients", "59990")
  expect tab.has_text(css(".description"), "placebo (59990) and drug (not given)")
  tab.type("drug: how many patients", "10")
  expect tab.has_text(
    css(".description"),
    "The groups have unequal numbers of patients: placebo (59990) and drug (10).",
  )
}

test "two full tanks are accepted, and still referred" {
  tab = open_with_table(Example.tanks.answers(), filled(Example.tanks.answers(), numbers_up_to(50)))
  expect findings_without_p(tab)[..2]
    == ["None of the 50 measurements is missing.", "This study still needs a statistician"]
  expect tab.texts(css(".advice h2")) == ["Take this one to a statistician"]
  expect tab.texts(css(".referral .description p"))[3]
    == "None of the 50 measurements is missing. For water, normal has n = 1 tank (1 with data) and acidified has n = 1 tank (1 with data)."
}

const way_out = "If the hospital is only where the study took place, remove it in question 2, and report your result as being for that hospital alone."

fn trial_in_one_hospital() -> BrowserTab {
  tab = open_tab("/")
  tab.click("Simple trial")
  tab.type("What you measured", "blood pressure")
  tab.click("An amount")
  tab.click("Yes, add it")
  tab.type("Number at level 1", "1")
  tab.type("Things at level 1", "hospitals")
  tab.click("No, nothing")
  tab.click("Each patient")
  tab
}

test "a trial in one hospital is referred, and told how to get a method" {
  tab = trial_in_one_hospital()
  expect tab.texts(css(".advice h2")) == ["Take this one to a statistician"]
  expect sizes(tab) == ["n = 30 patients", "n = 30 patients"]
  expect tab.texts(css(".referral .way-out")) == [way_out]
  tab.click("Copy the description")
  copied = tab.copied() else panic("it was copied")
  expect copied.contains("Everything comes from one hospital") and not copied.contains("took place")

  tab.click("Remove the hospitals")
  tab.click("No, nothing")
  expect tab.texts(css(".advice h2")) == ["Welch’s t test"]
  expect sizes(tab) == ["n = 30 patients", "n = 30 patients"]
}

test "a referral that has no design says so too" {
  tab = trial_in_one_hospital()
  tab.click("Things moved from one group to another")
  tab.type("Number at level 2", each("61", "60,000"))
  expect sizes(tab).is_empty() and tab.texts(css(".referral .way-out")) == [way_out]
  expect not tab.has_text(css(".description"), "took place")
}

test "nobody is told to remove a tank that was treated" {
  tab = open_tab("/")
  tab.click("Only two tanks")
  expect tab.count(css(".referral")) == 1 and tab.count(css(".way-out")) == 0

  tab.type("Number at level 1", "1")
  tab.type("Number at level 2", "40")
  tab.type("Group 1 of treatment 1", "cool")
  tab.type("Group 2 of treatment 1", "warm")
  tab.click("With each treatment")
  tab.click("The same tanks")
  tab.click("For the whole study")
  expect sizes(tab) == ["n = 1 tank", "n = 1 tank"]
  expect tab.count(css(".referral")) == 1 and tab.count(css(".way-out")) == 0
}
