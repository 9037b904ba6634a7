// Studies and tables of 50,000 measurements, which is the most that the page lays out.
import test_tabs { css, open_tab }
import ./app
import ./filled/tables { filled }
import ./page_helpers { choose_table, open_study, paste_table }
import ./rules/studies { simple }

with test_tabs

test "the largest study is laid out, and a larger one is referred with a description" {
  tab = open_tab("/")
  tab.type("Number at level 3", "50,000")
  expect tab.is_visible("50,000 rows, one for each measurement.")
  expect tab.count(css(".bench .dot")) == 400
    and tab.texts(css(".bench .more")).join("") == "+6,200".repeat(8)
  tab.type("Number at level 3", "80,000")
  expect tab.texts(css(".referral .description p"))[0]
    == "The outcome is leaf area, which is a continuous amount. The study has 80,000 leaves in 8 plants in 4 trays. Each is measured once. Temperature is applied to trays: cool and warm."
}

// The differences are 3 and -1 by turns, so t is half of the square root of 24,999.
test "a file of 25,000 pairs gets its result, and is checked again" {
  set_time_limit(120s)
  study = simple(:amount, [25_000, 50_000], 1)
  pairs = List.filled_by(25_000, at => "{at % 10} {at % 10 + if at % 2 == 0 { 3 } else { -1 }}")
  tab = open_study(study)
  choose_table(tab, filled(study, pairs.join(" ")).text())
  expect tab.texts(css(".sentence")) == [
    "The mean outcome was 4.50 for group 1 (25,000 plants) and 5.50 for group 2 (25,000 plants), and group 2 minus group 1 was 1.000 (95% confidence interval 0.975 to 1.025); the paired t test, matched within 25,000 trays, gave t = 79.1 on 24999 degrees of freedom, and p < 0.001 (two-sided).",
  ]
  tab.click("Each tray")
  expect tab.has_text(css(".your-data .summary"), "It has 25,000 wrong lines.")
  expect tab.count(css(".wrong-lines li")) == 10
}

// Each group has 0 to 4 equally often, and the second has 1 more, so t is the square root of
// 6,249.75.
test "50,000 things may each be given a group" {
  set_time_limit(120s)
  study = simple(:amount, [50_000], 0)
  var table = filled(study, List.filled_by(50_000, at => "{at % 5 + (at + 1) % 2}").join(" "))
  for at in 0..50_000 { table.set(at + 2, "heat", "group {2 - at % 2}") }
  tab = open_study(study)
  choose_table(tab, table.text())
  expect tab.texts(css(".sentence")) == [
    "The mean outcome was 2.00 for group 1 (25,000 trays) and 3.00 for group 2 (25,000 trays), and group 2 minus group 1 was 1.000 (95% confidence interval 0.975 to 1.025); Welch’s t test gave t = 79.1 on 49998 degrees of freedom, and p < 0.001 (two-sided).",
  ]
}

test "50,000 pasted leaves are still four trays" {
  set_time_limit(120s)
  study = simple(:amount, [4, 8, 50_000], 0)
  areas = List.filled_by(50_000, at => "{[20, 24, 27, 33][at / 12_500] + at % 5 - 2}")
  tab = open_study(study)
  paste_table(tab, filled(study, areas.join(" ")).text(separator: '\t'))
  expect tab.has_text(css(".sentence"), "t = 2.22 on 1.74 degrees of freedom, and p = 0.175")
}
