// The warning that near times may be more alike than distant ones.
import test_tabs { BrowserTab, css }
import ./app
import ./filled/tables { filled, mice_over_weeks }
import ./page_helpers { expect_no_p_value, open_study, paste_table, sentence_rounded_up }
import ./rules/answers { Answers }
import ./rules/design { Scale }
import ./rules/examples { Example, level }

with test_tabs

const about_weeks = "The model takes any two weeks to be equally alike. If near ones are much more alike than distant ones, ask about a model of that."

const about_control =
  "With no control group, a change over time could be due to anything that happened meanwhile."

fn cautions(tab: BrowserTab) -> List<Text> { tab.texts(css(".advice .cautions li")) }

test "mice over three weeks are warned about the weeks, in the advice and beside the p value" {
  tab = open_study(mice_over_weeks(3))
  expect cautions(tab).has(about_weeks) and cautions(tab).has(about_control)
  paste_table(
    tab,
    filled(mice_over_weeks(3), "20 24 18 27 22 21  22 25 21 27 25 24  21 27 19 30 22 25").text(),
  )
  expect sentence_rounded_up(tab)
    .ends_with("gave F = 5.00 on 2 and 10 degrees of freedom, and p = 0.0313.")
  expect tab.texts(css(".test-figures + .alert"))
    == ["This p value may be too small. {about_weeks}"]
}

test "so are their ratings, and their yes or no" {
  tab = open_study(Answers { ..mice_over_weeks(3), scale: each(Scale.rating, :yes_no) })
  expect cautions(tab).has(about_weeks) and cautions(tab).has(about_control)
}

test "so are mice in cages, and mice on a diet, just once each" {
  var caged = Answers { ..mice_over_weeks(4), levels: [level(4, "cages"), level(12, "mice")] }
  caged.repeats.level = 1
  tab = open_study(each(caged, Example.diets.answers()))
  expect cautions(tab).count(it => it == about_weeks) == 1
}

test "two weeks get no such warning, and nor do three varieties" {
  (study, table) = each(
    (mice_over_weeks(2), filled(mice_over_weeks(2), "20 24 18 27 22 21  22 25 21 27 25 24")),
    (tables.blocks_study(), tables.blocks()),
    (tables.plots_study(), tables.plots()),
  )
  tab = open_study(study)
  paste_table(tab, table.text())
  expect tab.count(css(".findings")) == 1
  expect not tab.has_text(css(".results"), "equally alike")
  expect not tab.has_text(css(".results"), "may be too small")
}

test "where there's no p value, none is said to be too small" {
  tab = open_study(mice_over_weeks(3))
  paste_table(
    tab,
    filled(mice_over_weeks(3), each("20 ".repeat(18), "- " + "20 ".repeat(17))).text(),
  )
  expect_no_p_value(tab)
  expect tab.count(css(".findings")) == 1 and not tab.has_text(css(".findings"), "may be too small")
}
