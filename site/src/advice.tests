// The method that the page advises, with its reasons, its cautions and its rejected neighbors.
import test_tabs { css, open_tab }
import ./app
import ./page_helpers { open_study }
import ./rules/answers { Answers }
import ./rules/examples { level }
import ./rules/studies { measuring }

with test_tabs

test "the method follows the design" {
  tab = open_tab("/")
  expect tab.texts(css(".advice h2")) == ["Welch’s t test on the 4 tray means"]
  expect tab.has_text(css(".reasons"), "First average the measurements in each tray.")
  expect tab.has_text(css(".cautions"), "With only 2 trays in a group")
  tab.click("Each plant")
  expect tab.texts(css(".advice h2")) == ["Paired t test on the 8 plant means"]
  expect tab.has_text(css(".reasons"), "Each tray gives one value for every temperature")
  tab.click("Yes or no")
  expect tab.texts(css(".advice h2")) == ["Paired t test on the 8 plant proportions"]
  tab.click("A rating")
  expect tab.has_text(css(".cautions"), "Averaging ratings")
  tab.click("Mice over time")
  expect tab.texts(css(".advice h2")) == ["Linear mixed model"]
  expect tab.has_text(css(".reasons"), "gives each cage and each mouse a random effect")
}

test "a trait isn't taken for a cause" {
  tab = open_tab("/")
  expect not tab.has_text(css(".cautions"), "a link but not a cause")
  tab.type("Kind of treatment 1", "observed")
  expect tab.has_text(css(".cautions"), "a link but not a cause")
}

test "each neighbor is rejected for its own reason" {
  tab = open_tab("/")
  expect tab.texts(css(".neighbors strong")) == [
    "Welch’s t test on all 40 measurements",
    "Welch’s t test on the 8 plant means",
    "Paired t test",
    "Linear mixed model",
    "Welch’s one-way ANOVA on the 4 tray means",
    "Mann–Whitney U test on the 4 tray means",
  ]
  expect tab.texts(css(".neighbors .badge"))[..4]
    == ["Invalid", "Invalid", "Doesn’t fit", "Second best"]
  expect tab.has_text(css(".neighbors"), "It counts 40 independent values where there are 4 trays.")
  tab.click("Coffee crossover")
  expect tab.has_text(css(".neighbors"), "It forgets which values come from the same person")
}

test "the advice and the description name every random effect that the script has" {
  tab = open_tab("/")
  tab.click("Split-plot field")
  tab.click("R script")
  expect tab.has_text(css(".takeaways"), "(1 | field) + (1 | field:variety) + (1 | strip),")
  expect tab.has_text(css(".reasons"), "field × variety")
  tab.click("Description")
  expect tab.has_text(css(".description"), "random effects for field, field × variety and strip.")
}

test "five people are told that a sign test may find nothing at all" {
  tab = open_tab("/")
  tab.click("Coffee crossover")
  tab.click("A rating")
  tab.type("Number at level 1", "5")
  expect tab.texts(css(".advice h2")) == ["Paired sign test"]
  expect tab.has_text(css(".cautions"), "however large the effect")
  expect not tab.has_text(css(".cautions"), "all but a very large effect")
  tab.type("Number at level 1", "6")
  expect not tab.has_text(css(".cautions"), "however large the effect")
}

fn yes_or_no_in_cages(cages: Int) -> Answers {
  levels = [level(cages, "cages"), level(4 * cages, "mice")]
  Answers { ..measuring("recovery", levels, []), scale: :yes_no }
}

test "nine cages are averaged, since that's too few for a logistic mixed model" {
  tab = open_study(yes_or_no_in_cages(9))
  expect tab.texts(css(".advice h2")) == ["One-sample t test on the 9 cage proportions"]
  expect tab.texts(css(".neighbors :is(.badge, strong, dd)")).chunks(3).any(neighbor => {
    neighbor == [
      "Doesn’t fit",
      "Logistic mixed model",
      "It has the right structure, but its p values can’t be trusted with only 9 cages.",
    ]
  })
}

test "ten cages get the logistic mixed model, with a warning" {
  tab = open_study(yes_or_no_in_cages(10))
  expect tab.texts(css(".advice h2")) == ["Logistic mixed model"]
  expect tab.has_text(css(".cautions"), "With 10 cages, this model’s p values run a little small.")
}
