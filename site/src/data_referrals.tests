// Studies that are referred to a statistician because their tables have too little data.
import test_tabs { BrowserTab, css }
import ./app
import ./filled/tables { Table, filled }
import ./page_helpers {
  expect_no_p_value, findings_without_p, open_study, open_with_table, paste_table, sizes,
}
import ./rules/answers { Answers, Level, Repeats, Treatment }
import ./rules/examples { Example, level }
import ./rules/studies { measuring, simple }

with test_tabs

fn expect_script(tab: BrowserTab, table: Table) {
  paste_table(tab, table.text())
  expect tab.texts(css(".findings h2")) == ["This result is left to the R script"]
}

fn expect_referral(tab: BrowserTab, table: Table, why: Str) { expect_notes(tab, table, [why]) }

// "Your result" and the description both give these reasons, and no others.
fn expect_notes(tab: BrowserTab, table: Table, notes: List<Text>) {
  paste_table(tab, table.text())
  expect tab.texts(css(".findings :is(h2, .note, .alert)"))
    == ["Take this one to a statistician"] + notes
  expect tab.texts(css(".findings .description p")).last()
    == "I’d like advice on the analysis. {notes.join(" ")}"
  expect_no_p_value(tab)
}

// The study's table, with no outcomes for these of its outermost things.
fn without(study: Answers, things: [Int]) -> Table {
  var table = filled(study, "")
  for at, edit row in table.rows[1..] {
    if not things.any(thing => row[0] == "{thing}") { row[row.size - 1] = "{at % 2}" }
  }

  table
}

fn yes_or_no(outer: Level, inner: Level, groups: List<Text>, treated: Size) -> Answers {
  medicine = Treatment { name: "medicine", groups, level: treated }
  Answers { ..measuring("recovery", [outer, inner], [medicine]), scale: :yes_no }
}

fn mice_in_cages() -> Answers {
  yes_or_no(level(12, "cages"), level(48, "mice"), ["placebo", "drug"], 0)
}

fn pots() -> Answers {
  measuring(
    "height",
    [level(12, "pots")],
    [
      Treatment { name: "heat", groups: ["cool", "warm"] },
      Treatment { name: "water", groups: ["dry", "wet"] },
    ],
  )
}

test "a dead tray leaves its group too small, and the statistician gets both counts" {
  tab = open_with_table(Example.leaves.answers(), Table { rows: tables.leaves().rows[..31] })
  why = "The “warm” group has fewer than two trays with data, so its effect can’t be told from the quirks of one tray."
  expect findings_without_p(tab)
    == ["10 of the 40 measurements are missing.", "Take this one to a statistician", why]
  expect sizes(tab) == ["n = 2 trays", "2 with data", "n = 2 trays", "1 with data"]
  paragraphs = tab.texts(css(".findings .description p"))
  expect paragraphs[3..] == [
    "10 of the 40 measurements are missing. For temperature, cool has n = 2 trays (2 with data) and warm has n = 2 trays (1 with data).",
    "I’d like advice on the analysis. {why}",
  ]
  tab.click("Copy the description")
  expect tab.copied() == paragraphs.join("\n\n")
}

// Tray 2 is cool in the drawing, so going by that would name the other group.
test "the group that's too small goes by her own groups" {
  var table = tables.leaves()
  table.fill("temperature", ("cool ".repeat(10) + "warm ".repeat(10)).repeat(2))
  table.rows.retain(row => row[0] != "2")
  tab = open_study(Example.leaves.answers())
  expect_referral(
    tab,
    table,
    "The “warm” group has fewer than two trays with data, so its effect can’t be told from the quirks of one tray.",
  )
  expect tab.has_text(
    css(".findings .description"),
    "cool has n = 2 trays (2 with data) and warm has n = 2 trays (1 with data)",
  )
}

test "each group that's too small gets a note, and the need for ten cages isn't added" {
  study = mice_in_cages()
  tab = open_study(study)
  is_thin = "group has fewer than two cages with data, so its effect can’t be told from the quirks of one cage."
  expect_notes(tab, without(study, [2, 3, 4, 5, 6, 8, 9, 10, 11, 12]), [
    "The “placebo” {is_thin}",
    "The “drug” {is_thin}",
  ])
  expect_referral(tab, without(study, [2, 3, 4, 5, 6, 9, 10, 11, 12]), "The “placebo” {is_thin}")
}

test "a week is a group if the weeks are all that's compared" {
  study = tables.mice_over_weeks(3)
  expect_referral(
    open_study(study),
    filled(study, "20 24 18 27 22 21  22 25 21 27 25 24  21"),
    "The “week 3” group has fewer than two mice with data, so its effect can’t be told from the quirks of one mouse.",
  )
}

test "a logistic mixed model needs ten cages with data" {
  study = mice_in_cages()
  tab = open_study(study)
  expect_script(tab, without(study, [1, 12]))
  expect_referral(
    tab,
    without(study, [1, 2, 12]),
    "This kind of value needs a generalized mixed model, which is unreliable with fewer than about 10 cages. Only 9 have data.",
  )
  expect sizes(tab) == ["n = 6 cages", "4 with data", "n = 6 cages", "5 with data"]
}

test "each combination of groups needs two pots with data" {
  tab = open_study(pots())
  expect_script(tab, without(pots(), [1, 4, 7, 10]))
  expect_referral(
    tab,
    without(pots(), [1, 2]),
    "The “cool + dry” combination has fewer than two pots with data, so its effect can’t be told from the quirks of one pot.",
  )
  expect_referral(
    tab,
    without(pots(), [4, 5, 6, 7, 8, 9]),
    "The “cool + wet” and “warm + dry” combinations each have fewer than two pots with data, so their effects can’t be told from the quirks of single pots.",
  )
}

test "combinations of two heats and three doses are named in the table's order" {
  var study = pots()
  study.treatments[1] = Treatment { name: "dose", groups: ["0", "5", "10"] }
  tab = open_study(study)
  expect_referral(
    tab,
    without(study, [9]),
    "The “warm + dose 5” combination has fewer than two pots with data, so its effect can’t be told from the quirks of one pot.",
  )
  expect_referral(
    tab,
    without(study, [5, 9]),
    "The “cool + dose 10” and “warm + dose 5” combinations each have fewer than two pots with data, so their effects can’t be told from the quirks of single pots.",
  )
}

test "the combinations go by her own groups" {
  tab = open_study(pots())
  var spread = without(pots(), [1, 2]), bunched = without(pots(), [1, 4])
  spread.fill("water", "dry wet dry dry wet wet")
  expect_script(tab, spread)
  bunched.fill("water", "wet dry dry wet dry wet")
  expect_referral(
    tab,
    bunched,
    "The “cool + wet” combination has fewer than two pots with data, so its effect can’t be told from the quirks of one pot.",
  )
}

test "a study with no treatments needs two pots with data" {
  study = Answers { ..pots(), treatments: [] }
  tab = open_study(study)
  expect_referral(tab, filled(study, ""), "No pot has data, so there’s nothing to analyze.")
  expect_referral(
    tab,
    filled(study, "5"),
    "Only one pot has data, so nothing shows whether another pot would give the same result.",
  )
  expect_script(tab, filled(study, "5 6"))
}

test "one pair of weeks is too few, though each week has two trays" {
  study = Answers {
    ..simple(:amount, [3], 0),
    repeats: Repeats { kind: :over_time, times: "2", occasions: "weeks" },
    treatments: [],
  }

  tab = open_with_table(study, filled(study, "1 2 -  4 - 6"))
  expect_no_p_value(tab)
  expect tab.texts(css(".findings .description p"))[3..] == [
    "2 of the 6 measurements are missing. For week, week 1 has n = 3 trays (2 with data) and week 2 has n = 3 trays (2 with data).",
    "I’d like advice on the analysis. A paired t test needs two trays with data in both groups, and there’s only one.",
  ]
}

test "McNemar's test needs two complete pairs" {
  study = yes_or_no(level(6, "patients"), level(12, "eyes"), ["saline", "drug"], 1)
  tab = open_study(study)
  needs = "McNemar’s test needs two patients with data in both groups, and there’s"
  expect_referral(tab, filled(study, "1 -  0 -  1 -  - 1  - 0  - 1"), "{needs} none.")
  expect_referral(tab, filled(study, "1 0  0 -  1 -  - 1  - 0  - 1"), "{needs} only one.")
  expect_script(tab, filled(study, "1 0  0 1  1 -  - 1  - 0  - 1"))
  expect tab.has_text(css(".findings .note"), "Your method is McNemar’s test")
}

test "the Friedman test needs two complete blocks, and the blocked ANOVA doesn't" {
  ratings = Answers { ..tables.blocks_study(), scale: :rating }
  one_whole = "1 2 3  4 5 -  - - 2"
  expect_referral(
    open_study(ratings),
    filled(ratings, one_whole),
    "A Friedman test needs two blocks with data in every group, and there’s only one.",
  )
  expect_script(open_study(tables.blocks_study()), filled(tables.blocks_study(), one_whole))
}
