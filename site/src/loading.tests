// Taking a filled-in table back: what's refused, what's missing, and how long it's held.
import test_tabs { BrowserTab, css, open_tab }
import ./app
import ./filled/tables { filled, numbers_up_to, six_pots }
import ./page_helpers { choose_table, open_study, paste_table, sentence, sizes, wrong_lines }
import ./rules/answers { Answers, Repeats, Treatment }
import ./rules/examples { Example }
import ./rules/studies { simple }

with test_tabs

fn summary(tab: BrowserTab) -> List<Text> { tab.texts(css(".your-data .summary")) }

fn wrong_numbers(tab: BrowserTab) -> Text {
  wrong_lines(tab).map(it => Text(it.cut(':').0)).join(", ")
}

test "the download itself is accepted, with everything missing" {
  tab = open_tab("/")
  tab.click("Download study.csv")
  choose_table(tab, tab.downloads()[0].text())
  expect tab.texts(css(".your-data h2"))[0] == "The page has accepted study.csv"
  expect summary(tab) == ["40 of the 40 measurements are missing."]
  expect sizes(tab) == ["n = 2 trays", "0 with data", "n = 2 trays", "0 with data"]
  tab.click("Remove the data")
  expect summary(tab).is_empty() and sizes(tab) == ["n = 2 trays", "n = 2 trays"]
}

test "a group that a spreadsheet has changed into another is refused" {
  tab = open_study(tables.pots_study())
  paste_table(tab, tables.pots().text().replace("1.10", "1.1"))
  expect tab.texts(css(".your-data h2")) == ["The page can’t accept the pasted table"]
  expect summary(tab) == [
    "It has 1 group that’s larger than you described. Check the table’s groups, or give their real sizes in question 4.",
  ]
  expect wrong_lines(tab) == ["It has 8 pots with line “1.1”, where you described 4."]
  expect sizes(tab) == ["n = 4 pots", "n = 4 pots", "n = 4 pots"]
}

test "a unit in a cell and a row that comes twice are refused" {
  tab = open_study(tables.pots_study())
  var table = tables.pots()
  table.set(3, "height", "12 cm")
  table.rows.push(table.rows[1])
  choose_table(tab, table.text())
  expect wrong_lines(tab) == [
    "Line 3: It has “12 cm” under height. Write a number, without its unit.",
    "Line 14: Line 2 was already for pot “1”.",
  ]
}

test "a leaf that's on another plant is refused, and so is a tray with two groups" {
  tab = open_tab("/")
  var table = tables.leaves()
  table.set(2, "plant", "2")
  table.set(15, "temperature", "warm")
  paste_table(tab, table.text())
  expect wrong_lines(tab) == [
    "Line 2: No row of the blank table has tray “1”, plant “2” and leaf “1”.",
    "Line 15: It has “warm” under temperature, but line 12 has another group for the same tray.",
  ]
}

test "a yes is 1, and nothing else" {
  tab = open_study(Example.trial.answers())
  var table = tables.trial()
  table.set(2, "recovery", "yes")
  table.set(61, "recovery", "2")
  paste_table(tab, table.text())
  expect wrong_lines(tab) == [
    "Line 2: It has “yes” under recovery. Write 1 for yes, and 0 for no.",
    "Line 61: It has “2” under recovery. Write 1 for yes, and 0 for no.",
  ]
}

test "an order, an age and a split number are each explained" {
  var study = simple(:amount, [3], 0)
  study.repeats = Repeats { kind: :in_turn }
  study.treatments.push(Treatment { name: "age", origin: :number })
  var table = filled(study, numbers_up_to(6))
  table.fill("order", "1 3 - 1 - -")
  table.fill("age", "30 - 32 30 31 33")
  tab = open_study(study)
  paste_table(tab, table.text().replace(",5\r", ",5,5\r"))
  expect wrong_lines(tab) == [
    "Line 3: It has “3” under order. Write 1 if this turn came first, 2 if second, and so on, up to 2.",
    "Line 5: It has the same order as line 2, which is another turn of the same tray.",
    "Line 6: It has more cells than the header, so a comma may have split a number. Write 12.5 and 1200, and not 12,5 and 1,200.",
    "Line 7: It has “33” under age, but line 4 has another number for the same tray.",
  ]
}

test "a line that has two faults is told of just one" {
  tab = open_study(six_pots(["a", "b"]))
  paste_table(tab, "pot,g,y\n1,a,5\n9,a,6,5\n1,a,7,5\n4,c,10,5\n5,c,many\n6,b,12")
  expect summary(tab) == ["It has 4 wrong lines. The header is line 1."]
  expect wrong_lines(tab) == [
    "Line 3: No row of the blank table has pot “9”.",
    "Line 4: Line 2 was already for pot “1”.",
    "Line 5: It has more cells than the header, so a comma may have split a number. Write 12.5 and 1200, and not 12,5 and 1,200.",
    "Line 6: It has “c” under g. Write “a” or “b”.",
  ]
}

// The notes are those of pots 2, 3 and 4.
fn with_notes(second: Str, third: Str, fourth: Str) -> Text {
  "pot,g,y,note\n1,a,5,wilted\n2,a,6,{second}\n3,a,7,{third}\n4,b,10,{fourth}\n5,b,11,\n6,b,12,"
}

fn expect_all_six(tab: BrowserTab) {
  expect summary(tab) == ["None of the 6 measurements is missing."]
  expect sentence(tab).ends_with("p = 0.00360 (two-sided).")
}

test "with commas, the line whose ditto mark swallows the next ones is refused" {
  tab = open_study(six_pots(["a", "b"]))
  paste_table(tab, each(with_notes(`"`, "", `"`), with_notes(`"`, `"`, "")))
  expect summary(tab) == ["It has 1 wrong line. The header is line 1."]
  expect wrong_lines(tab) == [
    "Line 3: A quote may have swallowed the next lines, since one of its cells holds a line break and a whole line’s commas. Remove any \" that’s a ditto mark, or else that line break.",
  ]
  expect tab.count(css(".findings")) == 0
}

test "with tabs, ditto marks lose no pots" {
  tab = open_study(six_pots(["a", "b"]))
  paste_table(tab, each(with_notes(`"`, "", `"`), with_notes(`"`, `"`, "")).replace(",", "\t"))
  expect_all_six(tab)
}

test "a note in quotes may have a line break and fewer commas than a line" {
  tab = open_study(six_pots(["a", "b"]))
  paste_table(tab, with_notes("\"wilted, then\nrecovered\"", "", ""))
  expect_all_six(tab)
}

test "a table that can't be read says why, and takes the place of the last one" {
  tab = open_study(tables.pots_study())
  paste_table(tab, "pot,pot,line\n1,1,1.1")
  expect summary(tab)[0]
    .starts_with("It has more than one column named “pot”. It lacks the column “height”.")
  paste_table(tab, "pot,line,height\n1,1.1,\"10")
  expect summary(tab) == ["Line 2 can’t be split into cells: a quote isn't closed."]
  paste_table(tab, tables.pots().text())
  expect summary(tab) == ["None of the 12 measurements is missing."]
  choose_table(tab, [0x50, 0x4b, 0xff, 0xfe])
  expect tab.texts(css(".your-data h2")) == ["The page can’t read study.csv"]
  expect summary(tab).is_empty() and tab.count(css(".with-data")) == 0
}

test "a number's sample size has its units with data too" {
  study = Answers {
    ..simple(:amount, [4], 0),
    treatments: [Treatment { name: "age", origin: :number }],
  }

  var table = filled(study, numbers_up_to(4))
  table.fill("age", "30 - 32 33")
  tab = open_study(study)
  paste_table(tab, table.text())
  expect summary(tab) == ["1 of the 4 measurements is missing."]
  expect sizes(tab) == ["n = 4 trays", "3 with data"]
}

test "the data are checked again when an answer changes, and outlast an open question" {
  tab = open_tab("/")
  paste_table(tab, tables.leaves().text())
  tab.type("Number at level 3", "80")
  expect summary(tab) == ["It has 35 wrong lines. Here are the first ten. The header is line 1."]
  expect wrong_numbers(tab) == List.filled_by(10, at => "Line {at + 7}").join(", ")
  tab.type("Number at level 3", "")
  expect summary(tab).is_empty() and tab.is_visible("Remove the data")
  tab.type("Number at level 3", "40")
  expect summary(tab) == ["None of the 40 measurements is missing."]
}

test "data that are removed while a question is open don't come back" {
  tab = open_tab("/")
  paste_table(tab, tables.leaves().text())
  tab.type("Number at level 3", "")
  expect tab.is_visible("Your data will be checked again once the study has a table.")
  tab.click("Remove the data")
  tab.type("Number at level 3", "40")
  expect tab.is_visible("Filled in the table? Bring it back")
  expect tab.count(css(".findings")) == 0 and sizes(tab) == ["n = 2 trays", "n = 2 trays"]
}

test "the data and anything half pasted go when another study is opened, even one that they fit" {
  tab = open_tab("/")
  paste_table(tab, tables.leaves().text())
  tab.click("Leaves in trays")
  expect summary(tab).size == 1
  tab.type("Paste your table", "tray,plant")
  tab.type("What you measured", "Leaf area")
  tab.click("Leaves in trays")
  expect summary(tab).is_empty() and tab.value("Paste your table") == ""
}

test "an answer that's changed in a second tab keeps the data, and a study that's opened there doesn't" {
  (first, second) = (open_tab("/"), open_tab("/"))
  first.click("Simple trial")
  paste_table(first, tables.trial().text())
  expect summary(second).is_empty()
  second.type("Number at level 1", "62")
  expect summary(first) == ["2 of the 62 measurements are missing."]
  second.click("Simple trial")
  expect first.value("Number at level 1") == "60" and summary(first).is_empty()
}

fn everything_kept(tab: BrowserTab) -> List<Text> {
  tab.click("Copy link")
  var kept: List<Text> = [tab.address(), tab.copied() else panic("it was copied")]
  for area in [test_tabs.TabStorageArea.local, :session] {
    for key in tab.stored_keys(area) { kept.push("{key}: {tab.stored(area, key) else ""}") }
  }

  kept
}

test "the data are in no link and no storage, and go on a reload" {
  tab = open_tab("/")
  tab.type("What you measured", "Leaf area")
  before = everything_kept(tab)
  paste_table(tab, tables.leaves().text())
  tab.type("Paste your table", "tray,plant")
  expect summary(tab).size == 1 and everything_kept(tab) == before
  tab.reload()
  expect tab.value("What you measured") == "Leaf area" and everything_kept(tab) == before
  expect summary(tab).is_empty() and tab.value("Paste your table") == ""
}

test "a file that has been mended can be chosen again" {
  tab = open_study(tables.pots_study())
  choose_table(tab, tables.pots().text().replace("1.10", "1.1"))
  expect wrong_lines(tab).size == 1
  choose_table(tab, tables.pots().text())
  expect summary(tab) == ["None of the 12 measurements is missing."]
}

test "a printout has the checks of her data, and no invitation to load them" {
  tab = open_tab("/")
  expect tab.is_visible("Filled in the table? Bring it back")
  tab.set_printing(true)
  expect not tab.is_visible("Filled in the table? Bring it back")
  tab.set_printing(false)
  paste_table(tab, tables.leaves().text())
  tab.set_printing(true)
  expect summary(tab).size == 1 and not tab.is_visible("Choose a file")
}
