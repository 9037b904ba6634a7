// Deleting an earlier study, and undoing that.
import test_tabs { BrowserTab, css, open_tab, wait }
import ./app

with test_tabs

// The earlier studies are mass, height and yield, in that order, and width is open.
fn with_three_studies() -> BrowserTab {
  tab = open_tab("/")
  for outcome in ["yield", "height", "mass", "width"] {
    tab.click("Describe a new study")
    tab.type("What you measured", outcome)
  }

  tab
}

fn earlier(tab: BrowserTab) -> Text {
  tab.click("Earlier studies")
  titles = tab.texts(css(".earlier-study"))
  tab.press("escape")
  titles.join(" ").replace(" (things)", "")
}

fn delete(tab: BrowserTab, outcome: Str) {
  tab.click("Earlier studies")
  tab.click("Delete {outcome} (things)")
}

test "a study is deleted, put back in its place, and deleted for good" {
  tab = with_three_studies()
  delete(tab, "height")
  expect tab.is_visible("Deleted “height (things)”.")
  expect earlier(tab) == "mass yield" and tab.value("What you measured") == "width"
  tab.click("Undo")
  expect earlier(tab) == "mass height yield"
  tab.reload()
  delete(tab, "height")
  tab.reload()
  expect earlier(tab) == "mass yield" and tab.value("What you measured") == "width"
}

test "of two studies with one title, only the chosen one goes" {
  tab = open_tab("/")
  tab.type("Name of treatment 1", "heat")
  tab.click("Leaves in trays")
  tab.type("Number at level 3", "80")
  tab.click("Simple trial")
  tab.click("Earlier studies")
  expect tab.texts(css(".earlier-study")) == ["leaf area (4 trays)", "leaf area (4 trays)"]
  (chosen, left) = each(("first", "40"), ("last", "80"))
  tab.click(css(".earlier-study:{chosen}-child [aria-label]"))
  tab.click("Earlier studies")
  tab.click("leaf area (4 trays)")
  expect tab.value("Number at level 3") == left
}

test "the keyboard can delete every study, which takes the menu away, and undo that" {
  tab = with_three_studies()
  tab.focus("Earlier studies")
  for outcome in ["mass", "height", "yield"] {
    expect tab.is_focused("Earlier studies")
    tab.press("enter")
    tab.press("down")
    expect tab.is_focused("Delete {outcome} (things)")
    tab.press("enter")
  }

  expect not tab.is_visible("Earlier studies") and tab.is_focused("Copy link")
  tab.press("f8")
  tab.press("enter")
  expect earlier(tab) == "yield" and tab.value("What you measured") == "width"
}

test "each deletion has its own Undo" {
  tab = with_three_studies()
  delete(tab, "height")
  delete(tab, "mass")
  wait(20s)
  tab.click(css("[data-kind]:last-of-type button", text: "Undo"))
  expect earlier(tab) == "height yield"
  tab.click("Undo")
  expect earlier(tab) == "mass height yield"
}

test "an Undo keeps what another tab has done meanwhile" {
  (first, second) = (with_three_studies(), open_tab("/"))
  delete(first, "height")
  delete(second, "yield")
  second.click("Describe a new study")
  second.type("What you measured", "depth")
  first.click("Undo")
  expect earlier(second) == "width mass height"
  second.click("Undo")
  expect earlier(first) == "width mass height yield" and first.value("What you measured") == "depth"
}
