// A list goes by the order of the drawing, which other answers can change.
import test_tabs { BrowserTab, css, open_tab }
import ./app
import ./page_helpers { expect_only_request, sizes }

with test_tabs

fn pupils_with_lectures(tab: BrowserTab) -> Size { tab.count(css(".unit[data-hue='0'] .dot")) }

test "classes that are put in schools don't hand their pupils to the other group" {
  tab = open_tab("/")
  tab.click("Uneven classes")
  expect pupils_with_lectures(tab) == 64
  tab.click("Yes, add it")
  tab.type("Number at level 1", "3")
  tab.type("Things at level 1", "schools")
  tab.click("No, nothing")
  tab.click("Each class")
  tab.reload()
  expect_only_request(
    tab,
    "The classes are now sorted by school, then by teaching. Check that each list of pupils goes in that order.",
  )

  list = "How many pupils did each class have?"
  expect tab.value(list) == "24, 18, 22, 27, 15, 25"
  expect tab.has_text(css(".spread"), "which sorts the classes by school, then by teaching.")
  if each(true, false) {
    tab.type(list, "24, 27, 18, 15, 22, 25")
    expect pupils_with_lectures(tab) == 64
  } else {
    tab.click("I’ve checked the order")
    expect pupils_with_lectures(tab) == 24 + 22 + 15
  }
}

test "a list isn't asked about if its order is the same again" {
  tab = open_tab("/")
  tab.click("Uneven classes")
  for detour in ["Each pupil", "Yes, add it", "Remove the clusters"] { tab.click(detour) }
  tab.click("No, nothing")
  tab.click("Each class")
  expect sizes(tab) == ["n = 3 classes", "n = 3 classes"] and pupils_with_lectures(tab) == 64
}

test "a list that's typed before its treatment isn't asked about, until another replaces that" {
  tab = open_tab("/")
  tab.click("Remove temperature")
  tab.click("Varies by tray")
  tab.type("How many plants did each tray have?", "1 3 2 2")
  tab.click("Add a treatment or trait")
  tab.click("Each tray")
  expect sizes(tab) == ["n = 2 trays", "n = 2 trays"]
  for control in ["Remove treatment 1", "Add a treatment or trait", "Each tray"] {
    tab.click(control)
  }

  expect tab.is_visible("I’ve checked the order") and sizes(tab).is_empty()
}
