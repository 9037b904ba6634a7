// Keeping a study through reloads, other tabs and links, including old ones.
import codec
import test_tabs { BrowserTab, css, open_blank_tab, open_tab }
import ./app
import ./page_helpers { sizes }

with test_tabs

test "a student who starts from her forty leaves is led to her four trays" {
  tab = open_tab("/")
  tab.click("Describe a new study")
  expect tab.is_focused("What you measured")
  tab.type("What you measured", "leaf length")
  tab.click("An amount")
  tab.type("Number at level 1", "40")
  tab.type("Things at level 1", "leaves")
  tab.click("No, just once")
  expect tab.texts(css(".request"))
    == ["Say whether the leaves were grouped or paired in anything bigger."]
  expect tab.count(css(".advice")) == 0

  for (total, things) in [("8", "plants"), ("4", "trays")] {
    tab.click("Yes, add it")
    tab.type("Number at level 1", total)
    tab.type("Things at level 1", things)
  }

  tab.click("No, nothing")
  expect tab.count(css(".advice")) == 0
  tab.click("Each tray")
  expect sizes(tab) == ["n = 2 trays", "n = 2 trays"]
  expect tab.texts(css(".advice h2")) == ["Welch’s t test on the 4 tray means"]
}

test "a study outlasts a reload, and a look at the examples" {
  tab = open_tab("/")
  tab.type("What you measured", "leaf length")
  tab.reload()
  expect tab.value("What you measured") == "leaf length"
  tab.click("Simple trial")
  tab.click("Describe a new study")
  tab.reload()
  tab.click("Earlier studies")
  tab.click("leaf length (4 trays)")
  expect tab.value("What you measured") == "leaf length" and tab.is_checked("Each tray")
}

test "a study is still there after many others have been tried" {
  set_time_limit(120s)
  tab = open_tab("/")
  tab.resize(360, 400)
  tab.type("What you measured", "my thesis")
  for attempt in 1..=15 {
    tab.click("Describe a new study")
    tab.type("What you measured", "attempt {attempt}")
  }

  tab.click("Earlier studies")
  tab.click("my thesis (4 trays)")
  expect tab.value("What you measured") == "my thesis"
}

test "a second tab follows the first" {
  (first, second) = (open_tab("/"), open_tab("/"))
  first.type("Number at level 3", "80")
  second.type("What you measured", "leaf length")
  expect second.value("Number at level 3") == "80"
    and first.value("What you measured") == "leaf length"
}

test "the page still works if it can't save" {
  tab = open_tab("/")
  tab.set_storage_full(true)
  tab.click("Simple trial")
  tab.type("Number at level 1", "80")
  expect sizes(tab) == ["n = 40 patients", "n = 40 patients"]
}

test "a link opens its study for someone else, who keeps their own and can change it" {
  sender = open_tab("/")
  sender.click("Mice over time")
  sender.click("Copy link")
  fragment = sender.copied()?.cut('#').1 else panic("the link has a fragment")

  reader = open_tab("/", browser: "supervisor")
  reader.type("What you measured", "leaf length")
  reader.visit("/#{fragment}")
  expect sizes(reader) == ["n = 3 cages", "n = 3 cages"]
  expect reader.is_visible("Earlier studies")
  reader.type("How many times?", "5")
  reader.reload()
  expect reader.value("How many times?") == "5"
}

test "a damaged link says so" {
  tab = open_tab("/#study=eyJvdXRj")
  expect tab.is_visible("That link is damaged, so its study couldn’t be opened.")
  expect tab.value("What you measured") == "leaf area"
}

fn open_old_study(saved: Str, is_link: Bool) -> BrowserTab {
  if is_link { return open_tab("/#study={codec.base64_url(saved)}") }
  tab = open_blank_tab()
  tab.store(:local, "notebook", "\{\"current\":{saved}}")
  tab.visit("/")
  tab
}

// This is as the page saved it when a level, and not a treatment, was said to be unequal.
const old_mice = `{"scale":"amount","levels":[{"many":"mice","total":"24","shares":{"0:0;":"10","0:1;":"14"}}],"has_nothing_outside":true,"repeats":{"kind":"once"},"treatments":[{"name":"diet","groups":["plain","rich"]}]}`

test "an old study keeps its unequal groups, through an edit and a reload" {
  tab = open_old_study(old_mice, is_link: each(true, false))
  expect sizes(tab) == ["n = 10 mice", "n = 14 mice"]
  tab.click("Yes, add it")
  tab.reload()
  tab.click("Remove the groups")
  tab.click("No, nothing")
  expect tab.texts(css(".request")) == ["Say how many mice were in “plain”."]
}

const old_harvests = `{"scale":"amount","levels":[{"many":"trays","total":"8"},{"many":"plants","total":"48"}],"has_nothing_outside":true,"repeats":{"kind":"over_time","times":"3","level":0},"treatments":[{"level":1}]}`

test "an old study with new things each time is asked what their number is for, once" {
  tab = open_old_study(old_harvests, is_link: each(true, false))
  expect tab.count(css(".sizes")) == 0
  tab.click("For the whole study")
  tab.reload()
  expect sizes(tab) == ["n = 24 plants", "n = 24 plants"]
}
