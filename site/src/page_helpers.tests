// Ways to open, fill and read the page, for its tests to share.
import test_tabs { BrowserTab, css, open_tab }
import ./filled/tables { Table }
import ./rules/answers { Answers }
import ./rules/notebook

pub fn open_study(study: Answers) -> BrowserTab { open_tab("/#{notebook.to_fragment(study)}") }

pub fn paste_table(tab: BrowserTab, text: Str) {
  tab.paste("Paste your table", text)
  tab.click("Load what’s pasted")
}

pub fn choose_table(tab: BrowserTab, contents: [u8]) {
  tab.add_file("study.csv", "text/csv", contents)
  tab.type("Choose a file", "study.csv")
}

pub fn open_with_table(study: Answers, table: Table) -> BrowserTab {
  tab = open_study(study)
  choose_table(tab, table.text())
  tab
}

pub fn sizes(tab: BrowserTab) -> List<Text> { tab.texts(css(".sizes dd")) }

pub fn wrong_lines(tab: BrowserTab) -> List<Text> { tab.texts(css(".wrong-lines li")) }

pub fn sentence(tab: BrowserTab) -> Text { tab.texts(css(".sentence")).join("") }

// Some of the tables have a p value of just 0.03125, whose last bit decides how it's rounded.
pub fn sentence_rounded_up(tab: BrowserTab) -> Text { sentence(tab).replace("0.0312.", "0.0313.") }

pub fn tested_values(tab: BrowserTab) -> Text {
  tab.texts(css(".tested-values tbody td")).join(" ").trim()
}

pub fn expect_only_request(tab: BrowserTab, request: Str) {
  expect tab.texts(css(".request")) == [request]
  expect tab.count(css(".sizes, .advice, .takeaways")) == 0
}

pub fn expect_no_p_value(tab: BrowserTab) {
  shown = tab.texts(css(".your-data, .findings")).join(" ")
  expect not shown.contains("p =") and not shown.contains("p <")
}

// What the page says of her table, which has to have no p value in it.
pub fn findings_without_p(tab: BrowserTab) -> List<Text> {
  expect_no_p_value(tab)
  tab.texts(css(".your-data .summary, .findings h2, .findings .note, .findings .alert"))
}
