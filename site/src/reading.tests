// Ways to read the page, for other tests to share.
import test_tabs { BrowserTab, css }

pub fn sizes(tab: BrowserTab) -> List<Text> { tab.texts(css(".sizes dd")) }

pub fn expect_only_request(tab: BrowserTab, request: Str) {
  expect tab.texts(css(".request")) == [request]
  expect tab.count(css(".sizes, .advice, .takeaways")) == 0
}
