// What the page tests do again and again.
import test_tabs { BrowserTab, css, open_tab }

pub fn open_at(step: Str) -> BrowserTab {
  tab = open_tab("/")
  tab.click(step)
  tab
}

pub fn fill_in(tab: BrowserTab, choice: Str, from: Int, to: Int) {
  tab.click(css("input[aria-label='{choice}']"))
  tab.type("Starts at", "{from}")
  tab.type("Stops at", "{to}")
}

pub fn mark(tab: BrowserTab, choice: Str, from: Int, to: Int) {
  fill_in(tab, choice, from, to)
  tab.click("Mark it")
}

pub fn lane(tab: BrowserTab, topic: Str) -> List<Text> { tab.texts(css(".lane-{topic} .mark")) }

pub fn span(tab: BrowserTab) -> Text { "{tab.value("Starts at")} to {tab.value("Stops at")}" }
