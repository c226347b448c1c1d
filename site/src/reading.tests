// Ways for the page tests to set up a sequence, and to read back what's shown.
import test_tabs { BrowserTab, css, open_tab }

pub fn open_empty() -> BrowserTab {
  tab = open_tab("/")
  tab.click("Clear")
  tab
}

// Types words and presses a button, and then skips to the end.
pub fn enter(tab: BrowserTab, button: Str, words: Str) {
  tab.type("Try your own words", words)
  tab.click(button)
  finish(tab)
}

pub fn finish(tab: BrowserTab) {
  while not tab.is_disabled("Finish one operation") { tab.click("Finish one operation") }
}

pub fn contents(tab: BrowserTab) -> Text { tab.attribute(css(".stage svg"), "aria-label") else "" }

pub fn headline(tab: BrowserTab) -> Text { tab.texts(css(".narration h2")).join("") }

pub fn slot_counts(tab: BrowserTab) -> Text { tab.texts(css(".fullness li")).join(", ") }

pub fn meter_name(tab: BrowserTab) -> Text { tab.texts(css(".fullness strong")).join("") }

pub fn listed_words(tab: BrowserTab) -> Text { tab.texts(css(".operand")).join(" ") }

pub fn strategy_shown(tab: BrowserTab) -> Text { tab.texts(css("[aria-selected=true]")).join("") }
