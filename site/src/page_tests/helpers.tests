// What the page tests share: ways to open the page, to use it, to read it and to measure it.
import test_tabs { BoundingBox, BrowserTab, css, open_blank_tab, open_tab }
import ../rules/test_inputs { numbered_words }

// Opening the page.

// This is spelled here, and not by the page's own code, so that old links are known to open. It
// leaves out the two parts that a link may: an empty sequence, and rebuilding that's off.
pub fn link_to(
  sequence: Str,
  at: Int = 1,
  strategy: Str = "linear",
  slots: Int = 8,
  limit: Int = 75,
  rebuilds: Bool = false,
) -> Text {
  rebuild = if rebuilds { "&rebuild=on" } else { "" }
  operations = if sequence.is_empty() { "" } else { "&do={sequence}" }
  "/?table={strategy}&slots={slots}&limit={limit}{rebuild}{operations}&at={at}"
}

// In linear probing, the 100th word's home is slot 538 of 1,024.
pub fn link_to_hundredth_add(strategy: Str) -> Text {
  link_to("add,{numbered_words(100)}", at: 100, strategy: strategy, slots: 16, limit: 10)
}

// The test is run once with each strategy, by the name that it has in a link.
pub fn each_strategy_name() -> Text { each("chaining", "linear", "robin_hood") }

pub fn open_empty() -> BrowserTab {
  tab = open_tab("/")
  tab.click("Clear")
  tab
}

// It opens at the first step of "add cat bee".
pub fn open_at_start() -> BrowserTab {
  tab = open_empty()
  enter(tab, "Add", "cat bee")
  tab.click("Go to 1, add cat")
  tab
}

// It opens at "add f", by a link that doesn't give the setting.
pub fn open_clogged() -> BrowserTab {
  sequence = "add,a,b,c,d;remove,a,b,c;add,e,f,g,h;remove,e,f,g;find,x"
  open_tab(link_to(sequence, at: 9))
}

// The 97th word takes 960 slots to 1,920, which makes the tallest drawing that there can be.
pub fn open_largest_growth(strategy: Str) -> BrowserTab {
  open_tab(link_to("add,{numbered_words(97)}", at: 97, strategy: strategy, slots: 15, limit: 10))
}

pub fn open_window(address: Str, width: Int, height: Int) -> BrowserTab {
  tab = open_blank_tab()
  tab.resize(width, height)
  tab.visit(address)
  tab
}

pub fn open_phone(address: Str, width: Int, height: Int) -> BrowserTab {
  tab = open_blank_tab()
  tab.add_touch_screen()
  tab.resize(width, height)
  tab.visit(address)
  tab
}

// Presses "Copy link", and opens what was copied in someone else's browser.
pub fn open_copied_link(tab: BrowserTab) -> BrowserTab {
  tab.click("Copy link")
  copied = tab.copied() else ""
  expect copied.starts_with("http")
  open_tab("/?{copied.cut('?').1 else ""}", browser: "friend")
}

// Using it.

pub const rebuild_setting = "Rebuild to clear markers"

// Types words and presses a button, and then skips to the end.
pub fn enter(tab: BrowserTab, button: Str, words: Str) {
  tab.type("Try your own words", words)
  tab.click(button)
  finish(tab)
}

pub fn finish(tab: BrowserTab) {
  while not tab.is_disabled("Finish one operation") { tab.click("Finish one operation") }
}

// Reading it.

pub fn contents(tab: BrowserTab) -> Text { tab.attribute(css(".stage svg"), "aria-label") else "" }

pub fn headline(tab: BrowserTab) -> Text { text_of(tab, ".narration h2") }

// The sentences under the headline.
pub fn remark(tab: BrowserTab) -> Text { text_of(tab, ".narration p") }

// The slot that's labeled "home".
pub fn home_shown(tab: BrowserTab) -> Text { text_of(tab, ".home .index") }

pub fn meter(tab: BrowserTab) -> Text { text_of(tab, ".fullness p") }

pub fn meter_name(tab: BrowserTab) -> Text { text_of(tab, ".fullness strong") }

pub fn slot_counts(tab: BrowserTab) -> Text { tab.texts(css(".fullness li")).join(", ") }

pub fn listed_words(tab: BrowserTab) -> Text { text_of(tab, ".operand") }

pub fn strategy_shown(tab: BrowserTab) -> Text { text_of(tab, "[aria-selected=true]") }

pub fn limit_shown(tab: BrowserTab) -> Text { text_of(tab, "output") }

// The button for the first size that's shown as pressed.
pub fn first_size_shown(tab: BrowserTab) -> Text { text_of(tab, ".segmented [aria-pressed=true]") }

// A column of the comparison, counted from 1.
pub fn column(tab: BrowserTab, number: Int) -> Text {
  text_of(tab, ".comparison tbody tr > :nth-child({number})")
}

// The texts of all that match, with spaces between them.
pub fn text_of(tab: BrowserTab, selector: Str) -> Text { tab.texts(css(selector)).join(" ") }

// Measuring it.

// Edges are rounded to whole pixels when they're drawn.
pub fn is_inside(inner: BoundingBox, outer: BoundingBox) -> Bool {
  inner.x > outer.x - 1.0
    and inner.y > outer.y - 1.0
    and inner.x + inner.width < outer.x + outer.width + 1.0
    and inner.y + inner.height < outer.y + outer.height + 1.0
}

// A part of the drawing is in view if the whole of it is inside the drawing's box.
pub fn is_in_view(tab: BrowserTab, target: Str) -> Bool {
  is_inside(tab.bounding_box(target), tab.bounding_box(css(".stage")))
}

pub fn is_home_in_view(tab: BrowserTab) -> Bool { is_in_view(tab, css(".cell.home")) }

// Nothing runs off the side of the page, or of the table's panel.
pub fn fits_across(tab: BrowserTab) -> Bool {
  not tab.overflows_horizontally(css("html")) and not tab.overflows_horizontally(css("#board"))
}
