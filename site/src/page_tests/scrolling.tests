// A drawing that's too tall for its box: it shrinks, follows the search, and has its slots wherever
// it's scrolled to.
import test_tabs { BrowserTab, css, open_tab }
import ../app
import ../rules/test_inputs { numbered_words }
import ./helpers {
  fits_across, headline, home_shown, is_home_in_view, is_in_view, link_to, link_to_hundredth_add,
  meter, open_empty, open_largest_growth, open_window,
}

with test_tabs

test "both tables of the lesson on growing are in view at once" {
  tab = open_empty()
  tab.click("Growing")
  tab.type("Step", "3")
  expect tab.count(css(".token.old")) == 5
  expect tab.bounding_box(css(".stage svg")).height <= tab.bounding_box(css(".stage")).height
}

// The pairs "an", "bO" and "c0" have one hash, so all the words that are made of five do too.
fn flood_word(number: Int) -> Text {
  List.filled_by(5, place => "{["an", "bO", "c0"][number / 3.pow(place) % 3]}").join("")
}

test "the longest sequence, all in one cluster of the largest table" {
  set_time_limit(2m)
  words = List.filled_by(100, number => flood_word(number)).join(",")
  (slots, limit, expected) = each(
    (4, 25, "100 in 512 slots · 19.5% full · grows past 128"),
    (15, 10, "100 in 1920 slots · 5.2% full · grows past 192"),
  )
  tab = open_tab(link_to("add,{words}", at: 100, slots: slots, limit: limit))
  tab.click("Finish one operation")
  expect meter(tab) == expected
  expect tab.is_visible("That took 100 probes.")
  expect tab.is_visible("Slots past home: 49.50 on average, 99 at most.")

  // The drawing has scrolled to the word that was added.
  expect is_in_view(tab, css(".focus"))
}

// In these 128 slots the home of "cat" is 86, which is far down the drawing.
fn open_tall_table(operations: Str) -> BrowserTab {
  sequence = "add,cat,{numbered_words(17, first: 0)};{operations}"
  open_tab(link_to(sequence, at: 19, slots: 16, limit: 25))
}

test "the marker that a removal leaves in a tall table stays in view" {
  set_time_limit(2m)
  tab = open_tall_table("remove,cat")
  tab.click("Finish one operation")
  expect tab.is_visible("Removed “cat”") and is_home_in_view(tab)
}

test "a tall table keeps the search in view at every step, however an operation ends" {
  set_time_limit(3m)
  tab = open_tall_table("find,cat;add,cat;remove,cat;find,cat;remove,cat;add,cat")
  tab.click(each("Chaining", "Linear probing", "Robin Hood"))
  while tab.is_enabled("Next step") {
    tab.click("Next step")
    expect is_home_in_view(tab)
  }
}

test "a tall table keeps each move of a rebuild in view, and then the removed word's home" {
  set_time_limit(3m)

  // These letters have the homes 27 to 63 of 64 slots. The 28th marker outnumbers the empty slots.
  words = List.filled_by(37, index => "{Char.of(0x4e1b + index) else panic("that isn't a letter")}")
  sequence = "add,{words.join(",")};remove,{words[9..].join(",")}"
  tab = open_tab(link_to(sequence, at: 65, slots: 16, limit: 100, rebuilds: true))
  tab.resize(360, 740)
  tab.type("Step", "3")
  for _ in 0..9 {
    tab.click("Next step")
    expect tab.has_text(css(".narration"), "Move") and is_home_in_view(tab)
  }

  tab.click("Next step")
  tab.click("Next step")
  expect tab.is_visible("That took 10 probes, counting the rebuild.") and is_home_in_view(tab)
  expect fits_across(tab)
}

fn number_of(slot: Int) -> Text { css(".index", text: "{slot}") }

fn scroll_drawing_to_top(tab: BrowserTab) {
  tab.scroll_by(css(".stage"), 0, -100_000)
  expect is_in_view(tab, number_of(0))
}

// An unbroken run of slots is drawn, from above the stage to below it.
fn is_filled_with_slots(tab: BrowserTab) -> Bool {
  stage = tab.bounding_box(css(".stage"))
  drawn = tab.texts(css(".index")).filter_map(text => text.to_int())
  firsts = drawn.filter(slot => not drawn.has(slot - 1))
  lasts = drawn.filter(slot => not drawn.has(slot + 1))
  run = firsts.find_last_where(slot => tab.bounding_box(number_of(slot)).y < stage.y)
    else return false
  tab.bounding_box(number_of(lasts[run])).y > stage.y + stage.height
}

test "the largest table has its slots wherever it's scrolled to, in any window" {
  set_time_limit(3m)
  tab = open_largest_growth("linear")
  (width, height, later_width) = each((320, 600, 690), (1280, 2400, 710))
  tab.resize(width, height)
  tab.click("Finish one operation")
  tab.scroll_by(css(".stage"), 0, 100_000)
  expect is_in_view(tab, number_of(1919))
  scroll_drawing_to_top(tab)
  tab.scroll_by(css(".stage"), 0, 5000)
  expect is_filled_with_slots(tab)
  tab.resize(later_width, height)
  expect is_filled_with_slots(tab)
}

test "a drawing that's scrolled away stays so until the search moves, or the window is resized" {
  set_time_limit(2m)
  tab = open_window(link_to_hundredth_add("linear"), 1280, 800)
  scroll_drawing_to_top(tab)
  while tab.is_enabled("Next step") {
    tab.click("Next step")
    expect is_in_view(tab, number_of(0))
  }

  expect headline(tab) == "Added “w100”"
  tab.click("Go to 99, add w99")
  expect home_shown(tab) == "471" and is_home_in_view(tab)
  tab.click("Go to 100, add w100")
  scroll_drawing_to_top(tab)
  tab.resize(1280, 900)
  expect home_shown(tab) == "538" and is_home_in_view(tab)
}
