import test_tabs { BoundingBox, BrowserTab, css, open_tab }
import ./app

with test_tabs

// The pairs "an", "bO" and "c0" have one hash, so all the words that are made of five do too.
fn flood_word(number: Int) -> Text {
  List.filled_by(5, place => "{["an", "bO", "c0"][number / 3.pow(place) % 3]}").join("")
}

test "the longest sequence, all in one cluster of the largest table" {
  set_time_limit(2m)
  words = List.filled_by(100, number => flood_word(number)).join(",")
  (settings, meter) = each(
    ("slots=4&limit=25", "100 in 512 slots · 19.5% full · grows past 128"),
    ("slots=15&limit=10", "100 in 1920 slots · 5.2% full · grows past 192"),
  )
  tab = open_tab("/?table=linear&{settings}&do=add,{words}&at=100")
  tab.click("Finish one operation")
  expect tab.texts(css(".fullness p")) == [meter]
  expect tab.is_visible("That took 100 probes.")
  expect tab.is_visible("Slots past home: 49.50 on average, 99 at most.")

  // The drawing has scrolled to the word that was added.
  (stage, focus) = (tab.bounding_box(css(".stage")), tab.bounding_box(css(".focus")))
  expect stage.y <= focus.y <= stage.y + stage.height
}

// In these 128 slots the home of "cat" is 86, which is far down the drawing.
fn open_tall_table(operations: Str) -> BrowserTab {
  words = List.filled_by(17, number => "w{number}").join(",")
  open_tab("/?table=linear&slots=16&limit=25&do=add,cat,{words};{operations}&at=19")
}

fn shows_home(tab: BrowserTab) -> Bool {
  tab.bounding_box(css(".stage")).overlaps(tab.bounding_box(css(".cell.home")))
}

test "the marker that a removal leaves in a tall table stays in view" {
  set_time_limit(2m)
  tab = open_tall_table("remove,cat")
  tab.click("Finish one operation")
  expect tab.is_visible("Removed “cat”") and shows_home(tab)
}

test "a tall table keeps the search in view at every step, however an operation ends" {
  set_time_limit(3m)
  tab = open_tall_table("find,cat;add,cat;remove,cat;find,cat;remove,cat;add,cat")
  tab.click(each("Chaining", "Linear probing", "Robin Hood"))
  while tab.is_enabled("Next step") {
    tab.click("Next step")
    expect shows_home(tab)
  }
}

test "a tall table keeps each move of a rebuild in view, and then the removed word's home" {
  set_time_limit(3m)

  // These letters have the homes 27 to 63 of 64 slots. The 28th marker outnumbers the empty slots.
  words = List.filled_by(37, index => "{Char.of(0x4e1b + index) else panic("that isn't a letter")}")
  sequence = "add,{words.join(",")};remove,{words[9..].join(",")}"
  tab = open_tab("/?table=linear&slots=16&limit=100&rebuild=on&do={sequence}&at=65")
  tab.resize(360, 740)
  tab.type("Step", "3")
  for _ in 0..9 {
    tab.click("Next step")
    expect tab.has_text(css(".narration"), "Move") and shows_home(tab)
  }

  tab.click("Next step")
  tab.click("Next step")
  expect tab.is_visible("That took 10 probes, counting the rebuild.") and shows_home(tab)
  expect not tab.overflows_horizontally(css("html"))
    and not tab.overflows_horizontally(css("#board"))
}

// The 97th word takes 960 slots to 1,920, which makes the tallest drawing that there can be.
fn open_largest_growth(strategy: Str) -> BrowserTab {
  words = List.filled_by(97, index => "w{index + 1}").join(",")
  open_tab("/?table={strategy}&slots=15&limit=10&do=add,{words}&at=97")
}

test "a phone follows the search through the largest growth, and draws few slots at each step" {
  set_time_limit(3m)
  tab = open_largest_growth(each("chaining", "linear", "robin_hood"))
  tab.resize(360, 740)
  tab.click("Finish one operation")
  var moves_seen = 0
  while moves_seen < 4 {
    expect tab.is_visible("Every word has moved") or shows_home(tab)
    expect tab.count(css(".cell")) < 250
    moves_seen += Int(tab.has_text(css(".narration"), "It leaves old slot"))
    tab.click("Previous step")
  }

  expect not tab.overflows_horizontally(css("html"))
    and not tab.overflows_horizontally(css("#board"))
}

fn slot_box(tab: BrowserTab, slot: Int) -> BoundingBox {
  tab.bounding_box(css(".index", text: "{slot}"))
}

// An unbroken run of slots is drawn, from above the stage to below it.
fn is_filled_with_slots(tab: BrowserTab) -> Bool {
  stage = tab.bounding_box(css(".stage"))
  drawn = tab.texts(css(".index")).filter_map(text => text.to_int())
  firsts = drawn.filter(slot => not drawn.has(slot - 1))
  lasts = drawn.filter(slot => not drawn.has(slot + 1))
  run = firsts.find_last_where(slot => slot_box(tab, slot).y < stage.y) else return false
  slot_box(tab, lasts[run]).y > stage.y + stage.height
}

test "the largest table has its slots wherever it's scrolled to, in any window" {
  set_time_limit(3m)
  tab = open_largest_growth("linear")
  (width, height, later_width) = each((320, 600, 690), (1280, 2400, 710))
  tab.resize(width, height)
  tab.click("Finish one operation")
  tab.scroll_by(css(".stage"), 0, 100_000)
  expect tab.bounding_box(css(".stage")).overlaps(slot_box(tab, 1919))
  tab.scroll_by(css(".stage"), 0, -100_000)
  expect tab.bounding_box(css(".stage")).overlaps(slot_box(tab, 0))
  tab.scroll_by(css(".stage"), 0, 5000)
  expect is_filled_with_slots(tab)
  tab.resize(later_width, height)
  expect is_filled_with_slots(tab)
}

test "clicking and typing at random breaks nothing" {
  set_time_limit(3m)
  tab = open_tab("/")
  tab.click(each("Collisions", "Rich and poor", "Growing", "Rebuilding"))
  tab.run_random_steps(80)
}
