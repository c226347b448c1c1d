// What can be seen and reached on screens of each size, and above all on phones.
import random
import test_tabs { BoundingBox, BrowserTab, becomes_true, css, open_tab, wait }
import ../app
import ../rules/plan { write_operations }
import ../rules/test_inputs { numbered_words, varied_plan }
import ./helpers {
  contents, each_strategy_name, enter, fits_across, headline, home_shown, is_home_in_view,
  is_in_view, is_inside, link_to, link_to_hundredth_add, open_empty, open_largest_growth,
  open_phone, open_window, strategy_shown,
}

with test_tabs

test "the page fits a phone, even with the longest word" {
  tab = open_empty()
  tab.resize(360, 740)
  enter(tab, "Add", "hippopotamus")
  expect fits_across(tab)
}

test "eight slots are in two rows of four on a screen 699 wide, and in one row at 700" {
  (width, expected) = each((699, "4 4"), (700, "8"))
  tab = open_window("/", width, 800)
  var rows = Map<Int, Int>()
  for slot in tab.bounding_boxes(css(".cell > rect")) {
    rows.get_or_insert(slot.y.to_int() else panic("a slot has no place"), 0) += 1
  }

  expect rows.values().map(count => "{count}").join(" ") == expected
}

test "on a phone, the comparison's heading keeps apart from its operation" {
  sequence = "add,a,i,q,y;remove,a,i,q;add,e;remove,e;find,y"
  tab = open_tab(link_to(sequence, at: 9))
  for width in 360..=440 by 10 {
    tab.resize(width, 800)
    heading = tab.bounding_box(css("h2", text: "All three, side by side"))
    label = tab.bounding_box(css("p", text: "After operation 9, remove e"))
    expect label.x >= heading.x + heading.width + 12.0 or label.y >= heading.y + heading.height
  }
}

test "on a narrow phone, the step slider can be dragged to the last step" {
  set_time_limit(2m)
  (width, height) = each((320, 568), (344, 690), (360, 740))
  tab = open_phone("/", width, height)
  slider = tab.bounding_box("Step")
  expect tab.is_visible("Step 1 of 8") and slider.width >= 60.0
  tab.finger_down("Step", 8.0, slider.height / 2.0)
  tab.finger_move("Step", slider.width - 1.0, slider.height / 2.0)
  tab.finger_up()
  expect tab.is_visible("Step 8 of 8") and not tab.overflows_horizontally(css("html"))
}

test "at any width, each control for the steps is whole and apart, and the slider is 60 wide" {
  set_time_limit(3m)

  // The 97th word grows the table, so its steps' numbers have three digits.
  tab = open_phone(link_to("add,{numbered_words(97)}", at: 97, slots: 16), 320, 568)
  if each(false, true) { tab.click("Finish one operation") }

  // The page's layout changes just after 700 and 1060.
  for width in [320, 344, 360, 390, 430, 500, 568, 700, 701, 744, 768, 844, 1060, 1061, 1280] {
    tab.resize(width, 568)
    expect tab.bounding_box("Step").width >= 60.0
    row = tab.bounding_box(css(".transport"))
    controls = tab.bounding_boxes(css(".transport :is(button, input), .scrubber span"))
    expect controls.size == 10 and controls.all(control => is_inside(control, row))
    expect controls.all(control => controls.count(other => other.overlaps(control)) == 1)
    expect not tab.overflows_horizontally(css("html"))
  }
}

test "a phone follows the search through the largest growth, and draws few slots at each step" {
  set_time_limit(3m)
  tab = open_largest_growth(each_strategy_name())
  tab.resize(360, 740)
  tab.click("Finish one operation")
  var moves_seen = 0
  while moves_seen < 4 {
    expect tab.is_visible("Every word has moved") or is_home_in_view(tab)
    expect tab.count(css(".cell")) < 250
    moves_seen += Int(tab.has_text(css(".narration"), "It leaves old slot"))
    tab.click("Previous step")
  }

  expect fits_across(tab)
}

test "turning a narrow phone keeps the step's slot in the drawing's box" {
  set_time_limit(3m)
  (short, long) = each((320, 568), (344, 690))
  tab = open_phone(link_to_hundredth_add("linear"), short, long)
  tab.tap("Next step")
  expect tab.is_visible("Slot 538 is empty") and home_shown(tab) == "538"
  for (width, height) in [(long, short), (short, long)] {
    tab.resize(width, height)
    expect is_home_in_view(tab)
  }
}

test "the drawing shows the step's place after any change of the window's size" {
  set_time_limit(3m)
  var rng = random.new(1)
  tab = open_phone(link_to_hundredth_add(each_strategy_name()), 390, 844)
  tab.tap("Finish one operation")
  var width = 390, height = 844
  for round in 0..15 {
    if round % 3 != 0 { width = rng.between(320, 1100) }
    if round % 3 != 1 { height = rng.between(320, 1400) }
    tab.resize(width, height)
    expect is_in_view(tab, css(".focus"))
  }
}

fn scroll_to_top(tab: BrowserTab, target: Str) {
  tab.scroll_by(css(".transport"), 0, tab.bounding_box(target).y)
}

// These parts of the drawing are in view and on the screen, as are the narration and the buttons.
fn expect_on_screen(tab: BrowserTab, parts: [BoundingBox], width: Int, height: Int) {
  screen = BoundingBox { x: 0.0, y: 0.0, width: F64(width), height: F64(height) }
  stage = tab.bounding_box(css(".stage"))
  expect parts.all(part => is_inside(part, screen) and is_inside(part, stage))
  expect tab.bounding_boxes(css(".narration > *, .buttons")).all(part => is_inside(part, screen))
}

// The word is in that slot, which is its home, and both can be seen.
fn expect_landed(tab: BrowserTab, word: Str, slot: Int, width: Int, height: Int) {
  expect "{contents(tab)},".contains(" {word} in {slot},")
  expect home_shown(tab) == "{slot}"
  parts = [css(".cell.home"), css(".token", text: word)].map(part => tab.bounding_box(part))
  expect_on_screen(tab, parts, width, height)
}

test "where Add leaves a phone's page, each move to a larger table is on the screen" {
  set_time_limit(3m)
  (width, height) = each((360, 740), (390, 664))
  tab = open_phone("/", width, height)
  tab.tap(each("Chaining", "Linear probing", "Robin Hood"))
  tab.tap("Fast")
  tab.tap("Clear")
  tab.type("Try your own words", numbered_words(7))
  tab.tap("Add")
  expect becomes_true(1m, () => headline(tab) == "Too full")
  tab.tap("Pause")
  for number in 1..=6 {
    tab.tap("Next step")
    expect headline(tab) == "Move “w{number}”"
    expect_landed(tab, "w{number}", 9 + number, width, height)
  }

  tab.tap("Finish one operation")
  expect_landed(tab, "w7", 0, width, height)
}

test "each of a hundred words is on a phone's screen when it has been added" {
  set_time_limit(5m)
  tab = open_phone(link_to("", slots: 16, limit: 10), 390, 844)
  tab.type("Try your own words", numbered_words(100))
  tab.tap("Add")
  tab.tap("Pause")
  for number in 1..=100 {
    tab.tap("Finish one operation")
    expect_on_screen(tab, [tab.bounding_box(css(".token", text: "w{number}"))], 390, 844)
    if number == 3 { expect_landed(tab, "w3", 28, 390, 844) }
  }

  expect_landed(tab, "w100", 538, 390, 844)
}

test "each word of the lesson on growing lands on the smallest screens" {
  set_time_limit(2m)
  (width, height) = each((320, 568), (844, 390))
  tab = open_phone("/", width, height)
  tab.tap("Growing")
  scroll_to_top(tab, css("#board"))
  for (word, slot) in [
    ("hen", 1), ("duck", 9), ("bee", 2), ("dove", 10), ("owl", 4), ("dog", 12), ("cat", 6),
  ] {
    while headline(tab) != "Move “{word}”" and headline(tab) != "Place “{word}”" {
      tab.tap("Next step")
    }

    expect_landed(tab, word, slot, width, height)
  }
}

test "the comparison stays where it is on a phone's screen while the steps go on" {
  set_time_limit(2m)
  tab = open_phone("/", 390, 844)
  heading = css("h2", text: "All three, side by side")
  tab.tap("Play")
  scroll_to_top(tab, heading)
  top = tab.bounding_box(heading).y
  while tab.is_visible("Pause") {
    wait(1500ms)
    expect (tab.bounding_box(heading).y - top).abs() < 1.0
  }

  expect top.abs() < 1.0 and headline(tab) == "Added “pig”"
}

fn boxes_of(tab: BrowserTab, selector: Str) -> List<BoundingBox> {
  if tab.count(css(selector)) == 0 { [] } else { tab.bounding_boxes(css(selector)) }
}

// What a step is about is ringed, or else is just below the word in hand.
fn parts_of_step(tab: BrowserTab) -> List<BoundingBox> {
  (ring, hand) = (boxes_of(tab, ".focus"), boxes_of(tab, ".in-hand"))
  if strategy_shown(tab) == "Chaining" and not ring.is_empty() { return ring }
  mark = ring.first() else hand.first() else return []
  reach = BoundingBox { ..mark, height: mark.height * 1.5 }
  slots = boxes_of(tab, ".cell > rect").filter(slot => slot.overlaps(reach))
  expect not slots.is_empty()
  ring + hand + slots
}

// However an operation ends, the drawing's whole box is on the screen too.
fn expect_step_on_screen(tab: BrowserTab, width: Int, height: Int) {
  expect_on_screen(tab, parts_of_step(tab) + [tab.bounding_box(css(".stage"))], width, height)
}

// These take the most room in the narration and the worked hash. Their homes go by the offset.
fn widest_word(offset: Int) -> Text {
  "{"Ⱳ".repeat(11)}{Char.of(0x8a00 + offset) else panic("that isn't a letter")}"
}

test "with the widest words, every step can be seen on the least roomy screen of each layout" {
  set_time_limit(5m)
  (strategy, width, height) = each(
    ("chaining", 320, 568),
    ("chaining", 844, 390),
    ("linear", 320, 568),
    ("linear", 699, 568),
    ("robin_hood", 320, 568),
    ("robin_hood", 701, 568),
    ("robin_hood", 844, 390),
  )
  words = [0, 1, 32, 64, 96].map(offset => widest_word(offset))
  sequence = "add,{words.join(",")};remove,{words[0]},{widest_word(128)}"
  address = link_to(sequence, at: 3, strategy: strategy, slots: 16, limit: 25)
  tab = open_phone(address, width, height)
  scroll_to_top(tab, css("#board"))
  while tab.is_enabled("Next step") {
    tab.press("right")
    expect_step_on_screen(tab, width, height)
  }
}

test "where Add leaves the page, the steps of any sequence can be seen on any screen" {
  set_time_limit(5m)
  seed = each(0..9)
  var rng = random.new(seed)
  (width, height) = (rng.between(320, [420, 700, 1400][seed / 3]), rng.between(568, 900))
  drawn = varied_plan(seed, length: 30)
  strategy = ["chaining", "linear", "robin_hood"][seed % 3]
  sequence = write_operations(drawn.operations, separator: ";")
  address = link_to(sequence, strategy: strategy, slots: drawn.slot_count, limit: drawn.limit)
  tab = open_phone(address, width, height)
  tab.type("Try your own words", "cat")
  tab.tap("Add")
  tab.tap("Pause")
  for _ in 0..25 {
    expect_step_on_screen(tab, width, height)
    tab.press(if rng.chance(0.4) { "shift+left" } else { "left" })
  }
}

test "a large window isn't scrolled by Add, and has the tallest drawing on the screen" {
  set_time_limit(2m)
  tab = open_window(link_to("add,{numbered_words(20)}", slots: 16, limit: 10), 1200, 752)
  top = tab.bounding_box(css("h1")).y
  tab.type("Try your own words", widest_word(0))
  tab.click("Add")
  expect tab.bounding_box(css("h1")).y == top
  expect_step_on_screen(tab, 1200, 752)
}
