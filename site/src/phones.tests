// What can be seen and reached on a small touch screen.
import random
import test_tabs { BoundingBox, BrowserTab, css, open_blank_tab }
import ./app

with test_tabs

fn open_phone(address: Str, width: Int, height: Int) -> BrowserTab {
  tab = open_blank_tab()
  tab.add_touch_screen()
  tab.resize(width, height)
  tab.visit(address)
  tab
}

// Edges are rounded to whole pixels when they're drawn.
fn is_inside(inner: BoundingBox, outer: BoundingBox) -> Bool {
  inner.x > outer.x - 1.0
    and inner.y > outer.y - 1.0
    and inner.x + inner.width < outer.x + outer.width + 1.0
    and inner.y + inner.height < outer.y + outer.height + 1.0
}

fn numbered_words(count: Int) -> Text { List.filled_by(count, index => "w{index + 1}").join(",") }

test "on a narrow phone, the step slider can be dragged to the last step" {
  set_time_limit(2m)
  (width, height) = each((320, 568), (344, 690), (360, 740))
  tab = open_phone("/", width, height)
  slider = tab.bounding_box("Step")
  expect tab.is_visible("Step 1 of 8") and slider.width >= 60.0
  tab.finger_down("Step", 8.0, slider.height / 2.0)
  tab.finger_move("Step", slider.width - 1.0, slider.height / 2.0)
  tab.finger_up()
  expect tab.is_visible("Step 8 of 8") and not tab.overflows_horizontally(css("html"))
}

test "at any width, each control for the steps is whole and apart, and the slider is 60 wide" {
  set_time_limit(3m)

  // The 97th word grows the table, so its steps' numbers have three digits.
  tab = open_phone("/?table=linear&slots=16&limit=75&do=add,{numbered_words(97)}&at=97", 320, 568)
  if each(false, true) { tab.click("Finish one operation") }

  // The page's layout changes just after 700 and 1060.
  for width in [320, 344, 360, 390, 430, 500, 568, 700, 701, 744, 768, 844, 1060, 1061, 1280] {
    tab.resize(width, 568)
    expect tab.bounding_box("Step").width >= 60.0
    row = tab.bounding_box(css(".transport"))
    controls = tab.bounding_boxes(css(".transport :is(button, input), .scrubber span"))
    expect controls.size == 10 and controls.all(control => is_inside(control, row))
    expect controls.all(control => controls.count(other => other.overlaps(control)) == 1)
    expect not tab.overflows_horizontally(css("html"))
  }
}

// In linear probing, the 100th word's home is slot 538 of 1,024.
fn hundredth_add(strategy: Str) -> Text {
  "/?table={strategy}&slots=16&limit=10&do=add,{numbered_words(100)}&at=100"
}

test "turning a narrow phone keeps the step's slot in the drawing's box" {
  set_time_limit(3m)
  (short, long) = each((320, 568), (344, 690))
  tab = open_phone(hundredth_add("linear"), short, long)
  tab.tap("Next step")
  expect tab.is_visible("Slot 538 is empty") and tab.texts(css(".home .index")) == ["538"]
  for (width, height) in [(long, short), (short, long)] {
    tab.resize(width, height)
    expect is_inside(tab.bounding_box(css(".cell.home")), tab.bounding_box(css(".stage")))
  }
}

test "the drawing shows the step's place after any change of the window's size" {
  set_time_limit(3m)
  var rng = random.new(1)
  tab = open_phone(hundredth_add(each("chaining", "linear", "robin_hood")), 390, 844)
  tab.tap("Finish one operation")
  var width = 390, height = 844
  for round in 0..15 {
    if round % 3 != 0 { width = rng.between(320, 1100) }
    if round % 3 != 1 { height = rng.between(320, 1400) }
    tab.resize(width, height)
    expect is_inside(tab.bounding_box(css(".focus")), tab.bounding_box(css(".stage")))
  }
}
