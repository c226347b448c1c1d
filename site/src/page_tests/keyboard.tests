// What someone who has only a keyboard can do.
import test_tabs { becomes_true, css, open_tab }
import ../app
import ./helpers { headline, link_to, listed_words, open_at_start, open_empty, strategy_shown }

with test_tabs

test "the keys step and skip, across operations too" {
  tab = open_at_start()
  tab.press("left")
  tab.press("shift+right")
  expect tab.is_visible("Added “cat”")
  tab.press("right")
  expect tab.is_visible("Hash “bee”")
  tab.press("left")
  expect tab.is_visible("Added “cat”")
  tab.press("shift+left")
  expect tab.is_visible("Hash “cat”")
}

test "an arrow key on the tabs or the slider doesn't take a step as well" {
  tab = open_at_start()
  tab.press_in("Linear probing", "right")
  expect strategy_shown(tab) == "Robin Hood" and tab.is_visible("Step 1 of 5")
  tab.type("Step", "2")
  tab.press_in("Step", "right")
  expect tab.is_visible("Step 4 of 5")
}

test "a sequence can be typed in the editor and used, with keys alone" {
  tab = open_empty()
  tab.press_in("Edit", "enter")
  tab.type("Operations", "add cat pig")

  // In a code field Tab indents, unless it follows Escape.
  for key in ["escape", "tab", "tab", "enter"] { tab.press(key) }
  expect listed_words(tab) == "cat pig" and tab.count(css("dialog")) == 0
}

test "no run of Escapes and Tabs throws away what's typed in the editor" {
  set_time_limit(2m)
  tab = open_empty()
  keys = ["escape", "tab", "shift+tab"]
  for run in 0..27 {
    tab.click("Edit")
    tab.type("Operations", "add cat pig")
    for place in 0..3 { tab.press(keys[run / 3.pow(place) % 3]) }
    expect tab.count(css("dialog[open]")) == 1 and tab.value("Operations").trim() == "add cat pig"

    // This needs Chromium, which closes a dialog at a second Escape even if the page objects.
    expect tab.bounding_box(css("dialog")).height > 0.0
    tab.click("Cancel")
  }
}

test "Escape closes the editor if nothing has been typed" {
  tab = open_empty()
  tab.click("Edit")
  tab.press("escape")
  expect tab.count(css("dialog")) == 0
}

test "P plays after the limit has been changed" {
  tab = open_tab("/")
  tab.press_in("Fullness limit", "right")
  tab.press("p")
  expect tab.is_visible("Pause")
}

test "the arrow keys scroll Python that's too wide for its box" {
  set_time_limit(2m)
  tab = open_tab("/")
  tab.resize(360, 740)
  line = css(".excerpt [class*=mark]", text: "h = 0")
  left = tab.bounding_box(line).x
  tab.press_in(css(".code-lines"), "right")
  expect becomes_true(10s, () => tab.bounding_box(line).x < left)
}

test "wherever Tab stops, P plays, and a box that scrolls sideways keeps the arrows" {
  set_time_limit(3m)
  tab = open_tab(link_to("add,cat,pig", at: 2))

  // The Python is too wide for the first of these, and the comparison for the second.
  tab.resize(each(360, 1061), 800)
  tab.focus("Collisions")
  var wide_boxes = 0
  focused = css(":focus")
  while tab.count(focused) == 1 {
    if not tab.is_focused("Try your own words") {
      tab.press("p")
      expect tab.is_visible("Pause")
      tab.press("p")
    }

    if tab.count(css("div:focus, pre:focus")) == 1 and tab.overflows_horizontally(focused) {
      wide_boxes += 1
      for key in ["right", "left"] {
        tab.press(key)
        expect tab.is_visible("Hash “pig”")
      }
    }

    if tab.is_focused(css(".data-table")) { break }
    tab.press("tab")
  }

  expect wide_boxes > 0
}

test "after a click on a tab, Shift with an arrow takes a whole operation" {
  tab = open_tab("/")
  tab.click("Robin Hood")
  tab.press("shift+right")
  expect headline(tab) == "Added “lamb”" and strategy_shown(tab) == "Robin Hood"
  tab.press("shift+left")
  expect headline(tab) == "Hash “lamb”" and strategy_shown(tab) == "Robin Hood"
  tab.press("left")
  expect strategy_shown(tab) == "Linear probing"
}

test "on the tabs, Shift and an arrow take no step if another modifier is held too" {
  tab = open_tab("/")
  tab.press_in("Linear probing", "{each("ctrl", "alt", "meta")}+shift+right")
  expect headline(tab) == "Hash “lamb”"
}

test "wherever Tab stops, Shift with an arrow takes a whole operation, and changes nothing else" {
  set_time_limit(3m)
  tab = open_tab(link_to("add,cat,pig,ant", at: 2))
  tab.resize(each(360, 1061), 800)
  address = tab.address()
  tab.focus("Collisions")
  loop {
    if not tab.is_focused("Try your own words") {
      tab.press("shift+right")
      expect headline(tab) == "Added “pig”"
      tab.press("shift+left")
      expect headline(tab) == "Hash “pig”" and tab.address() == address
    }

    if tab.is_focused(css(".data-table")) or tab.count(css(":focus")) == 0 { break }
    tab.press("tab")
  }
}
