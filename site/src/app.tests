import test_tabs { css, open_tab, wait }

with test_tabs

test "stepping carries a word to its home slot, and back out of it" {
  tab = open_tab("/")
  expect tab.texts(css(".in-hand .word")) == ["cat"] and tab.texts(css(".home .index")) == ["6"]
  for _ in 0..3 { tab.click("Next step") }
  expect tab.attribute(css(".stage svg"), "aria-label") == "8 slots: cat in 6"
  tab.click("Previous step")
  expect tab.attribute(css(".stage svg"), "aria-label") == "8 slots: all empty"
}

test "the page shows how a word becomes a slot, and how full the table is" {
  tab = open_tab("/")
  expect tab.texts(css(".letter small")) == ["99", "97", "116"]
  expect tab.texts(css(".term b")) == ["98,262", "6"]
  for _ in 0..3 { tab.click("Next step") }
  expect tab.texts(css(".narration h2")) == ["Place “cat”"]
  expect tab.texts(css(".fullness p")) == ["1 in 8 slots · 12.5% full · grows past 6"]
}

test "Play takes a step at a time, until it's paused or a step is taken by hand" {
  tab = open_tab("/")
  tab.click("Play")
  wait(3100ms)
  expect tab.is_visible("Step 3 of 5")
  tab.click("Pause")
  wait(10s)
  expect tab.is_visible("Step 3 of 5")
  tab.click("Play")
  tab.click("Previous step")
  wait(10s)
  expect tab.is_visible("Step 2 of 5") and tab.is_visible("Play")
}

test "playing stops at the end, and Replay starts over" {
  tab = open_tab("/")
  tab.click("Fast")
  tab.click("Play")
  wait(60s)
  expect tab.is_disabled("Next step")
  tab.click("Replay")
  expect tab.is_visible("Hash “cat”") and tab.is_visible("Pause")
}

test "the keys step and skip, across operations too" {
  tab = open_tab("/")
  tab.press("left")
  tab.press("shift+right")
  expect tab.is_visible("Added “cat”")
  tab.press("right")
  expect tab.is_visible("Hash “bee”")
  tab.press("left")
  expect tab.is_visible("Added “cat”")
  tab.press("shift+left")
  expect tab.is_visible("Hash “cat”")
}

test "an arrow key on the tabs or the slider doesn't take a step as well" {
  tab = open_tab("/")
  tab.press_in("Linear probing", "right")
  expect tab.texts(css("[aria-selected=true]")) == ["Robin Hood"] and tab.is_visible("Step 1 of 5")
  tab.type("Step", "2")
  tab.press_in("Step", "right")
  expect tab.is_visible("Step 4 of 5")
}

test "the Python follows the step, and can be seen whole" {
  tab = open_tab("/")
  expect tab.has_text(css(".excerpt"), "def home")
  tab.click("Next step")
  expect tab.has_text(css(".excerpt"), "def search")
  tab.click("Whole program")
  expect tab.has_text(css("dialog"), "class HashTable")
  tab.click("Close")
  expect tab.count(css("dialog")) == 0
}
