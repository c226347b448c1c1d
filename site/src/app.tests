import test_tabs { BrowserTab, css, open_tab, wait }
import ./helpers { contents, enter, headline, listed_words, meter, open_empty, strategy_shown }

with test_tabs

fn open_at_start() -> BrowserTab {
  tab = open_empty()
  enter(tab, "Add", "cat bee")
  tab.click("Go to 1, add cat")
  tab
}

test "the page opens paused, just before a collision" {
  tab = open_tab("/")
  wait(5s)
  expect headline(tab) == "Hash “lamb”"
  expect contents(tab) == "8 slots: bee in 2, yak in 3, dove in 4, ant in 7"
}

test "a lesson brings its question and its strategy, and Undo returns one's own words" {
  tab = open_at_start()
  tab.click("Play")
  for _ in 0..2 { tab.click("Rich and poor") }
  wait(5s)
  expect headline(tab) == "Hash “oat”" and strategy_shown(tab) == "Robin Hood"
  expect tab.has_text(css(".question"), "What does Robin Hood hashing gain")
  tab.click("Undo")
  expect listed_words(tab) == "cat bee" and tab.count(css(".question")) == 0
}

test "stepping carries a word to its home slot, and back out of it" {
  tab = open_at_start()
  expect tab.texts(css(".in-hand .word")) == ["cat"] and tab.texts(css(".home .index")) == ["6"]
  for _ in 0..3 { tab.click("Next step") }
  expect contents(tab) == "8 slots: cat in 6"
  tab.click("Previous step")
  expect contents(tab) == "8 slots: all empty"
}

test "the page shows how a word becomes a slot, and how full the table is" {
  tab = open_at_start()
  expect tab.texts(css(".letter small")) == ["99", "97", "116"]
  expect tab.texts(css(".term b")) == ["98,262", "6"]
  for _ in 0..3 { tab.click("Next step") }
  expect headline(tab) == "Place “cat”"
  expect meter(tab) == "1 in 8 slots · 12.5% full · grows past 6"
}

test "Play takes a step at a time, until it's paused or a step is taken by hand" {
  tab = open_at_start()
  tab.click("Play")
  wait(3100ms)
  expect tab.is_visible("Step 3 of 5")
  tab.click("Pause")
  wait(10s)
  expect tab.is_visible("Step 3 of 5")
  tab.click("Play")
  tab.click("Previous step")
  wait(10s)
  expect tab.is_visible("Step 2 of 5") and tab.is_visible("Play")
}

test "playing stops at the end, and Replay starts over" {
  tab = open_at_start()
  tab.click("Fast")
  tab.click("Play")
  wait(60s)
  expect tab.is_disabled("Next step")
  tab.click("Replay")
  expect tab.is_visible("Hash “cat”") and tab.is_visible("Pause")
}

test "the keys step and skip, across operations too" {
  tab = open_at_start()
  tab.press("left")
  tab.press("shift+right")
  expect tab.is_visible("Added “cat”")
  tab.press("right")
  expect tab.is_visible("Hash “bee”")
  tab.press("left")
  expect tab.is_visible("Added “cat”")
  tab.press("shift+left")
  expect tab.is_visible("Hash “cat”")
}

test "an arrow key on the tabs or the slider doesn't take a step as well" {
  tab = open_at_start()
  tab.press_in("Linear probing", "right")
  expect strategy_shown(tab) == "Robin Hood" and tab.is_visible("Step 1 of 5")
  tab.type("Step", "2")
  tab.press_in("Step", "right")
  expect tab.is_visible("Step 4 of 5")
}

test "the Python follows the step, and can be seen whole" {
  tab = open_at_start()
  expect tab.has_text(css(".excerpt"), "def home")
  tab.click("Next step")
  expect tab.has_text(css(".excerpt"), "def search")
  expect tab.texts(css(".excerpt [class*=mark]"))
    == ["if self.slots[i] is EMPTY:", "return False, i if spare is None else spare"]
  tab.click("Whole program")
  expect tab.has_text(css("dialog"), "class HashTable")
  tab.click("Close")
  expect tab.count(css("dialog")) == 0
}

test "clicking and typing at random breaks nothing" {
  set_time_limit(3m)
  tab = open_tab("/")
  tab.click(each("Collisions", "Rich and poor", "Growing", "Rebuilding"))
  tab.run_random_steps(80)
}
