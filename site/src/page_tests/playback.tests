// Playing the steps, and taking them by hand.
import test_tabs { css, wait }
import ../app
import ./helpers { contents, open_at_start }

with test_tabs

test "stepping carries a word to its home slot, and back out of it" {
  tab = open_at_start()
  expect tab.texts(css(".in-hand .word")) == ["cat"] and tab.texts(css(".home .index")) == ["6"]
  for _ in 0..3 { tab.click("Next step") }
  expect contents(tab) == "8 slots: cat in 6"
  tab.click("Previous step")
  expect contents(tab) == "8 slots: all empty"
}

test "Play takes a step at a time, until it's paused or a step is taken by hand" {
  tab = open_at_start()
  tab.click("Play")
  wait(3100ms)
  expect tab.is_visible("Step 3 of 5")
  tab.click("Pause")
  wait(10s)
  expect tab.is_visible("Step 3 of 5")
  tab.click("Play")
  tab.click("Previous step")
  wait(10s)
  expect tab.is_visible("Step 2 of 5") and tab.is_visible("Play")
}

test "playing stops at the end, and Replay starts over" {
  tab = open_at_start()
  tab.click("Fast")
  tab.click("Play")
  wait(60s)
  expect tab.is_disabled("Next step")
  tab.click("Replay")
  expect tab.is_visible("Hash “cat”") and tab.is_visible("Pause")
}
