import test_tabs { css, open_tab }

with test_tabs

test "stepping carries a word to its home slot, and back out of it" {
  tab = open_tab("/")
  expect tab.texts(css(".in-hand .word")) == ["cat"] and tab.texts(css(".home .index")) == ["6"]
  for _ in 0..3 { tab.click("Next step") }
  expect tab.attribute(css(".stage svg"), "aria-label") == "8 slots: cat in 6"
  tab.click("Previous step")
  expect tab.attribute(css(".stage svg"), "aria-label") == "8 slots: all empty"
}

test "the page shows how a word becomes a slot, and how full the table is" {
  tab = open_tab("/")
  expect tab.texts(css(".letter small")) == ["99", "97", "116"]
  expect tab.texts(css(".term b")) == ["98,262", "6"]
  for _ in 0..3 { tab.click("Next step") }
  expect tab.texts(css(".narration h2")) == ["Place “cat”"]
  expect tab.texts(css(".fullness p")) == ["1 in 8 slots · 12.5% full · grows past 6"]
}
