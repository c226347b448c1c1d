import test_tabs { css, open_tab }

with test_tabs

test "stepping carries a word to its home slot, and back out of it" {
  tab = open_tab("/")
  expect tab.texts(css(".in-hand .word")) == ["cat"] and tab.texts(css(".home .index")) == ["6"]
  for _ in 0..3 { tab.click("Next step") }
  expect tab.attribute(css(".stage svg"), "aria-label") == "8 slots: cat in 6"
  tab.click("Previous step")
  expect tab.attribute(css(".stage svg"), "aria-label") == "8 slots: all empty"
}
