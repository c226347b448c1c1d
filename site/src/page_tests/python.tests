// The Python that's shown. The scripts in test/ run it.
import test_tabs { css }
import ../app
import ./helpers { open_at_start, open_clogged, rebuild_setting }

with test_tabs

test "the Python follows the step, and can be seen whole" {
  tab = open_at_start()
  expect tab.has_text(css(".excerpt"), "def home")
  tab.click("Next step")
  expect tab.has_text(css(".excerpt"), "def search")
  expect tab.texts(css(".excerpt [class*=mark]"))
    == ["if self.slots[i] is EMPTY:", "return False, i if spare is None else spare"]
  tab.click("Whole program")
  expect tab.has_text(css("dialog"), "class HashTable")
  tab.click("Close")
  expect tab.count(css("dialog")) == 0
}

test "the whole program follows the rebuild setting" {
  tab = open_clogged()
  is_on = each(false, true)
  if is_on { tab.click(rebuild_setting) }
  tab.click("Whole program")
  expect tab.has_text(css("dialog"), "def rebuild") == is_on
}
