// What someone who has only a keyboard can do.
import test_tabs { css }
import ./app
import ./reading { listed_words, open_empty }

with test_tabs

test "a sequence can be typed in the editor and used, with keys alone" {
  tab = open_empty()
  tab.press_in("Edit", "enter")
  tab.type("Operations", "add cat pig")

  // In a code field Tab indents, unless it follows Escape.
  for key in ["escape", "tab", "tab", "enter"] { tab.press(key) }
  expect listed_words(tab) == "cat pig" and tab.count(css("dialog")) == 0
}
