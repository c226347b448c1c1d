// Typing words to add, find and remove, and asking for some that collide.
import test_tabs { css, role, wait }
import ../app
import ./helpers { contents, enter, finish, headline, listed_words, open_empty }

with test_tabs

test "typed words join the sequence and play by themselves" {
  tab = open_empty()
  expect headline(tab) == "An empty table" and tab.is_disabled("Play")
  tab.type("Try your own words", "cat, pig")
  tab.press("enter")
  expect listed_words(tab) == "cat pig" and tab.value("Try your own words") == ""
  wait(20s)
  expect contents(tab) == "8 slots: cat in 6, pig in 7"
}

test "a word is still found after the one that it collided with is removed" {
  tab = open_empty()
  enter(tab, "Add", "cat ant pig")
  enter(tab, "Remove", "cat")
  enter(tab, "Find", "pig")
  for (strategy, expected) in [
    ("Linear probing", "8 slots: pig in 0, ant in 7, a marker in 6"),
    ("Chaining", "8 slots: pig in 6, ant in 7"),
    ("Robin Hood", "8 slots: pig in 6, ant in 7"),
  ] {
    tab.click(strategy)
    expect contents(tab) == expected and headline(tab) == "Found “pig”"
  }
}

test "a mistake is explained, adds nothing, and leaves what was typed" {
  tab = open_empty()
  tab.click("Find")
  expect tab.texts(role(:alert)) == ["Type a word to find, or several."]
  enter(tab, "Add", "cat d@g")
  expect tab.texts(role(:alert)) == ["“d@g” isn’t a word. Use letters and digits."]
  expect tab.value("Try your own words") == "cat d@g"
  enter(tab, "Add", "a ".repeat(101))
  expect tab.texts(role(:alert)) == ["A sequence can have up to 100 operations."]
  tab.type("Try your own words", "cat")
  expect listed_words(tab) == "" and tab.count(role(:alert)) == 0
}

test "a word that's too long is cut short in the message, and none of the words is added" {
  tab = open_empty()
  enter(tab, "Add", "cat abcdefghijklm")
  expect tab.texts(role(:alert))
    == ["“abcdefghijkl…” is too long. A word can have up to 12 letters."]
  expect listed_words(tab) == ""
}

test "the button finds words that really do land in one chain" {
  tab = open_empty()
  tab.click("Chaining")
  tab.type("Try your own words", "owl")
  tab.click("Find words that collide")
  expect tab.texts(css(".collider li")) == ["bamboo", "banjo", "bear"]
  expect tab.is_visible("At the end of the sequence, these share slot 4 of 8 with “owl”.")
  tab.click("Find words that collide")
  tab.click("Add all 4")
  finish(tab)
  expect contents(tab) == "8 slots: owl in 4, creek in 4, dog in 4, donkey in 4"
  expect tab.count(css(".collider")) == 0
}

test "with no word to go by, the button offers some that collide with cat, until it's dismissed" {
  tab = open_empty()
  tab.click("Find words that collide")
  expect tab.texts(css(".collider li")) == ["alder", "berry", "camel"]
  expect tab.is_visible("At the end of the sequence, these share slot 6 of 8 with “cat”.")
  expect tab.is_visible("Add all 4")
  tab.click("Dismiss")
  expect tab.count(css(".collider")) == 0 and listed_words(tab) == ""
}

test "words on offer follow a change to the table" {
  tab = open_empty()
  enter(tab, "Add", "dog")
  tab.click("Find words that collide")
  expect tab.texts(css(".collider li")) == ["bamboo", "banjo", "bear"]
  tab.type("Fullness limit", "25")
  expect tab.texts(css(".collider li")) == ["creek", "donkey", "eel"]
  expect tab.has_text(css(".collider"), "once the table grows to 16")
    and tab.is_visible("Add all 3")
}
