// Typing words, changing the sequence and changing the table's settings.
import test_tabs { css, role, wait }
import ./app
import ./helpers { contents, enter, finish, headline, listed_words, meter, open_empty }

with test_tabs

test "typed words join the sequence and play by themselves" {
  tab = open_empty()
  expect headline(tab) == "An empty table" and tab.is_disabled("Play")
  tab.type("Try your own words", "cat, pig")
  tab.press("enter")
  expect listed_words(tab) == "cat pig" and tab.value("Try your own words") == ""
  wait(20s)
  expect contents(tab) == "8 slots: cat in 6, pig in 7"
}

test "a word is still found after the one that it collided with is removed" {
  tab = open_empty()
  enter(tab, "Add", "cat ant pig")
  enter(tab, "Remove", "cat")
  enter(tab, "Find", "pig")
  for (strategy, expected) in [
    ("Linear probing", "8 slots: pig in 0, ant in 7, a marker in 6"),
    ("Chaining", "8 slots: pig in 6, ant in 7"),
    ("Robin Hood", "8 slots: pig in 6, ant in 7"),
  ] {
    tab.click(strategy)
    expect contents(tab) == expected and headline(tab) == "Found “pig”"
  }
}

test "a mistake is explained, adds nothing, and leaves what was typed" {
  tab = open_empty()
  tab.click("Find")
  expect tab.texts(role(:alert)) == ["Type a word to find, or several."]
  enter(tab, "Add", "cat d@g")
  expect tab.texts(role(:alert)) == ["“d@g” isn’t a word. Use letters and digits."]
  expect tab.value("Try your own words") == "cat d@g"
  enter(tab, "Add", "a ".repeat(101))
  expect tab.texts(role(:alert)) == ["A sequence can have up to 100 operations."]
  tab.type("Try your own words", "cat")
  expect listed_words(tab) == "" and tab.count(role(:alert)) == 0
}

test "the table grows only for a new word that would pass the limit" {
  tab = open_empty()
  tab.click("4 slots")
  tab.type("Fullness limit", "50")
  enter(tab, "Add", "cat dog cat")
  expect meter(tab) == "2 in 4 slots · 50% full · grows past 2"
  enter(tab, "Add", "ant")
  expect contents(tab) == "8 slots: dog in 4, cat in 6, ant in 7"
  tab.type("Fullness limit", "70")
  tab.press_in("Fullness limit", "right")
  expect contents(tab) == "4 slots: dog in 0, cat in 2, ant in 3"
}

test "a setting can change in the middle of a move to a larger table" {
  tab = open_empty()
  tab.type("Fullness limit", "25")
  enter(tab, "Add", "cat dog ant")
  tab.type("Step", "4")
  expect headline(tab) == "Move “cat”"
  tab.type("Fullness limit", "60")
  tab.type("Fullness limit", "100")
  expect tab.is_visible("Step 1 of 5")
  tab.click("Undo")
  expect headline(tab) == "Move “cat”" and tab.value("Fullness limit") == "25"
}

test "operations can be deleted down to none, and brought back" {
  tab = open_empty()
  enter(tab, "Add", "cat pig ram elm")
  tab.click("Go to 3, add ram")
  tab.click("Delete 1, add cat")
  expect headline(tab) == "Hash “ram”" and contents(tab) == "8 slots: pig in 6"
  tab.click("Delete 3, add elm")
  tab.click("Delete 2, add ram")
  expect headline(tab) == "Hash “pig”"
  tab.click("Play")
  tab.click("Delete 1, add pig")
  wait(5s)
  expect headline(tab) == "An empty table"
  for _ in 0..4 { tab.click("Undo") }
  expect listed_words(tab) == "cat pig ram elm" and headline(tab) == "Hash “ram”"
}

test "the button finds words that really do land in one chain" {
  tab = open_empty()
  tab.click("Chaining")
  tab.type("Try your own words", "owl")
  tab.click("Find words that collide")
  expect tab.texts(css(".collider li")) == ["bamboo", "banjo", "bear"]
  expect tab.is_visible("At the end of the sequence, these share slot 4 of 8 with “owl”.")
  tab.click("Find words that collide")
  tab.click("Add all 4")
  finish(tab)
  expect contents(tab) == "8 slots: owl in 4, creek in 4, dog in 4, donkey in 4"
  expect tab.count(css(".collider")) == 0
}

test "words on offer follow a change to the table" {
  tab = open_empty()
  enter(tab, "Add", "dog")
  tab.click("Find words that collide")
  expect tab.texts(css(".collider li")) == ["bamboo", "banjo", "bear"]
  tab.type("Fullness limit", "25")
  expect tab.texts(css(".collider li")) == ["creek", "donkey", "eel"]
  expect tab.has_text(css(".collider"), "once the table grows to 16")
    and tab.is_visible("Add all 3")
}

test "the whole sequence can be typed, and a mistake names its line" {
  tab = open_empty()
  tab.click("Edit")
  tab.type("Operations", "add cat pig\ndrop cat")
  tab.click("Use this sequence")
  expect tab.texts(role(:alert)) == ["Line 2: Begin with add, find or remove, and not “drop”."]
  tab.type("Operations", "add cat pig\nremove cat")
  tab.click("Use this sequence")
  finish(tab)
  expect contents(tab) == "8 slots: pig in 7, a marker in 6"
}

test "an edit that's canceled changes nothing, and is forgotten" {
  tab = open_empty()
  enter(tab, "Add", "cat pig")
  tab.click("Edit")
  tab.type("Operations", "add dog")
  tab.click("Cancel")
  expect listed_words(tab) == "cat pig"
  tab.click("Edit")
  expect tab.value("Operations") == "add cat pig"
}

test "deleting the operation that's showing goes on to the next" {
  tab = open_empty()
  enter(tab, "Add", "cat pig ram")
  tab.click("Go to 2, add pig")
  tab.click("Delete 2, add pig")
  expect headline(tab) == "Hash “ram”"
}
