// Deleting operations from the sequence, and typing a whole one in the editor.
import test_tabs { role, wait }
import ../app
import ./helpers { contents, enter, finish, headline, listed_words, open_empty }

with test_tabs

test "operations can be deleted down to none, and brought back" {
  tab = open_empty()
  enter(tab, "Add", "cat pig ram elm")
  tab.click("Go to 3, add ram")
  tab.click("Delete 1, add cat")
  expect headline(tab) == "Hash “ram”" and contents(tab) == "8 slots: pig in 6"
  tab.click("Delete 3, add elm")
  tab.click("Delete 2, add ram")
  expect headline(tab) == "Hash “pig”"
  tab.click("Play")
  tab.click("Delete 1, add pig")
  wait(5s)
  expect headline(tab) == "An empty table"
  for _ in 0..4 { tab.click("Undo") }
  expect listed_words(tab) == "cat pig ram elm" and headline(tab) == "Hash “ram”"
}

test "deleting the operation that's showing goes on to the next" {
  tab = open_empty()
  enter(tab, "Add", "cat pig ram")
  tab.click("Go to 2, add pig")
  tab.click("Delete 2, add pig")
  expect headline(tab) == "Hash “ram”"
}

test "the whole sequence can be typed, and a mistake names its line" {
  tab = open_empty()
  tab.click("Edit")
  tab.type("Operations", "add cat pig\ndrop cat")
  tab.click("Use this sequence")
  expect tab.texts(role(:alert)) == ["Line 2: Begin with add, find or remove, and not “drop”."]
  tab.type("Operations", "add cat pig\nremove cat")
  tab.click("Use this sequence")
  finish(tab)
  expect contents(tab) == "8 slots: pig in 7, a marker in 6"
}

test "an edit that's canceled changes nothing, and is forgotten" {
  tab = open_empty()
  enter(tab, "Add", "cat pig")
  tab.click("Edit")
  tab.type("Operations", "add dog")
  tab.click("Cancel")
  expect listed_words(tab) == "cat pig"
  tab.click("Edit")
  expect tab.value("Operations") == "add cat pig"
}
