// Fullness limits under 25%, in each strategy. The hash of "a" is 97, of "b" 98, and so on.
import test_tabs { css, open_tab }
import ./app
import ./helpers {
  column, contents, each_strategy_name, enter, finish, headline, limit_shown, link_to, meter,
  open_copied_link,
}

with test_tabs

test "the slider starts at 75%, and goes down by fives to 10%" {
  tab = open_tab("/")
  for presses in 0..=14 {
    expect limit_shown(tab) == "{max(75 - 5 * presses, 10)}%"
    tab.press_in("Fullness limit", "left")
  }
}

test "the meter and the table follow the slider to 10%" {
  tab = open_tab(link_to("", strategy: each_strategy_name(), slots: 16))
  tab.type("Fullness limit", "10")
  enter(tab, "Add", "a")
  expect meter(tab) == "1 in 16 slots · 6.3% full · grows past 1"
  expect tab.attribute(css(".gauge .limit"), "style") == "left: 10%;"
  enter(tab, "Add", "b c d")
  expect contents(tab) == "64 slots: a in 33, b in 34, c in 35, d in 36"
  expect tab.is_visible("That took 5 probes, counting the move to a larger table.")
}

test "a low limit spreads the words out, and is kept by Undo, Redo, a reload, Back and a link" {
  set_time_limit(2m)
  spread_out = "32 slots: a in 1, i in 9, q in 17, y in 25"
  tab = open_tab(link_to("", strategy: each_strategy_name()))
  enter(tab, "Add", "a i q y")
  expect tab.texts(css(".token .distance")) == ["+1", "+2", "+3"]
  tab.type("Fullness limit", "15")
  expect contents(tab) == spread_out and tab.count(css(".token .distance")) == 0
  expect column(tab, 8) == "1.13 1.13 1.13"
  tab.click("Undo")
  expect limit_shown(tab) == "75%" and contents(tab).starts_with("8 slots")
  tab.click("Redo")
  tab.reload()
  finish(tab)
  expect limit_shown(tab) == "15%" and contents(tab) == spread_out

  tab.click("Markers")
  expect limit_shown(tab) == "75%"
  tab.back()
  expect limit_shown(tab) == "15%"
  friend = open_copied_link(tab)
  finish(friend)
  expect friend.value("Fullness limit") == "15" and contents(friend) == spread_out
}

test "a table with no room for a word grows at the first add, with no word to move" {
  tab = open_tab(link_to("", strategy: each_strategy_name(), limit: 10))
  enter(tab, "Find", "a")
  enter(tab, "Remove", "a")
  expect meter(tab) == "0 in 8 slots · 0% full · grows past 0"
  enter(tab, "Add", "a")
  expect contents(tab) == "16 slots: a in 1"
  expect tab.is_visible("That took 2 probes, counting the move to a larger table.")
  tab.type("Step", "3")
  expect headline(tab) == "No word to move"
}

test "each doubling of four slots at 10% is drawn" {
  tab = open_tab(link_to("", strategy: each_strategy_name(), slots: 4, limit: 10))
  enter(tab, "Add", "a")
  expect contents(tab) == "16 slots: a in 1"
  tab.type("Step", "2")
  expect tab.texts(css(".caption")) == ["Old table, 4 slots", "New table, 8 slots"]
  tab.type("Step", "6")
  expect tab.texts(css(".caption")) == ["Old table, 8 slots", "New table, 16 slots"]
}

test "a link can give a limit that's between the slider's stops" {
  set_time_limit(2m)
  tab = open_tab(link_to("", strategy: each_strategy_name(), slots: 16, limit: 13))
  expect limit_shown(tab) == "13%" and tab.value("Fullness limit") == "15"
  for (word, size) in [("a", 16), ("b", 16), ("c", 32)] {
    enter(tab, "Add", word)
    expect contents(tab).starts_with("{size} slots")
  }

  tab.reload()
  expect limit_shown(tab) == "13%"
}

test "a link with a limit under 10% can't be read" {
  tab = open_tab(link_to("", strategy: each_strategy_name(), slots: 16, limit: 9))
  expect tab.is_visible("That link couldn’t be read, so this is the first lesson.")
  expect headline(tab) == "Hash “lamb”" and limit_shown(tab) == "75%"
}
