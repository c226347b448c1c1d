// Fullness limits under 25%, in each strategy. The hash of "a" is 97, of "b" 98, and so on.
import test_tabs { css, open_tab }
import ./app
import ./helpers { contents, each_strategy_name, enter, headline, limit_shown, link_to, meter }

with test_tabs

test "the slider starts at 75%, and goes down by fives to 10%" {
  tab = open_tab("/")
  for presses in 0..=14 {
    expect limit_shown(tab) == "{max(75 - 5 * presses, 10)}%"
    tab.press_in("Fullness limit", "left")
  }
}

test "the meter and the table follow the slider to 10%" {
  tab = open_tab(link_to("", strategy: each_strategy_name(), slots: 16))
  tab.type("Fullness limit", "10")
  enter(tab, "Add", "a")
  expect meter(tab) == "1 in 16 slots · 6.3% full · grows past 1"
  expect tab.attribute(css(".gauge .limit"), "style") == "left: 10%;"
  enter(tab, "Add", "b c d")
  expect contents(tab) == "64 slots: a in 33, b in 34, c in 35, d in 36"
  expect tab.is_visible("That took 5 probes, counting the move to a larger table.")
}

test "a table with no room for a word grows at the first add, with no word to move" {
  tab = open_tab(link_to("", strategy: each_strategy_name(), limit: 10))
  enter(tab, "Find", "a")
  enter(tab, "Remove", "a")
  expect meter(tab) == "0 in 8 slots · 0% full · grows past 0"
  enter(tab, "Add", "a")
  expect contents(tab) == "16 slots: a in 1"
  expect tab.is_visible("That took 2 probes, counting the move to a larger table.")
  tab.type("Step", "3")
  expect headline(tab) == "No word to move"
}

test "each doubling of four slots at 10% is drawn" {
  tab = open_tab(link_to("", strategy: each_strategy_name(), slots: 4, limit: 10))
  enter(tab, "Add", "a")
  expect contents(tab) == "16 slots: a in 1"
  tab.type("Step", "2")
  expect tab.texts(css(".caption")) == ["Old table, 4 slots", "New table, 8 slots"]
  tab.type("Step", "6")
  expect tab.texts(css(".caption")) == ["Old table, 8 slots", "New table, 16 slots"]
}
