// The fullness limit, and the move to a larger table. The hash of "a" is 97, of "b" 98, and so on.
import test_tabs { css, open_tab }
import ../app
import ./helpers {
  contents, each_strategy_name, enter, headline, limit_shown, link_to, meter, meter_name,
  open_empty, text_of,
}

with test_tabs

test "the slider starts at 75%, and goes down by fives to 10%" {
  tab = open_tab("/")
  for presses in 0..=14 {
    expect limit_shown(tab) == "{max(75 - 5 * presses, 10)}%"
    tab.press_in("Fullness limit", "left")
  }
}

test "the meter and the table follow the slider to 10%" {
  tab = open_tab(link_to("", strategy: each_strategy_name(), slots: 16))
  tab.type("Fullness limit", "10")
  enter(tab, "Add", "a")
  expect meter(tab) == "1 in 16 slots · 6.3% full · grows past 1"
  expect tab.attribute(css(".gauge .limit"), "style") == "left: 10%;"
  enter(tab, "Add", "b c d")
  expect contents(tab) == "64 slots: a in 33, b in 34, c in 35, d in 36"
  expect tab.is_visible("That took 5 probes, counting the move to a larger table.")
}

test "a table with no room for a word grows at the first add, with no word to move" {
  tab = open_tab(link_to("", strategy: each_strategy_name(), limit: 10))
  enter(tab, "Find", "a")
  enter(tab, "Remove", "a")
  expect meter(tab) == "0 in 8 slots · 0% full · grows past 0"
  enter(tab, "Add", "a")
  expect contents(tab) == "16 slots: a in 1"
  expect tab.is_visible("That took 2 probes, counting the move to a larger table.")
  tab.type("Step", "3")
  expect headline(tab) == "No word to move"
}

test "each doubling of four slots at 10% is drawn" {
  tab = open_tab(link_to("", strategy: each_strategy_name(), slots: 4, limit: 10))
  enter(tab, "Add", "a")
  expect contents(tab) == "16 slots: a in 1"
  tab.type("Step", "2")
  expect tab.texts(css(".caption")) == ["Old table, 4 slots", "New table, 8 slots"]
  tab.type("Step", "6")
  expect tab.texts(css(".caption")) == ["Old table, 8 slots", "New table, 16 slots"]
}

test "the table grows only for a new word that would pass the limit" {
  tab = open_empty()
  tab.click("4 slots")
  tab.type("Fullness limit", "50")
  enter(tab, "Add", "cat dog cat")
  expect meter(tab) == "2 in 4 slots · 50% full · grows past 2"
  enter(tab, "Add", "ant")
  expect contents(tab) == "8 slots: dog in 4, cat in 6, ant in 7"
  tab.type("Fullness limit", "70")
  tab.press_in("Fullness limit", "right")
  expect contents(tab) == "4 slots: dog in 0, cat in 2, ant in 3"
}

test "a setting can change in the middle of a move to a larger table" {
  tab = open_empty()
  tab.type("Fullness limit", "25")
  enter(tab, "Add", "cat dog ant")
  tab.type("Step", "4")
  expect headline(tab) == "Move “cat”"
  tab.type("Fullness limit", "60")
  tab.type("Fullness limit", "100")
  expect tab.is_visible("Step 1 of 5")
  tab.click("Undo")
  expect headline(tab) == "Move “cat”" and tab.value("Fullness limit") == "25"
}

test "each step of a move takes one word from the old table, and shows its new hash" {
  tab = open_empty()
  tab.type("Fullness limit", "25")
  enter(tab, "Add", "cat pig ant")
  tab.type("Step", "3")
  expect tab.texts(css(".token.old .word")) == ["cat", "pig"]
  expect tab.count(css(".cell.old")) == 8 and tab.count(css(".cell")) == 24
  tab.click("Next step")
  expect tab.texts(css(".token.old .word")) == ["pig"]
  expect meter(tab) == "2 in 16 slots · 12.5% full · grows past 4"
  tab.click("Next step")
  expect tab.count(css(".token.old")) == 0 and tab.texts(css(".term b")) == ["110,990", "14"]
}

test "each word is drawn once at every step of a move, and the new one waits for its end" {
  tab = open_empty()
  tab.click("Robin Hood")
  tab.click("4 slots")
  tab.type("Fullness limit", "50")
  enter(tab, "Add", "cat ant pig")
  tab.click("Go to 3, add pig")

  // A frame has the words in the old table, in the table, and in hand.
  var frames = List<Text>()
  while not tab.is_disabled("Next step") {
    kinds = [".old .word", ".token:not(.old, .in-hand) .word", ".in-hand .word"]
    frame = kinds.map(kind => text_of(tab, kind)).join("|")
    if frames.last() != frame { frames.push(frame) }
    tab.click("Next step")
  }

  expect frames == [
    "|ant cat|pig", "ant cat||", "ant|cat|", "|ant cat|", "|ant cat|pig", "|cat pig|ant",
    "|ant cat pig|",
  ]
}

test "the meter names the new table just while two are drawn, and the buttons stay still" {
  set_time_limit(2m)
  (strategy, width) = each(("chaining", 360), ("linear", 390), ("robin_hood", 1100))
  tab = open_tab(link_to("add,a,b", at: 2, strategy: strategy, slots: 16, limit: 10))
  tab.resize(width, 800)
  buttons = tab.bounding_box(css(".transport"))
  for (step, name) in [(1, ""), (2, "New table"), (3, "New table"), (4, "")] {
    tab.type("Step", "{step}")
    expect meter_name(tab) == name and tab.is_visible("New table, 32 slots") == (name != "")
    expect tab.bounding_box(css(".transport")).y == buttons.y
  }
}
