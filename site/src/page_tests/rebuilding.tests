// Markers, and the rebuild that clears them. The hash of "a" is 97, of "b" 98, and so on.
import test_tabs { BrowserTab, css, open_tab, wait }
import ../app
import ./helpers {
  column, contents, enter, finish, headline, link_to, meter, meter_name, open_clogged, open_empty,
  rebuild_setting, slot_counts, text_of,
}

with test_tabs

test "a marker is drawn where a word was removed, until another word takes the slot" {
  tab = open_empty()
  enter(tab, "Add", "cat pig")
  enter(tab, "Remove", "pig")
  expect tab.texts(css(".cell:has(.marker) .index")) == ["7"]
  enter(tab, "Add", "ant")
  expect tab.count(css(".marker")) == 0
}

test "in linear probing the meter counts markers and empty slots, apart from the words" {
  sequence = "add,a,b,c,d;remove,a,b,c;add,e,f,g,h;remove,e,f,g;find,x"
  tab = open_tab(link_to(sequence, at: 5))
  expect slot_counts(tab) == "4 words, 0 markers, 4 empty"
  tab.click("Finish one operation")
  expect slot_counts(tab) == "3 words, 1 marker, 4 empty"
  finish(tab)
  expect slot_counts(tab) == "2 words, 6 markers, 0 empty"
  expect meter(tab) == "2 in 8 slots · 25% full · grows past 6"
  expect tab.attribute(css(".gauge .filled"), "style") == "width: 25%;"
  expect tab.attribute(css(".gauge .hatched"), "style") == "width: 75%;"
  expect tab.is_visible("That took 8 probes.") and column(tab, 8) == "1.25 8.00 1.25"
  for strategy in ["Chaining", "Robin Hood"] {
    tab.click(strategy)
    expect slot_counts(tab) == ""
  }
}

// A frame has the headline, the words in the old table and in the other, and the markers drawn.
fn frame(tab: BrowserTab) -> Text {
  words = [".old .word", ".token:not(.old) .word"].map(kind => text_of(tab, kind))
  "{headline(tab)}|{words.join("|")}|{tab.count(css(".marker"))}"
}

test "a rebuild plays, steps back and scrubs, one word at a time" {
  tab = open_clogged()
  tab.click(rebuild_setting)
  frames = [
    "Place “f”||d e f|3",
    "Time to rebuild|d e f||3",
    "Move “d”|e f|d|3",
    "Move “e”|f|d e|3",
    "Move “f”||d e f|3",
    "Every word has moved||d e f|0",
    "Added “f”||d e f|0",
  ]
  for index, expected in frames {
    tab.type("Step", "{index + 3}")
    expect frame(tab) == expected
  }

  for expected in reverse frames[..frames.size - 1] {
    tab.click("Previous step")
    expect frame(tab) == expected
  }

  tab.click("Play")
  for expected in frames[1..] {
    wait(1510ms)
    expect frame(tab) == expected
  }
}

test "the meter, the captions and the figures follow a rebuild" {
  tab = open_clogged()
  tab.click(rebuild_setting)
  tab.type("Step", "3")
  expect slot_counts(tab) == "3 words, 3 markers, 2 empty"
  tab.click("Next step")
  expect tab.has_text(css(".narration"), "3 markers and 2 empty slots")
  expect tab.texts(css(".caption")) == ["Old table, 8 slots", "Fresh table, 8 slots"]
  expect tab.count(css(".cell.old")) == 8 and tab.count(css(".cell")) == 16
  expect slot_counts(tab) == "3 words, 0 markers, 5 empty"
  tab.click("Finish one operation")
  expect contents(tab) == "8 slots: d in 4, e in 5, f in 6"
  expect tab.texts(css(".comparison tbody tr:nth-child(2) > *"))[2..]
    == ["0.00", "0", "0", "4", "12", "1.75"]
}

test "the meter names the fresh table just while two are drawn" {
  tab = open_tab("/")
  tab.click("Rebuilding")
  tab.type("Step", "3")
  expect headline(tab) == "Time to rebuild" and meter_name(tab) == "Fresh table"
  expect slot_counts(tab) == "1 word, 0 markers, 7 empty"
  tab.click("Previous step")
  expect meter_name(tab) == "" and slot_counts(tab) == "1 word, 4 markers, 3 empty"
  tab.type("Step", "5")
  expect headline(tab) == "Every word has moved" and meter_name(tab) == ""
}

test "the setting can be turned off in the middle of a rebuild" {
  tab = open_clogged()
  tab.click(rebuild_setting)
  tab.type("Step", "7")
  tab.click(rebuild_setting)
  expect tab.is_visible("Step 1 of 5")
  tab.click("Undo")
  expect headline(tab) == "Move “f”" and tab.has_text(css(".excerpt"), "def rebuild")
}
