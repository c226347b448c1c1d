// Playing the steps, and taking them by hand.
import test_tabs { BrowserTab, css, open_tab, wait }
import ../app
import ./helpers { contents, headline, home_shown, link_to, open_at_start, remark }

with test_tabs

test "stepping carries a word to its home slot, and back out of it" {
  tab = open_at_start()
  expect tab.texts(css(".in-hand .word")) == ["cat"] and home_shown(tab) == "6"
  for _ in 0..3 { tab.click("Next step") }
  expect contents(tab) == "8 slots: cat in 6"
  tab.click("Previous step")
  expect contents(tab) == "8 slots: all empty"
}

test "Play takes a step at a time, until it's paused or a step is taken by hand" {
  tab = open_at_start()
  tab.click("Play")
  wait(3100ms)
  expect tab.is_visible("Step 3 of 5")
  tab.click("Pause")
  wait(10s)
  expect tab.is_visible("Step 3 of 5")
  tab.click("Play")
  tab.click("Previous step")
  wait(10s)
  expect tab.is_visible("Step 2 of 5") and tab.is_visible("Play")
}

test "at Slow, Play has taken two steps after seven seconds" {
  tab = open_tab("/")
  tab.click("Slow")
  tab.click("Play")
  wait(7s)
  expect tab.is_visible("Step 3 of 8")
}

test "playing stops at the end, and Replay starts over" {
  tab = open_at_start()
  tab.click("Fast")
  tab.click("Play")
  wait(60s)
  expect tab.is_disabled("Next step")
  tab.click("Replay")
  expect tab.is_visible("Hash “cat”") and tab.is_visible("Pause")
}

// The headline and the remark of each step, from this one to the end.
fn tell_rest(tab: BrowserTab) -> (List<Text>, List<Text>) {
  var headlines = List<Text>(), remarks = List<Text>()
  loop {
    headlines.push(headline(tab))
    remarks.push(remark(tab))
    if tab.is_disabled("Next step") { return (headlines, remarks) }
    tab.click("Next step")
  }
}

test "a removal in Robin Hood is told as a shift back, which stops at a word that's at home" {
  tab = open_tab(link_to("add,a,i,c;remove,a", at: 4, strategy: "robin_hood"))
  (headlines, remarks) = tell_rest(tab)
  expect headlines
    == ["Hash “a”", "A match", "Take out “a”", "Shift back", "Nothing to shift", "Removed “a”"]
  expect remarks[3] == "“i” fills the hole in slot 1, one nearer to its home."
  expect remarks[4].starts_with("“c” is at home in slot 3")
  expect remarks[5] == "That took 3 probes."
}

test "a removal in chaining names the word's link, and unlinks it" {
  tab = open_tab(link_to("add,a,i,c;remove,a", at: 4, strategy: "chaining"))
  (headlines, remarks) = tell_rest(tab)
  expect headlines == ["Hash “a”", "A match", "Unlink “a”", "Removed “a”"]
  expect remarks[1] == "“a” is in link 1 of slot 1."
}
