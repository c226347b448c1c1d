// Where words are drawn, and the worked hash, against answers worked out by hand. With eight slots,
// the home of "cat", "pig" and "ram" is 6, and of "ant" 7.
import test_tabs { BrowserTab, css, open_tab }
import ../app
import ./helpers { enter, headline, link_to, meter, open_at_start, open_empty, text_of }

with test_tabs

test "the page shows how a word becomes a slot, and how full the table is" {
  tab = open_at_start()
  expect tab.texts(css(".letter small")) == ["99", "97", "116"]
  expect tab.texts(css(".term b")) == ["98,262", "6"]
  for _ in 0..3 { tab.click("Next step") }
  expect headline(tab) == "Place “cat”"
  expect meter(tab) == "1 in 8 slots · 12.5% full · grows past 6"
}

// The first slot's middle is 70 from the left, and the others follow at 108 each.
fn place_of(tab: BrowserTab, word: Str) -> Text {
  tab.attribute(css(".token", showing: word), "style") else ""
}

test "words are drawn in their slots, or hang from them, with their distances" {
  tab = open_empty()
  enter(tab, "Add", "cat pig ram")
  expect tab.attribute(css(".cell.home"), "style") == "translate: 718px 62px;"
  expect place_of(tab, "cat") == "translate: 718px 86px;"
  expect place_of(tab, "ram") == "translate: 70px 86px;"
  expect tab.texts(css(".token .distance")) == ["+1", "+2"] and tab.count(css(".hop")) == 2
  tab.click("Chaining")
  expect place_of(tab, "cat") == "translate: 718px 106px;"
  expect place_of(tab, "ram") == "translate: 718px 202px;"
}

test "a displaced word is carried above the slot that's probed, and still counts as stored" {
  tab = open_empty()
  tab.click("Robin Hood")
  enter(tab, "Add", "cat ant pig")
  tab.type("Step", "2")
  expect place_of(tab, "pig") == "translate: 826px 16px;"
  tab.type("Step", "5")
  expect tab.texts(css(".in-hand")) == ["ant"] and place_of(tab, "ant") == "translate: 70px 16px;"
  expect tab.attribute(css(".focus"), "style") == "translate: 70px 86px;"
  expect tab.texts(css(".fullness b")) == ["3 in 8 slots"]
  expect tab.attribute(css(".gauge .filled"), "style") == "width: 37.5%;"
  expect tab.attribute(css(".gauge .limit"), "style") == "left: 75%;"
}

test "the home label and the worked hash follow each displaced word, and then the new one again" {
  tab = open_tab(link_to("add,a,b,c,i", at: 4, strategy: "robin_hood"))

  // A frame has the word in hand, the slot that's labeled, and the worked hash with its home.
  var frames = List<Text>()
  loop {
    parts = [".in-hand .word", ".home .index", ".term b"]
    frame = parts.map(part => text_of(tab, part)).join("|")
    if frames.last() != frame { frames.push(frame) }
    if tab.is_disabled("Next step") { break }
    tab.click("Next step")
  }

  expect frames == ["i|1|105 1", "b|2|98 2", "c|3|99 3", "|3|99 3", "|1|105 1"]
}
