// Reads back the drawing and the figures, and compares them with answers worked out by hand. With
// eight slots, the home of "cat", "pig" and "ram" is 6, of "ant" 7, and of "cod" 0.
import test_tabs { BrowserTab, css, open_tab }
import ./app
import ./helpers {
  column, enter, finish, link_to, meter, meter_name, open_empty, slot_counts, text_of,
}

with test_tabs

fn bars(tab: BrowserTab) -> Text {
  tab.attribute(css(".distances .histogram"), "aria-label") else ""
}

test "the histogram counts the words at each distance" {
  tab = open_empty()
  expect bars(tab) == "No words"
  enter(tab, "Add", "cat ant cod pig")
  expect bars(tab) == "3 at distance 0, 1 at distance 3"
  expect tab.texts(css(".distances .bar b")) == ["3", "1"]
  expect tab.attribute(css(".distances .heat-3 .bar"), "style") == "height: 33%;"
  expect tab.is_visible("Slots past home: 0.75 on average, 3 at most.")
  tab.click("Robin Hood")
  expect bars(tab) == "1 at distance 0, 3 at distance 1"
  tab.click("Chaining")
  expect tab.is_visible("Links past the first: 0.25 on average, 1 at most.")
}

test "the comparison has each strategy's figures after the current operation" {
  tab = open_empty()
  enter(tab, "Add", "cat ant cod pig")
  enter(tab, "Remove", "ant")
  expect [3, 4, 5, 6, 7].map(number => column(tab, number))
    == ["0.33 1.00 0.33", "1 3 1", "0 1 0", "1 1 4", "6 8 11"]
  expect [1, 2, 3].map(
    row => tab.attribute(css("tbody tr:nth-child({row}) .histogram"), "aria-label") else ""
  ) == [1, 3, 1].map(far => "2 at distance 0, 1 at distance {far}")
  tab.click("Go to 3, add cod")
  expect column(tab, 7) == "3 3 3" and tab.is_visible("After operation 3, add cod")
}

test "the comparison has the cost of a miss after the current operation, and explains it" {
  tab = open_empty()
  expect column(tab, 8) == "1.00 1.00 1.00"
  enter(tab, "Add", "a i q c")
  expect tab.texts(css(".comparison thead th")).last() == "Miss"
  expect column(tab, 8) == "1.50 2.25 2.00"
  expect tab.has_text(css(".comparison"), "Miss is the probes that Find would take")
  tab.click("Go to 2, add i")
  expect column(tab, 8) == "1.25 1.38 1.38"
}

// The first slot's middle is 70 from the left, and the others follow at 108 each.
fn place_of(tab: BrowserTab, word: Str) -> Text {
  tab.attribute(css(".token", showing: word), "style") else ""
}

test "words are drawn in their slots, or hang from them, with their distances" {
  tab = open_empty()
  enter(tab, "Add", "cat pig ram")
  expect tab.attribute(css(".cell.home"), "style") == "translate: 718px 62px;"
  expect place_of(tab, "cat") == "translate: 718px 86px;"
  expect place_of(tab, "ram") == "translate: 70px 86px;"
  expect tab.texts(css(".token .distance")) == ["+1", "+2"] and tab.count(css(".hop")) == 2
  tab.click("Chaining")
  expect place_of(tab, "cat") == "translate: 718px 106px;"
  expect place_of(tab, "ram") == "translate: 718px 202px;"
}

test "each step of a move takes one word from the old table, and shows its new hash" {
  tab = open_empty()
  tab.type("Fullness limit", "25")
  enter(tab, "Add", "cat pig ant")
  tab.type("Step", "3")
  expect tab.texts(css(".token.old .word")) == ["cat", "pig"]
  expect tab.count(css(".cell.old")) == 8 and tab.count(css(".cell")) == 24
  tab.click("Next step")
  expect tab.texts(css(".token.old .word")) == ["pig"]
  expect meter(tab) == "2 in 16 slots · 12.5% full · grows past 4"
  tab.click("Next step")
  expect tab.count(css(".token.old")) == 0 and tab.texts(css(".term b")) == ["110,990", "14"]
}

test "each word is drawn once at every step of a move, and the new one waits for its end" {
  tab = open_empty()
  tab.click("Robin Hood")
  tab.click("4 slots")
  tab.type("Fullness limit", "50")
  enter(tab, "Add", "cat ant pig")
  tab.click("Go to 3, add pig")

  // A frame has the words in the old table, in the table, and in hand.
  var frames = List<Text>()
  while not tab.is_disabled("Next step") {
    kinds = [".old .word", ".token:not(.old, .in-hand) .word", ".in-hand .word"]
    frame = kinds.map(kind => text_of(tab, kind)).join("|")
    if frames.last() != frame { frames.push(frame) }
    tab.click("Next step")
  }

  expect frames == [
    "|ant cat|pig", "ant cat||", "ant|cat|", "|ant cat|", "|ant cat|pig", "|cat pig|ant",
    "|ant cat pig|",
  ]
}

test "the meter names the new table just while two are drawn, and the buttons stay still" {
  set_time_limit(2m)
  (strategy, width) = each(("chaining", 360), ("linear", 390), ("robin_hood", 1100))
  tab = open_tab(link_to("add,a,b", at: 2, strategy: strategy, slots: 16, limit: 10))
  tab.resize(width, 800)
  buttons = tab.bounding_box(css(".transport"))
  for (step, name) in [(1, ""), (2, "New table"), (3, "New table"), (4, "")] {
    tab.type("Step", "{step}")
    expect meter_name(tab) == name and tab.is_visible("New table, 32 slots") == (name != "")
    expect tab.bounding_box(css(".transport")).y == buttons.y
  }
}

test "a displaced word is carried above the slot that's probed, and still counts as stored" {
  tab = open_empty()
  tab.click("Robin Hood")
  enter(tab, "Add", "cat ant pig")
  tab.type("Step", "2")
  expect place_of(tab, "pig") == "translate: 826px 16px;"
  tab.type("Step", "5")
  expect tab.texts(css(".in-hand")) == ["ant"] and place_of(tab, "ant") == "translate: 70px 16px;"
  expect tab.attribute(css(".focus"), "style") == "translate: 70px 86px;"
  expect tab.texts(css(".fullness b")) == ["3 in 8 slots"]
  expect tab.attribute(css(".gauge .filled"), "style") == "width: 37.5%;"
  expect tab.attribute(css(".gauge .limit"), "style") == "left: 75%;"
}

test "a marker is drawn where a word was removed, until another word takes the slot" {
  tab = open_empty()
  enter(tab, "Add", "cat pig")
  enter(tab, "Remove", "pig")
  expect tab.texts(css(".cell:has(.marker) .index")) == ["7"]
  enter(tab, "Add", "ant")
  expect tab.count(css(".marker")) == 0
}

test "the home label and the worked hash follow each displaced word, and then the new one again" {
  tab = open_tab(link_to("add,a,b,c,i", at: 4, strategy: "robin_hood"))

  // A frame has the word in hand, the slot that's labeled, and the worked hash with its home.
  var frames = List<Text>()
  loop {
    parts = [".in-hand .word", ".home .index", ".term b"]
    frame = parts.map(part => text_of(tab, part)).join("|")
    if frames.last() != frame { frames.push(frame) }
    if tab.is_disabled("Next step") { break }
    tab.click("Next step")
  }

  expect frames == ["i|1|105 1", "b|2|98 2", "c|3|99 3", "|3|99 3", "|1|105 1"]
}

test "in linear probing the meter counts markers and empty slots, apart from the words" {
  sequence = "add,a,b,c,d;remove,a,b,c;add,e,f,g,h;remove,e,f,g;find,x"
  tab = open_tab(link_to(sequence, at: 5))
  expect slot_counts(tab) == "4 words, 0 markers, 4 empty"
  tab.click("Finish one operation")
  expect slot_counts(tab) == "3 words, 1 marker, 4 empty"
  finish(tab)
  expect slot_counts(tab) == "2 words, 6 markers, 0 empty"
  expect meter(tab) == "2 in 8 slots · 25% full · grows past 6"
  expect tab.attribute(css(".gauge .filled"), "style") == "width: 25%;"
  expect tab.attribute(css(".gauge .hatched"), "style") == "width: 75%;"
  expect tab.is_visible("That took 8 probes.") and column(tab, 8) == "1.25 8.00 1.25"
  for strategy in ["Chaining", "Robin Hood"] {
    tab.click(strategy)
    expect slot_counts(tab) == ""
  }
}
