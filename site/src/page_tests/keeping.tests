// What outlasts a reload, Undo and Redo, and the browser's Back and Forward. Nothing that a person
// has made is lost, whichever change they made last.
import random
import test_tabs { BrowserTab, css, open_tab, wait }
import ../app
import ./helpers {
  column, contents, each_strategy_name, enter, finish, first_size_shown, headline, limit_shown,
  link_to, listed_words, open_clogged, open_copied_link, open_empty, rebuild_setting,
  strategy_shown, text_of,
}

with test_tabs

type Change =
  | add
  | delete
  | rewrite
  | clear
  | lesson
  | undo
  | limit
  | slots
  | rebuild
  | strategy
  | jump

fn make(tab: BrowserTab, change: Change) {
  match change {
    :add => enter(tab, "Add", "elm")
    :delete => tab.click("Delete 1, add cat")
    :rewrite => {
      tab.click("Edit")
      tab.type("Operations", "add fig; find newt")
      tab.click("Use this sequence")
    }
    :clear => tab.click("Clear")
    :lesson => tab.click("Markers")
    :undo => tab.click("Undo")
    :limit => tab.press_in("Fullness limit", "left")
    :slots => tab.click("4 slots")
    :rebuild => tab.click(rebuild_setting)
    :strategy => tab.click("Chaining")
    :jump => tab.click("Go to 1, add cat")
  }
}

// The sequence, its settings, the strategy and the current operation.
fn place_shown(tab: BrowserTab) -> List<Text> {
  [
    text_of(tab, ".operation"),
    limit_shown(tab),
    first_size_shown(tab),
    "{tab.is_checked(rebuild_setting)}",
    strategy_shown(tab),
    text_of(tab, ".current"),
  ]
}

fn open_own_words() -> BrowserTab {
  tab = open_tab(link_to("add,cat,pig", at: 2))
  enter(tab, "Add", "ram")
  wait(1s)
  tab
}

test "whatever has just been changed outlasts a reload" {
  set_time_limit(2m)
  tab = open_own_words()
  earlier = place_shown(tab)
  make(tab, Change.all[each(0..Change.all.size)])
  shown = place_shown(tab)
  tab.reload()
  expect shown != earlier and place_shown(tab) == shown
}

test "a reload keeps the sequence, even an empty one" {
  tab = open_empty()
  wait(1s)
  tab.reload()
  expect headline(tab) == "An empty table"
  enter(tab, "Add", "cat pig")
  wait(1s)
  tab.reload()
  expect listed_words(tab) == "cat pig"
}

test "words outlast a reload that comes at once" {
  tab = open_empty()
  enter(tab, "Add", "cat pig")
  tab.reload()
  expect listed_words(tab) == "cat pig"
}

test "words with each kind of punctuation can be added, and outlast a reload" {
  tab = open_empty()
  enter(tab, "Add", "user_id a-b don't l’eau")
  expect headline(tab) == "Added “l’eau”"
  wait(1s)
  tab.reload()
  expect listed_words(tab) == "user_id a-b don't l’eau"
}

test "the browser asks before a reload just if an edit would be lost" {
  tab = open_empty()
  tab.click("Edit")
  tab.reload()
  expect tab.browser_messages() == []
  tab.click("Edit")
  tab.type("Operations", "add cat")
  tab.click("Use this sequence")
  tab.reload()
  expect tab.browser_messages() == []
  tab.click("Edit")
  tab.type("Operations", "add dog")
  tab.reload()
  expect tab.browser_messages() == ["Leave site?"]
}

test "words that Undo took away can be brought back" {
  tab = open_empty()
  enter(tab, "Add", "cat pig ram")
  tab.click("Undo")
  tab.click("Redo")
  expect listed_words(tab) == "cat pig ram" and tab.is_disabled("Redo")
}

test "Redo brings back whatever Undo took, however far back that went" {
  set_time_limit(2m)
  tab = open_own_words()
  make(tab, Change.all[each(0..Change.all.size)])
  var passed = List<List<Text>>()
  while tab.is_enabled("Undo") {
    passed.push(place_shown(tab))
    tab.click("Undo")
  }

  expect place_shown(tab)[0] == "1 add cat 2 add pig"
  for shown in reverse passed {
    tab.click("Redo")
    expect place_shown(tab) == shown
  }
}

test "changes of the limit in a row share one Undo, even with a change of tab between them" {
  tab = open_tab("/")
  tab.type("Fullness limit", "100")
  tab.click("Chaining")
  tab.type("Fullness limit", "55")
  expect tab.has_text(css(".question"), "What happens when two words want the same slot?")
  tab.click("Undo")
  expect limit_shown(tab) == "75%" and strategy_shown(tab) == "Linear probing"
  expect tab.is_disabled("Undo")
}

test "changes of the limit with another change between them each have an Undo" {
  tab = open_tab("/")
  tab.type("Fullness limit", "100")
  tab.click("4 slots")
  tab.type("Fullness limit", "55")
  for (limit, first_size) in [("100%", "4"), ("100%", "8"), ("75%", "8")] {
    tab.click("Undo")
    expect limit_shown(tab) == limit and first_size_shown(tab) == first_size
  }

  expect tab.is_disabled("Undo")
}

test "a change of the limit has its own Undo after an Undo, or a lesson that's already open" {
  tab = open_tab("/")
  tab.type("Fullness limit", "100")
  if each(true, false) {
    tab.click("Undo")
  } else {
    tab.type("Fullness limit", "75")
    tab.click("Collisions")
  }

  tab.click("Chaining")
  tab.type("Fullness limit", "55")
  tab.click("Undo")
  expect limit_shown(tab) == "75%" and strategy_shown(tab) == "Chaining"
}

test "pressing the first size that's already chosen changes nothing, and has no Undo" {
  tab = open_tab("/")
  tab.click("Next step")
  tab.click("8 slots")
  expect tab.is_visible("Step 2 of 8") and tab.is_disabled("Undo")
}

test "the rebuild setting runs the sequence again, and follows Undo, Redo and a reload" {
  tab = open_clogged()
  finish(tab)
  expect not tab.is_checked(rebuild_setting) and tab.is_visible("That took 8 probes.")
  expect tab.has_text(css("#rebuild-hint"), "Only linear probing has markers.")
  tab.click(rebuild_setting)
  expect tab.is_visible("That took 2 probes.")
  tab.click("Undo")
  expect not tab.is_checked(rebuild_setting) and tab.is_visible("That took 8 probes.")
  tab.click("Redo")
  tab.reload()
  finish(tab)
  expect tab.is_checked(rebuild_setting) and tab.is_visible("That took 2 probes.")
}

test "a low limit spreads the words out, and is kept by Undo, Redo, a reload, Back and a link" {
  set_time_limit(2m)
  spread_out = "32 slots: a in 1, i in 9, q in 17, y in 25"
  tab = open_tab(link_to("", strategy: each_strategy_name()))
  enter(tab, "Add", "a i q y")
  expect tab.texts(css(".token .distance")) == ["+1", "+2", "+3"]
  tab.type("Fullness limit", "15")
  expect contents(tab) == spread_out and tab.count(css(".token .distance")) == 0
  expect column(tab, 8) == "1.13 1.13 1.13"
  tab.click("Undo")
  expect limit_shown(tab) == "75%" and contents(tab).starts_with("8 slots")
  tab.click("Redo")
  tab.reload()
  finish(tab)
  expect limit_shown(tab) == "15%" and contents(tab) == spread_out

  tab.click("Markers")
  expect limit_shown(tab) == "75%"
  tab.back()
  expect limit_shown(tab) == "15%"
  friend = open_copied_link(tab)
  finish(friend)
  expect friend.value("Fullness limit") == "15" and contents(friend) == spread_out
}

test "one's own words outlast a look at a lesson and a reload" {
  tab = open_tab(link_to("add,cat,pig"))
  tab.click("Markers")
  tab.reload()
  tab.back()
  expect listed_words(tab) == "cat pig"
}

test "Back and Forward pass through each sequence that was replaced, even after a reload" {
  set_time_limit(2m)
  tab = if each(true, false) { open_own_words() } else { open_tab("/") }
  var passed: List<List<Text>> = [place_shown(tab)]
  for change in [Change.lesson, :rewrite, :clear] {
    make(tab, change)
    enter(tab, "Add", "owl")
    make(tab, :rebuild)
    passed.push(place_shown(tab))
  }

  if each(true, false) { tab.reload() }
  for shown in reverse passed[..passed.size - 1] {
    tab.back()
    expect place_shown(tab) == shown
  }

  for shown in passed[1..] {
    tab.forward()
    expect place_shown(tab) == shown
  }
}

test "one's own sequence outlasts Back, Undo and a reload" {
  set_time_limit(2m)
  tab = open_empty()
  enter(tab, "Add", "x y z")
  if each(true, false) {
    tab.click("Markers")
    tab.back()
  } else {
    tab.back()
    tab.forward()
  }

  if tab.is_enabled("Undo") { tab.click("Undo") }
  tab.reload()
  expect listed_words(tab) == "x y z"
}

test "after Back or Forward, Undo takes back only what has been done since" {
  set_time_limit(2m)
  tab = open_own_words()
  tab.click("Markers")

  // After this Undo, both entries of the browser's history have the same address.
  if each(true, false) { tab.click("Undo") }
  tab.back()
  if each(true, false) { tab.forward() }
  expect tab.is_disabled("Undo") and tab.is_disabled("Redo")
  came_to = place_shown(tab)
  make(tab, :add)
  tab.click("Undo")
  expect place_shown(tab) == came_to and tab.is_disabled("Undo") and tab.is_enabled("Redo")
}

// A tab, and where it is in the browser's history, which the page can't be asked.
type Traveler { tab: BrowserTab, behind: Int = 0, ahead: Int = 0 }

fn Traveler.go_back(edit self) {
  @tab.back()
  (@behind, @ahead) = (@behind - 1, @ahead + 1)
}

fn Traveler.go_forward(edit self) {
  @tab.forward()
  (@behind, @ahead) = (@behind + 1, @ahead - 1)
}

// A button that replaces the sequence begins a new entry.
fn Traveler.press(edit self, button: Str) {
  if @tab.is_disabled(button) { return }
  earlier = listed_words(@tab)
  @tab.click(button)
  if button is "Markers" | "Clear" and listed_words(@tab) != earlier {
    (@behind, @ahead) = (@behind + 1, 0)
  }
}

fn Traveler.can_reach(edit self, words: Str) -> Bool {
  while @behind > 0 { @go_back() }
  while @ahead > 0 and listed_words(@tab) != words { @go_forward() }
  listed_words(@tab) == words
}

test "whatever Back or Forward came to is in reach after any Undos and Redos, and a reload" {
  set_time_limit(3m)
  var rng = random.new(each(0..4)), traveler = Traveler { tab: open_tab("/") }
  tab = traveler.tab
  traveler.press("Clear")
  for round in 0..4 {
    for change in 0..rng.between(2, 5) {
      button = ["Add", "Add", "Markers", "Clear", "Undo"][rng.below(5)]
      if button == "Add" { tab.type("Try your own words", "w{round}{change}") }
      traveler.press(button)
    }

    for _ in 0..rng.between(1, 3) {
      if traveler.behind == 0 or (traveler.ahead > 0 and rng.chance(0.5)) {
        traveler.go_forward()
      } else {
        traveler.go_back()
      }
    }

    came_to = listed_words(tab)
    for _ in 0..rng.between(1, 3) {
      traveler.press(if rng.chance(0.7) { "Undo" } else { "Redo" })
    }

    tab.reload()
    expect traveler.can_reach(came_to)
  }
}
