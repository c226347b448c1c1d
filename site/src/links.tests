import test_tabs { BrowserTab, css, open_tab, wait }
import ./app
import ./reading { contents, enter, headline, listed_words, open_empty }

with test_tabs

test "a copied link opens the same operation, in the same table" {
  tab = open_empty()
  tab.click("Robin Hood")
  tab.click("4 slots")
  tab.type("Fullness limit", "100")
  enter(tab, "Add", "cat ant pig café")
  tab.click("Copy link")
  link = tab.copied() else ""
  expect link.starts_with("http")

  friend = open_tab("/?{link.cut('?').1 else ""}", browser: "friend")
  expect headline(friend) == "Hash “café”" and friend.value("Fullness limit") == "100"
  expect contents(friend) == "4 slots: ant in 0, cat in 2, pig in 3"
}

test "a reload keeps the sequence, even an empty one" {
  tab = open_empty()
  wait(1s)
  tab.reload()
  expect headline(tab) == "An empty table"
  enter(tab, "Add", "cat pig")
  wait(1s)
  tab.reload()
  expect listed_words(tab) == "cat pig"
}

test "words with each kind of punctuation can be added, and outlast a reload" {
  tab = open_empty()
  enter(tab, "Add", "user_id a-b don't l’eau")
  expect headline(tab) == "Added “l’eau”"
  wait(1s)
  tab.reload()
  expect listed_words(tab) == "user_id a-b don't l’eau"
}

test "a broken link says so, and opens the first lesson" {
  tab = open_tab(
    each(
      "/?table=linear&slots=8&limit=75&do=add%20ca",
      "/?table=linear&slots=0&limit=75&do=add%20cat&at=1",
      "/?table=linear&slots=8&limit=75&do=add%20cat&at=2",
    )
  )
  expect tab.is_visible("That link couldn’t be read, so this is the first lesson.")
  expect headline(tab) == "Hash “lamb”"
}

test "words outlast a reload that comes at once" {
  tab = open_empty()
  enter(tab, "Add", "cat pig")
  tab.reload()
  expect listed_words(tab) == "cat pig"
}

type Change = add | delete | clear | lesson | undo | limit | slots | strategy | jump

fn make(tab: BrowserTab, change: Change) {
  match change {
    :add => enter(tab, "Add", "elm")
    :delete => tab.click("Delete 1, add cat")
    :clear => tab.click("Clear")
    :lesson => tab.click("Markers")
    :undo => tab.click("Undo")
    :limit => tab.press_in("Fullness limit", "left")
    :slots => tab.click("4 slots")
    :strategy => tab.click("Chaining")
    :jump => tab.click("Go to 1, add cat")
  }
}

// The sequence, its settings, the strategy and the current operation.
fn place_shown(tab: BrowserTab) -> List<Text> {
  parts = [
    ".operation",
    "output",
    ".segmented [aria-pressed=true]",
    "[aria-selected=true]",
    ".current",
  ]
  parts.map(part => tab.texts(css(part)).join(" "))
}

test "whatever has just been changed outlasts a reload" {
  set_time_limit(2m)
  tab = open_tab("/?table=linear&slots=8&limit=75&do=add,cat,pig&at=2")
  enter(tab, "Add", "ram")
  wait(1s)
  earlier = place_shown(tab)
  make(tab, Change.all[each(0..Change.all.size)])
  shown = place_shown(tab)
  tab.reload()
  expect shown != earlier and place_shown(tab) == shown
}
