import test_tabs { open_tab, wait }
import ./app
import ./helpers { contents, enter, headline, link_to, listed_words, open_copied_link, open_empty }

with test_tabs

test "a copied link opens the same operation, in the same table" {
  tab = open_empty()
  tab.click("Robin Hood")
  tab.click("4 slots")
  tab.type("Fullness limit", "100")
  enter(tab, "Add", "cat ant pig café")
  friend = open_copied_link(tab)
  expect headline(friend) == "Hash “café”" and friend.value("Fullness limit") == "100"
  expect contents(friend) == "4 slots: ant in 0, cat in 2, pig in 3"
}

test "a copied link has rebuilding on if the page does" {
  tab = open_empty()
  is_on = each(false, true)
  if is_on { tab.click("Rebuild to clear markers") }
  friend = open_copied_link(tab)
  expect headline(friend) == "An empty table"
  expect friend.is_checked("Rebuild to clear markers") == is_on
}

test "a reload keeps the sequence, even an empty one" {
  tab = open_empty()
  wait(1s)
  tab.reload()
  expect headline(tab) == "An empty table"
  enter(tab, "Add", "cat pig")
  wait(1s)
  tab.reload()
  expect listed_words(tab) == "cat pig"
}

test "words with each kind of punctuation can be added, and outlast a reload" {
  tab = open_empty()
  enter(tab, "Add", "user_id a-b don't l’eau")
  expect headline(tab) == "Added “l’eau”"
  wait(1s)
  tab.reload()
  expect listed_words(tab) == "user_id a-b don't l’eau"
}

test "a broken link says so, and opens the first lesson" {
  tab = open_tab(
    each(
      "/?table=linear&slots=8&limit=75&do=add%20ca",
      "/?table=linear&slots=0&limit=75&do=add%20cat&at=1",
      "/?table=linear&slots=8&limit=75&do=add%20cat&at=2",
      "/?table=linear&slots=8&limit=75&rebuild=maybe&do=add%20cat&at=1",
      "/?table=linear&slots=8&limit=75&rebuild=&do=add%20cat&at=1",
      "/?table=linear&slots=8&limit=75&rebuild&do=add%20cat&at=1",
    )
  )
  expect tab.is_visible("That link couldn’t be read, so this is the first lesson.")
  expect headline(tab) == "Hash “lamb”"
}

test "words outlast a reload that comes at once" {
  tab = open_empty()
  enter(tab, "Add", "cat pig")
  tab.reload()
  expect listed_words(tab) == "cat pig"
}

test "one's own words outlast a look at a lesson and a reload" {
  tab = open_tab(link_to("add,cat,pig"))
  tab.click("Markers")
  tab.reload()
  tab.back()
  expect listed_words(tab) == "cat pig"
}

test "a broken link stays in the address, where it can be mended" {
  cut_short = "/?table=linear&slots=8&limit=75&do=add,cat,pig"
  tab = open_tab(cut_short)
  wait(1s)
  expect tab.address() == cut_short
}
