// Copying a link, and opening one. The links that are broken are spelled out in full.
import test_tabs { open_tab, wait }
import ../app
import ./helpers {
  contents, each_strategy_name, enter, headline, limit_shown, link_to, meter, open_copied_link,
  open_empty, rebuild_setting,
}

with test_tabs

test "a copied link opens the same operation, in the same table" {
  tab = open_empty()
  tab.click("Robin Hood")
  tab.click("4 slots")
  tab.type("Fullness limit", "100")
  enter(tab, "Add", "cat ant pig café")
  friend = open_copied_link(tab)
  expect headline(friend) == "Hash “café”" and friend.value("Fullness limit") == "100"
  expect contents(friend) == "4 slots: ant in 0, cat in 2, pig in 3"
}

test "a copied link has rebuilding on if the page does" {
  tab = open_empty()
  is_on = each(false, true)
  if is_on { tab.click(rebuild_setting) }
  friend = open_copied_link(tab)
  expect headline(friend) == "An empty table"
  expect friend.is_checked(rebuild_setting) == is_on
}

test "a link can give a limit that's between the slider's stops" {
  set_time_limit(2m)
  tab = open_tab(link_to("", strategy: each_strategy_name(), slots: 16, limit: 13))
  expect limit_shown(tab) == "13%" and tab.value("Fullness limit") == "15"
  for (word, size) in [("a", 16), ("b", 16), ("c", 32)] {
    enter(tab, "Add", word)
    expect contents(tab).starts_with("{size} slots")
  }

  tab.reload()
  expect limit_shown(tab) == "13%"
}

test "a link can give a first size that has no button" {
  tab = open_tab(link_to("add,a", slots: 5))
  expect meter(tab) == "0 in 5 slots · 0% full · grows past 3"
  for size in [4, 8, 16] {
    expect tab.attribute("{size} slots", "aria-pressed") == "false"
  }
}

test "a link with a limit under 10% can't be read" {
  tab = open_tab(link_to("", strategy: each_strategy_name(), slots: 16, limit: 9))
  expect tab.is_visible("That link couldn’t be read, so this is the first lesson.")
  expect headline(tab) == "Hash “lamb”" and limit_shown(tab) == "75%"
}

test "a broken link says so, and opens the first lesson" {
  tab = open_tab(
    each(
      "/?table=linear&slots=8&limit=75&do=add%20ca",
      "/?table=linear&slots=0&limit=75&do=add%20cat&at=1",
      "/?table=linear&slots=8&limit=75&do=add%20cat&at=2",
      "/?table=linear&slots=8&limit=75&rebuild=maybe&do=add%20cat&at=1",
      "/?table=linear&slots=8&limit=75&rebuild=&do=add%20cat&at=1",
      "/?table=linear&slots=8&limit=75&rebuild&do=add%20cat&at=1",
    )
  )
  expect tab.is_visible("That link couldn’t be read, so this is the first lesson.")
  expect headline(tab) == "Hash “lamb”"
}

test "a broken link stays in the address, where it can be mended" {
  cut_short = "/?table=linear&slots=8&limit=75&do=add,cat,pig"
  tab = open_tab(cut_short)
  wait(1s)
  expect tab.address() == cut_short
}
