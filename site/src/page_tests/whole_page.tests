// The page as a whole.
import test_tabs { open_tab, wait }
import ../app
import ./helpers { contents, headline, home_shown, meter, open_empty, remark }

with test_tabs

test "the page opens paused, just before a collision" {
  tab = open_tab("/")
  wait(5s)
  expect headline(tab) == "Hash “lamb”"
  expect contents(tab) == "8 slots: bee in 2, yak in 3, dove in 4, ant in 7"
}

test "the example in README.md runs as shown" {
  tab = open_empty()
  tab.type("Try your own words", "cat pig")
  tab.click("Add")
  wait(16s)
  expect contents(tab) == "8 slots: cat in 6, pig in 7" and home_shown(tab) == "6"
  expect headline(tab) == "Added “pig”" and remark(tab) == "That took 2 probes."
  expect meter(tab) == "2 in 8 slots · 25% full · grows past 6"
}

test "clicking and typing at random breaks nothing" {
  set_time_limit(3m)
  tab = open_tab("/")
  tab.click(each("Collisions", "Rich and poor", "Growing", "Rebuilding"))
  tab.run_random_steps(80)
}
