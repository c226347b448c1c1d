// The page as a whole.
import test_tabs { open_tab, wait }
import ../app
import ./helpers { contents, headline }

with test_tabs

test "the page opens paused, just before a collision" {
  tab = open_tab("/")
  wait(5s)
  expect headline(tab) == "Hash “lamb”"
  expect contents(tab) == "8 slots: bee in 2, yak in 3, dove in 4, ant in 7"
}

test "clicking and typing at random breaks nothing" {
  set_time_limit(3m)
  tab = open_tab("/")
  tab.click(each("Collisions", "Rich and poor", "Growing", "Rebuilding"))
  tab.run_random_steps(80)
}
