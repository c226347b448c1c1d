// Opening a lesson. What each one teaches is tested with the rules.
import test_tabs { css, open_tab, wait }
import ../app
import ./helpers {
  contents, headline, listed_words, open_at_start, rebuild_setting, strategy_shown,
}

with test_tabs

test "a lesson brings its question and its strategy, and Undo returns one's own words" {
  tab = open_at_start()
  tab.click("Play")
  for _ in 0..2 { tab.click("Rich and poor") }
  wait(5s)
  expect headline(tab) == "Hash “oat”" and strategy_shown(tab) == "Robin Hood"
  expect tab.has_text(css(".question"), "What does Robin Hood hashing gain")
  tab.click("Undo")
  expect listed_words(tab) == "cat bee" and tab.count(css(".question")) == 0
}

test "the lesson on rebuilding turns the setting on, and another turns it off" {
  tab = open_tab("/")
  tab.click("Rebuilding")
  tab.click("Finish one operation")
  expect tab.is_checked(rebuild_setting) and contents(tab) == "8 slots: jay in 2"
  tab.click("Markers")
  expect not tab.is_checked(rebuild_setting)
}
