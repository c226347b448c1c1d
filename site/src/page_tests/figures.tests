// The histogram and the comparison, against answers worked out by hand. With eight slots, the home
// of "cat" and "pig" is 6, of "ant" 7, and of "cod" 0.
import test_tabs { BrowserTab, css }
import ../app
import ./helpers { column, enter, open_empty }

with test_tabs

fn bars(tab: BrowserTab) -> Text {
  tab.attribute(css(".distances .histogram"), "aria-label") else ""
}

test "the histogram counts the words at each distance" {
  tab = open_empty()
  expect bars(tab) == "No words"
  enter(tab, "Add", "cat ant cod pig")
  expect bars(tab) == "3 at distance 0, 1 at distance 3"
  expect tab.texts(css(".distances .bar b")) == ["3", "1"]
  expect tab.attribute(css(".distances .heat-3 .bar"), "style") == "height: 33%;"
  expect tab.is_visible("Slots past home: 0.75 on average, 3 at most.")
  tab.click("Robin Hood")
  expect bars(tab) == "1 at distance 0, 3 at distance 1"
  tab.click("Chaining")
  expect tab.is_visible("Links past the first: 0.25 on average, 1 at most.")
}

test "the comparison has each strategy's figures after the current operation" {
  tab = open_empty()
  enter(tab, "Add", "cat ant cod pig")
  enter(tab, "Remove", "ant")
  expect [3, 4, 5, 6, 7].map(number => column(tab, number))
    == ["0.33 1.00 0.33", "1 3 1", "0 1 0", "1 1 4", "6 8 11"]
  expect [1, 2, 3].map(
    row => tab.attribute(css("tbody tr:nth-child({row}) .histogram"), "aria-label") else ""
  ) == [1, 3, 1].map(far => "2 at distance 0, 1 at distance {far}")
  tab.click("Go to 3, add cod")
  expect column(tab, 7) == "3 3 3" and tab.is_visible("After operation 3, add cod")
}

test "the comparison has the cost of a miss after the current operation, and explains it" {
  tab = open_empty()
  expect column(tab, 8) == "1.00 1.00 1.00"
  enter(tab, "Add", "a i q c")
  expect tab.texts(css(".comparison thead th")).last() == "Miss"
  expect column(tab, 8) == "1.50 2.25 2.00"
  expect tab.has_text(css(".comparison"), "Miss is the probes that Find would take")
  tab.click("Go to 2, add i")
  expect column(tab, 8) == "1.25 1.38 1.38"
}
