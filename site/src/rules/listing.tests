import ./hash_table { LimitPercent }
import ./helpers { run_text }
import ./run { Run }
import ./slots { Strategy }
import ./test_inputs { Length, Pick, churning_plan, crowded_plan, varied_plan }

// For each step, the function that's shown and its first line that's lit.
fn lit(turn: Turn) -> List<Text> {
  List.filled_by(turn.steps.size, index => {
    found = excerpt_for(turn, index)
    "{found.code.words().list()[1]} {found.code.lines()[found.marked.0 - 1].trim()}"
  })
}

test "a robbery lights the lines of the search, and then those that carry the loser on" {
  turn = run_text("add cat ant fox pig", :robin_hood).turns[3]
  expect lit(turn) == [
    "home(self, h = 0",
    "search(self, i = (i + 1) % len(self.slots)",
    "search(self, if self.distance(self.slots[i], i) < far:",
    "add(self, while (self.count + 1) / len(self.slots) > self.limit:",
    "put(self, self.slots[i], word = word, other",
    "put(self, i = (i + 1) % len(self.slots)",
    "put(self, while self.slots[i] is not EMPTY:",
    "put(self, self.slots[i] = word",
    "add(self, self.count += 1",
  ]
}

test "a table that grows twice goes round the loop twice" {
  turn = run_text("add a", :linear, slot_count: 4, limit: 10).turns[0]
  search: List<Text> = ["home(self, h = 0", "search(self, if self.slots[i] is EMPTY:"]
  growth: List<Text> = [
    "add(self, while (self.count + 1) / len(self.slots) > self.limit:",
    "add(self, _, at = self.search(word)",
  ]
  ending: List<Text> = ["put(self, self.slots[i] = word", "add(self, self.count += 1"]
  expect lit(turn) == search + growth + search + growth + search + ending
}

test "a rebuild lights the test in the operation that caused it, and then its own lines" {
  (text, verb, last) = each(
    ("add a b c d; remove a b c; add e f", "add", "self.count += 1"),
    ("add a b c d e f g; remove a b", "remove", "self.count -= 1"),
  )
  turn = run_text(text, :linear, limit: 100, clears_markers: true).turns[8]
  moves = List.filled(if verb == "add" { 3 } else { 5 }, "rebuild(self): _, at = self.search(word)")
  expect lit(turn)
    .join("\n")
    .ends_with(
      "{verb}(self, if self.slots.count(MARKER) > self.slots.count(EMPTY):\n{moves.join("\n")}\n"
        + "rebuild(self): for word in words:\n{verb}(self, {last}"
    )
}

test "every step has lines in one function" (
  choices: List<(Verb, Pick)>,
  limit: LimitPercent,
  strategy: Strategy,
) {
  check_excerpts(Run(crowded_plan(choices, limit), strategy))
}

test "every step of a varied plan has lines in one function" (
  seed: Int,
  length: Length,
  strategy: Strategy,
) {
  check_excerpts(Run(varied_plan(seed, length: length), strategy))
}

test "every step has lines in one function with rebuilding on" (
  seed: Int,
  length: Length,
  strategy: Strategy,
) {
  check_excerpts(Run(churning_plan(seed, length: length), strategy))
}

fn check_excerpts(whole: Run) {
  for turn in whole.turns {
    for index in 0..turn.steps.size {
      found = excerpt_for(turn, index)
      expect found.code.starts_with("def ") and not found.code.contains("#:")
      expect 1 < found.marked.0 <= found.marked.1 <= found.code.lines().size
    }
  }
}

// test/listing.sh runs the file, so what the page shows mustn't differ from it.
test "the program that's shown is its file, less the cues, and rebuilds just if the page does" {
  clears_markers = each(false, true)
  shown = program(clears_markers)
  kept = source.lines().filter(line => clears_markers or not line.contains("#: optional"))
  expect shown.lines().size == kept.size and not shown.contains("#:")
  expect shown.contains("rebuild") == clears_markers
  for index, line in shown.lines() {
    expect kept[index] == line or kept[index].starts_with("{line}  #: ")
  }
}
