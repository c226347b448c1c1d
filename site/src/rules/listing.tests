import ./hash_table { LimitPercent }
import ./plan { Plan, read_operations }
import ./plans { Length, Pick, crowded_plan, varied_plan }
import ./run { Run }
import ./slots { Strategy }

test "a robbery lights the lines of the search, and then those that carry the loser on" {
  turn = Run(Plan { operations: read_operations("add cat ant fox pig") }, :robin_hood).turns[3]
  lit = List.filled_by(turn.steps.size, index => {
    found = excerpt_for(turn, index)
    "{found.code.words().list()[1]} {found.code.lines()[found.marked.0 - 1].trim()}"
  })

  expect lit == [
    "home(self, h = 0",
    "search(self, i = (i + 1) % len(self.slots)",
    "search(self, if self.distance(self.slots[i], i) < far:",
    "add(self, if (self.count + 1) / len(self.slots) > self.limit:",
    "put(self, self.slots[i], word = word, other",
    "put(self, i = (i + 1) % len(self.slots)",
    "put(self, while self.slots[i] is not EMPTY:",
    "put(self, self.slots[i] = word",
    "add(self, self.count += 1",
  ]
}

test "every step has lines in one function" (
  choices: List<(Verb, Pick)>,
  limit: LimitPercent,
  strategy: Strategy,
) {
  check_excerpts(Run(crowded_plan(choices, limit), strategy))
}

test "every step of a varied plan has lines in one function" (
  seed: Int,
  length: Length,
  strategy: Strategy,
) {
  check_excerpts(Run(varied_plan(seed, length: length), strategy))
}

fn check_excerpts(whole: Run) {
  for turn in whole.turns {
    for index in 0..turn.steps.size {
      found = excerpt_for(turn, index)
      expect found.code.starts_with("def ") and not found.code.contains("#:")
      expect 1 < found.marked.0 <= found.marked.1 <= found.code.lines().size
    }
  }
}

// The scripts in test/ run the file, so what the page shows mustn't differ from it.
test "the program that's shown is its file, less the cues" {
  shown = program.lines()
  expect shown.size == source.lines().size and not program.contains("#:")
  for index, line in source.lines() {
    expect line == shown[index] or line.starts_with("{shown[index]}  #: ")
  }
}
