import ./hash_table { LimitPercent }
import ./plan { Plan, Verb, read_operations }
import ./plans { Pick, crowded_plan }
import ./run { Run }

// All that's said about the last operation.
fn story(text: Str, strategy: Strategy, limit: LimitPercent = 75) -> List<Text> {
  turns = Run(Plan { operations: read_operations(text), limit }, strategy).turns
  turn = turns[turns.size - 1]
  remarks = List.filled_by(turn.steps.size, index => narrate(turn, index))
  remarks.map(remark => "{remark.headline}: {remark.detail}")
}

expect percent(6, 8) == "75%" and percent(7, 8) == "87.5%" and percent(77, 256) == "30.1%"

test "a marker is explained by the word that would have been lost" {
  expect story("add cat pig; remove cat", :linear)[2].contains("a search for “pig” would stop")
  expect story("add cat ant; remove cat", :linear)[2].contains("No word relies on slot 6")
  expect story("add cat pig; remove pig; add ram", :linear)[5]
    == "Place “ram”: It reuses the first marker that it passed, in slot 7, 1 from home."
}

test "a robbery is told from the side of whichever word is in hand" {
  told = story("add cat ant pig", :robin_hood)
  expect told[2].starts_with(
    "A richer word: In slot 7, “ant” is at home, and “pig” would be 1 from home."
  )
  expect told[3..] == [
    "There’s room: 3 words in 8 slots would be 37.5% full, which is within the 75% limit.",
    "Rob the rich: “pig” takes slot 7. Now “ant” needs a place, further along.",
    "Slot 0 is empty: “ant” can stop here.",
    "Place “ant”: It goes in slot 0, 1 from home.",
    "Added “pig”: That took 3 probes.",
  ]
}

test "each move names the old slot, the new home and where the word lands" {
  expect story("add cat elm bee", :linear, limit: 25)[3..5] == [
    "Move “cat”: It leaves old slot 6. Its new home is slot 6, which is free.",
    "Move “elm”: It leaves old slot 7. Its new home is slot 6, which is taken, so it goes on to slot 7.",
  ]
}

test "an operation that changes nothing says so" {
  expect story("add cat cat", :chaining).last() == "“cat” was already there: That took 1 probe."
  expect story("add cat; find pig", :chaining).last() == "“pig” isn’t there: That took 2 probes."
  expect story("remove pig", :chaining).last() == "There’s no “pig” to remove: That took 1 probe."
}

test "there's something to say about every step" (
  choices: List<(Verb, Pick)>,
  limit: LimitPercent,
  strategy: Strategy,
) {
  for turn in Run(crowded_plan(choices, limit), strategy).turns {
    for index in 0..turn.steps.size { expect narrate(turn, index).detail.ends_with(".") }
  }
}
