import ./hash_table { LimitPercent }
import ./helpers { each_strategy, run_text }
import ./plan { Verb, max_operations }
import ./run { Run }
import ./test_inputs { Length, Pick, churning_plan, crowded_plan, small_world, varied_plan }

// All that's said about the last operation.
fn story(whole: Run) -> List<Text> {
  turn = whole.turns[whole.turns.size - 1]
  remarks = List.filled_by(turn.steps.size, index => narrate(turn, index))
  remarks.map(remark => "{remark.headline}: {remark.detail}")
}

expect percent(6, 8) == "75%" and percent(7, 8) == "87.5%" and percent(77, 256) == "30.1%"
expect percent(73, 128) == "57.03%" and percent(55, 128) == "42.97%"

test "a marker is explained by the word that would have been lost" {
  expect story(run_text("add cat pig; remove cat", :linear))[2]
    .contains("a search for “pig” would stop")
  expect story(run_text("add cat ant; remove cat", :linear))[2].contains("No word relies on slot 6")
  expect story(run_text("add cat pig; remove pig; add ram", :linear))[5]
    == "Place “ram”: It reuses the first marker that it passed, in slot 7, 1 from home."
}

test "a robbery is told from the side of whichever word is in hand" {
  told = story(run_text("add cat ant pig", :robin_hood))
  expect told[2].starts_with(
    "A richer word: In slot 7, “ant” is at home, and “pig” would be 1 from home."
  )
  expect told[3..] == [
    "There’s room: 3 words in 8 slots would be 37.5% full, which is within the 75% limit.",
    "Rob the rich: “pig” takes slot 7. Now “ant” needs a place, further along.",
    "Slot 0 is empty: “ant” can stop here.",
    "Place “ant”: It goes in slot 0, 1 from home.",
    "Added “pig”: That took 3 probes.",
  ]
}

test "each move names the old slot, the new home and where the word lands" {
  expect story(run_text("add cat elm bee", :linear, limit: 25))[3..5] == [
    "Move “cat”: It leaves old slot 6. Its new home is slot 6, which is free.",
    "Move “elm”: It leaves old slot 7. Its new home is slot 6, which is taken, so it goes on to slot 7.",
  ]
}

test "a rebuild gives its two counts, and ends with the operation's own answer" {
  text = "add a i q y; remove a i q; add e; remove e"
  expect story(run_text(text, :linear, clears_markers: true))[3..] == [
    "Time to rebuild: That leaves 4 markers and 3 empty slots. Markers outnumber empty slots, so a fresh table of the same size takes this one’s place.",
    "Move “y”: It leaves old slot 4. Its home is still slot 1, which is free.",
    "Every word has moved: The old table is thrown away, along with its 4 markers. The fresh one has none.",
    "Removed “e”: That took 2 probes, counting the rebuild.",
  ]
}

test "a rebuild with no words doesn't say that any moved" {
  text = "add a; remove a; add b; remove b; add c; remove c"
  expect story(run_text(text, :linear, slot_count: 5, clears_markers: true))[4]
    == "No word to move: The old table is thrown away, along with its 3 markers. The fresh one has none."
}

test "growing with no words doesn't say that any move" {
  expect story(run_text("add a", each_strategy(), limit: 10))[2..4] == [
    "Too full: 1 word in 8 slots would be 12.5% full, which is past the 10% limit. First, the table grows to 16. There’s no word to move.",
    "No word to move: The old table is thrown away. Now back to “a”.",
  ]
}

test "each of two doublings gives the size that's too full" {
  told = story(run_text("add a", each_strategy(), slot_count: 4, limit: 12))
  expect told.filter(remark => remark.starts_with("Too full")) == [
    "Too full: 1 word in 4 slots would be 25% full, which is past the 12% limit. First, the table grows to 8. There’s no word to move.",
    "Too full: 1 word in 8 slots would be 12.5% full, which is past the 12% limit. First, the table grows to 16. There’s no word to move.",
  ]
}

test "growing with one word says that it moves" {
  told = story(run_text("add a b", :linear, limit: 10))
  expect told[2].ends_with("past the 10% limit. First, every word moves to a table of 32.")
  expect told[4].starts_with("Every word has moved")
}

test "no rebuild is called growing, and nothing else is called a rebuild" (
  seed: Int,
  length: Length,
) {
  for turn in Run(churning_plan(seed, length: length), :linear).turns {
    remarks = List.filled_by(turn.steps.size, index => narrate(turn, index))
    told = remarks.map(remark => "{remark.headline}: {remark.detail}").join(" ")
    expect told.contains("rebuild") == (turn.rehash() == :rebuild)
    if turn.rehash() == :rebuild {
      expect not ["grow", "larger", "Too full", "new home"].any(phrase => told.contains(phrase))
    }
  }
}

test "an operation that changes nothing says so" {
  expect story(run_text("add cat cat", :chaining)).last()
    == "“cat” was already there: That took 1 probe."
  expect story(run_text("add cat; find pig", :chaining)).last()
    == "“pig” isn’t there: That took 2 probes."
  expect story(run_text("remove pig", :chaining)).last()
    == "There’s no “pig” to remove: That took 1 probe."
}

test "there's something to say about every step" (
  choices: List<(Verb, Pick)>,
  limit: LimitPercent,
  strategy: Strategy,
) {
  for turn in Run(crowded_plan(choices, limit), strategy).turns {
    for index in 0..turn.steps.size { expect narrate(turn, index).detail.ends_with(".") }
  }
}

test "a varied plan is narrated, and finding a word takes one probe more than its distance" (
  seed: Int,
  length: Length,
  strategy: Strategy,
) {
  for turn in Run(varied_plan(seed, length: length), strategy).turns {
    told = List.filled_by(turn.steps.size, index => narrate(turn, index))
    expect told.all(remark => remark.detail.ends_with("."))
    if turn.operation.verb is not :find { continue }
    entry = scene_after(turn, 0).table.entry_of(turn.operation.word) else continue
    probes = (entry.distance + 1).with_noun("probe", "probes")
    expect told.last() == Remark("Found “{entry.word}”", "That took {probes}.")
  }
}

test "a table that's just past its limit never seems to be at it" {
  // A size is 4 to 16, doubled. A hundred words never take more than 1,000 slots past their limit.
  sizes = List
    .filled_by(13, index => 4 + index)
    .flat_map(first => List.filled_by(8, doublings => first << doublings))
  for size in sizes.filter(it => it <= 1000) {
    for limit in 10..=100 {
      words = size * limit / 100 + 1

      // Beyond 400 slots, a sequence is only long enough to pass the low limits.
      if size > 400 and words > max_operations { continue }
      shown = percent(words, size)
      expect shown.strip_suffix("%")?.to_float() is some(figure) and figure > F64(limit)
    }
  }
}

test "the last slot of a lap isn't said to lead to another" {
  told = story(run_text("add a b c d e f g h; find p", :linear, limit: 100))
  expect told[8] == "Not this one: Slot 7 holds “g”, not “p”. No slot is left to try."
  expect told[9].starts_with("A whole lap")
}

test "a search is said to go on just when its next step is a probe" {
  set_time_limit(2m)
  for whole in small_world(each_strategy()) {
    turn = whole.turns[whole.turns.size - 1]
    for index, step in turn.steps {
      if step is not :pass_word(_) | :pass_marker(_) { continue }
      detail = narrate(turn, index).detail
      promises = ["Follow the chain", "Try the next slot", "Wrap around", "the search goes on"]
      expect promises.count(promise => detail.contains(promise))
        == count_probes([turn.steps[index + 1]])
    }
  }
}
