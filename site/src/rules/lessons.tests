// Each lesson has to show what its answer says.
import ./run { Run }
import ./spread { average, farthest }
import ./steps { Spot, count_probes }

fn run_of(title: Str, strategy: Strategy? = none) -> Run {
  lesson = all.first_where(it => it.title == title) else panic("there's no such lesson")
  Run(lesson.start.saved_plan, strategy else lesson.start.strategy)
}

test "a marker is passed, and then reused" {
  turns = run_of("Markers").turns
  expect turns[4].steps.has(:pass_marker(3)) and turns[6].steps.has(:place(Spot { slot: 3 }))
}

test "one word joins two clusters, and a miss then walks them both" {
  expect run_of("Clusters").turns[6..].map(turn => count_probes(turn.steps)) == [1, 8, 8, 10]
}

test "Robin Hood has the same average as linear probing, and a shorter worst case" {
  robin = run_of("Rich and poor").table_after(6).slots.entries()
  linear = run_of("Rich and poor", strategy: :linear).table_after(6).slots.entries()
  expect average(robin) == average(linear) and farthest(robin) == 2 and farthest(linear) == 5
}

test "growing parts ordinary words, but not those with equal hashes" {
  (grown, flooded) = (run_of("Growing").end.slots, run_of("Worst case").end.slots)
  expect grown.slot_count() == 16 and farthest(grown.entries()) == 0
  expect flooded.slot_count() == 8 and farthest(flooded.entries()) == 3
}

test "the last lesson opens at a rebuild, which brings a word home and shortens a miss" {
  expect all.map(lesson => Int(lesson.start.saved_plan.clears_markers)) == [0, 0, 0, 0, 0, 0, 1]
  expect all[1].answer.contains("“{all[6].title}”")
  (whole, opening) = (run_of("Rebuilding"), all[6].start.turn_index)
  expect whole.turns[opening].rehash() == :rebuild
  expect farthest(whole.table_after(opening).slots.entries()) == 3
  expect farthest(whole.table_after(opening + 1).slots.entries()) == 0
  expect whole.turns[8..].map(turn => "{turn.operation.label()} {count_probes(turn.steps)}")
    == ["find jay 4", "find lamb 6", "remove cat 2", "find jay 1", "find lamb 2"]
}
