// Each lesson has to show what its answer says.
import ./run { Run }
import ./spread { average, farthest }
import ./steps { Spot, count_probes }

fn run_of(title: Str, strategy: Strategy? = none) -> Run {
  lesson = all.first_where(it => it.title == title) else panic("there's no such lesson")
  Run(lesson.start.saved_plan, strategy else lesson.start.strategy)
}

test "a marker is passed, and then reused" {
  turns = run_of("Markers").turns
  expect turns[4].steps.has(:pass_marker(3)) and turns[6].steps.has(:place(Spot { slot: 3 }))
}

test "one word joins two clusters, and a miss then walks them both" {
  expect run_of("Clusters").turns[6..].map(turn => count_probes(turn.steps)) == [1, 8, 8, 10]
}

test "Robin Hood has the same average as linear probing, and a shorter worst case" {
  robin = run_of("Rich and poor").table_after(6).slots.entries()
  linear = run_of("Rich and poor", strategy: :linear).table_after(6).slots.entries()
  expect average(robin) == average(linear) and farthest(robin) == 2 and farthest(linear) == 5
}

test "growing parts ordinary words, but not those with equal hashes" {
  (grown, flooded) = (run_of("Growing").end.slots, run_of("Worst case").end.slots)
  expect grown.slot_count() == 16 and farthest(grown.entries()) == 0
  expect flooded.slot_count() == 8 and farthest(flooded.entries()) == 3
}
