import ./hash_table { FirstSlotCount, HashTable, LimitPercent }
import ./hashing { home_of }
import ./helpers { each_strategy, run_text }
import ./run { Run }
import ./slots { Strategy }
import ./steps { Spot, Step, count_probes }
import ./test_inputs { Length, small_world, varied_plan }

test "far words share the last bar, but count in full toward the average" {
  entries = [0, 0, 7, 8, 20].map(distance => Entry { word: "a", spot: Spot { slot: 0 }, distance })
  expect bar_counts(entries) == [2, 0, 0, 0, 0, 0, 0, 1, 2]
  expect farthest(entries) == 20 and average(entries) == 7.0
}

// Miss in chaining, linear probing and Robin Hood.
fn misses(text: Str, slot_count: FirstSlotCount = 8, limit: LimitPercent = 75) -> Text {
  runs =
    Strategy.all.map(strategy => run_text(text, strategy, slot_count: slot_count, limit: limit))
  runs.map(whole => "{average_miss(whole.end.slots)}").join(" ")
}

expect misses("") == "1.00 1.00 1.00"
expect misses("add a i q c") == "1.50 2.25 2.00"
expect misses("add a b c d; remove a b c; add e f g h; remove e f g") == "1.25 8.00 1.25"
expect misses("add c g a b", slot_count: 4, limit: 100) == "2.00 4.00 2.25"

// These are 1.125, and with 40 slots 1.025.
expect misses("add a") == "1.13 1.13 1.13"
expect misses("add a b c d e f; remove b c d e f", slot_count: 10, limit: 25) == "1.03 1.53 1.03"

// Really looks for a word from each home. No word that's stored begins with "?".
fn check_misses(words: HashTable) {
  size = words.slots.slot_count()
  for code in 256..256 + size {
    absent = "?{Char.of(code) else panic("that isn't a character")}"
    var steps = List<Step>()
    expect not words.find(absent, edit steps)
    expect count_probes(steps) == words.slots.miss_probes(home_of(absent, size))
  }
}

test "a miss costs what Find takes, from every home" (
  seed: Int,
  length: Length,
  strategy: Strategy,
) {
  check_misses(Run(varied_plan(seed, length: length), strategy).end)
}

test "a miss costs what Find takes in every small table, even a full one" {
  for whole in small_world(each_strategy()) { check_misses(whole.end) }
}
