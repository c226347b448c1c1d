// People may copy the Python that the page shows. This runs it beside the page's own code,
// and compares their answers, rebuilds, sizes and slots after every operation.
import exec
import json { Json }
import ../site/src/rules/listing
import ../site/src/rules/plan { Operation, Plan, max_operations }
import ../site/src/rules/run { Run }
import ../site/src/rules/slots { Strategy }
import ../site/src/rules/test_inputs { churning_plan, small_world, varied_plan }

data Trial is Json { strategy: Text, slot_count: Int, limit: Int, operations: List<Text> }

data Request is Json { program: Text, trials: List<Trial> }

// What an operation found, and the table that it left. A slot is its words, or † for a marker.
data Outcome is Json { was_there: Bool, was_rebuilt: Bool, word_count: Int, slots: List<Text> }

fn main() -> u8 {
  for strategy in Strategy.all {
    varied = List.filled_by(200, seed => Run(varied_plan(seed), strategy))
    churning = List.filled_by(200, seed => Run(churning_plan(seed), strategy))
    rebuilding = small_world(strategy, clears_markers: true) + churning
    for runs in [small_world(strategy), varied, filled_tables(strategy), rebuilding] {
      if first_difference(runs) is some(difference) {
        Console.print(difference)
        return 1
      }
    }
  }

  0
}

// The Python compares fractions where the page compares whole numbers, so any one setting could
// round its own way. These fill a table at every limit and first size. The strategies share that
// code, so each takes a third of them.
fn filled_tables(strategy: Strategy) -> List<Run> {
  operations = List.filled_by(max_operations, number => Operation { verb: :add, word: "w{number}" })
  var runs = List<Run>()
  for slot_count in 4..=16 {
    for limit in 10..=100 {
      if Strategy.all[(slot_count + limit) % 3] != strategy { continue }
      runs.push(Run(Plan { operations: copy operations, slot_count, limit }, strategy))
    }
  }

  runs
}

// These runs all have rebuilding on, or all have it off.
fn first_difference(runs: [Run]) -> Text? {
  for batch in runs.chunks(200) {
    trials = batch.map(trial_of)
    answers = ask_python(listing.program(batch[0].end.clears_markers), trials)
    for number, whole in batch {
      for index in 0..whole.turns.size {
        (ours, theirs) = (outcome_of(whole, index), answers[number][index])
        if ours != theirs {
          return "They differ after operation {index + 1} of {json.encode(trials[number])}\n"
            + "The page:   {json.encode(ours)}\nThe Python: {json.encode(theirs)}"
        }
      }
    }
  }

  none
}

fn ask_python(program: Str, trials: List<Trial>) -> List<List<Outcome>> {
  request = json.encode(Request { program, trials })
  reply = exec.output(
    "python3 -B test/run_listing.py",
    options: exec.Start { input_permit: exec.any_input() },
    timeout: 1m,
    input: request.bytes,
  )
  json.decode<List<List<Outcome>>>(reply)
}

fn trial_of(whole: Run) -> Trial {
  first = whole.table_after(0)
  Trial {
    strategy: first.slots.strategy().name,
    slot_count: first.slots.slot_count(),
    limit: first.limit,
    operations: whole.turns.map(turn => turn.operation.label()),
  }
}

fn outcome_of(whole: Run, index: Int) -> Outcome {
  words = whole.table_after(index + 1)
  var slots = List.filled(words.slots.slot_count(), List<Text>())
  for entry in words.slots.entries() { slots[entry.spot.slot].push(entry.word) }
  for slot in words.slots.markers() { slots[slot].push("†") }
  Outcome {
    was_there: whole.turns[index].steps.last() == :finish(true),
    was_rebuilt: whole.turns[index].rehash() == :rebuild,
    word_count: words.word_count,
    slots: slots.map(chain => chain.join(" ")),
  }
}
