// Plans for other tests to run.
import random { Rng }
import ./hash_table { LimitPercent }
import ./hashing { home_of }
import ./plan {
  Operation, Plan, Verb, max_letters, max_operations, read_operations, write_operations,
}
import ./run { Run }
import ./slots { Slots, Strategy }

// The first four have the same hash, and most of the others share homes in a small table.
const pool = ["AaAa", "AaBB", "BBAa", "BBBB", "cat", "pig", "ram", "ant", "fox", "cod"]

pub type Pick = Int where 0 <= it < 10

// It begins with several words, since a random sequence would seldom fill a table.
pub fn crowded_plan(choices: [(Verb, Pick)], limit: LimitPercent) -> Plan {
  first = ["ant", "cat", "cod", "pig"].map(word => Operation { verb: :add, word })
  rest = choices.map(((verb, pick)) => Operation { verb, word: pool[pick] })
  Plan { operations: first + rest, slot_count: 4, limit }
}

pub type Length = Int where 0 <= it <= max_operations

// A plan that begins with nothing, and has any settings and words of its own. A shorter one from
// the same seed is its beginning, so a failure shrinks to the operation that's at fault.
pub fn varied_plan(seed: Int, length: Length = max_operations) -> Plan {
  var rng = random.new(seed), operations = List<Operation>()
  slot_count = rng.between(4, 16)
  limit = if rng.chance(0.5) { [25, 50, 75, 100, 100][rng.below(5)] } else { rng.between(25, 100) }

  // Some plans mostly add, and grow large. Others remove as much, and fill up with markers.
  share_of_new = 0.15 + 0.85 * rng.float()
  for _ in 0..length {
    verb = Verb.all[rng.below(3)]
    operation = if rng.chance(share_of_new) {
      Operation { verb: :add, word: make_word(edit rng, slot_count) }
    } else if rng.chance(0.8) and rng.choice(operations) is some(earlier) {
      Operation { verb, word: earlier.word }
    } else {
      Operation { verb, word: make_word(edit rng, slot_count) }
    }

    operations.push(operation)
  }

  Plan { operations, slot_count, limit }
}

const letters = ["a", "e", "q", "z", "A", "Z", "0", "9", "-", "_", "'", "’", "é", "я", "語", "𐐀"]

fn make_word(edit rng: Rng, slot_count: Int) -> Text {
  // These pairs have one hash, so words that are made of four collide in any table.
  if rng.chance(0.15) { return spell(edit rng, ["an", "bO", "c0"], 4) }

  // Words whose homes are the last two slots make clusters that wrap round the end.
  lowest_home = if rng.chance(0.2) { 2 * slot_count - 2 } else { 0 }
  loop {
    size = rng.between(1, max_letters)
    word = spell(edit rng, letters, size)
    if home_of(word, 2 * slot_count) >= lowest_home { return word }
  }
}

fn spell(edit rng: Rng, pieces: [Str], count: Int) -> Text {
  List.filled_by(count, _ => "{pieces[rng.below(pieces.size)]}").join("")
}

// One run for each operation on each table of four slots that these words can lead to. That's its
// last operation. Their homes are 2, 2, 3, 3 and 0, and whichever comes fifth grows the table.
pub fn small_world(strategy: Strategy) -> List<Run> {
  var runs = List<Run>(), reached = Set<Slots>(), waiting = Deque<List<Operation>>()
  waiting.push_back([])
  while waiting.pop_front() is some(earlier) {
    for verb in Verb.all {
      for word in ["cat", "bee", "ant", "fox", "cod"] {
        operations = earlier + [Operation { verb, word }]
        whole = Run(Plan { operations, slot_count: 4, limit: 100 }, strategy)
        if whole.end.slots.slot_count() == 4 and reached.add(whole.end.slots) {
          waiting.push_back(operations)
        }

        runs.push(whole)
      }
    }
  }

  runs
}

test "a varied plan is one that a person could type" (seed: Int, length: Length) {
  operations = varied_plan(seed, length: length).operations
  expect read_operations(write_operations(operations)) == operations
}

test "varied plans reach the cases that are easy to miss" {
  plans = List.filled_by(100, seed => varied_plan(seed))
  expect Set.of(plans.map(it => it.slot_count)).size == 13
  expect Set.of(plans.map(it => it.operations[0].verb)).size == 3

  linear = plans.flat_map(it => Run(it, :linear).turns)
  expect linear.any(turn => turn.start.slots.slot_count() >= 512)
  expect linear.any(turn => turn.steps.has(:finish_lap) and turn.steps.has(:have_room))
  expect linear.any(turn => turn.steps.has(:drop_old_table) and turn.start.slots.markers().size > 1)

  robin = plans.flat_map(it => Run(it, :robin_hood).turns.flat_map(turn => turn.steps))
  expect robin.any(step => step is :shift_back(0, _))
  expect robin.any(
    step => step is :move(_, _, journey) and journey.count(part => part is :swap(_)) > 1
  )
}
