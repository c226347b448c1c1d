// Words and plans that only the tests use. A script can't import them from a .tests file.
import random { Rng }
import ./hash_table { LimitPercent }
import ./hashing { home_of }
import ./plan { Operation, Plan, Verb, max_letters, max_operations }
import ./run { Run }
import ./slots { Slots, Strategy }

// The first four have the same hash, and most of the others share homes in a small table.
pub const pool = [
  "AaAa", "AaBB", "BBAa", "BBBB", "cat", "pig", "ram", "elm", "ant", "fox", "cod", "bee",
]

// A word of the pool, by its position.
pub type Pick = Int where 0 <= it < 12

// It begins with several words, since a random sequence would seldom fill a table.
pub fn crowded_plan(choices: [(Verb, Pick)], limit: LimitPercent) -> Plan {
  first = ["ant", "cat", "cod", "pig"].map(word => Operation { verb: :add, word })
  rest = choices.map(((verb, pick)) => Operation { verb, word: pool[pick] })
  Plan { operations: first + rest, slot_count: 4, limit }
}

pub type Length = Int where 0 <= it <= max_operations

// A plan that begins with nothing, and has any settings and words of its own. A shorter one from
// the same seed is its beginning, so a failure shrinks to the operation that's at fault.
pub fn varied_plan(seed: Int, length: Length = max_operations) -> Plan {
  var rng = random.new(seed), operations = List<Operation>()
  slot_count = rng.between(4, 16)
  limit = if rng.chance(0.5) {
    [10, 25, 50, 75, 100, 100][rng.below(6)]
  } else {
    rng.between(10, 100)
  }

  // Some plans mostly add, and grow large. Others remove as much, and fill up with markers.
  share_of_new = 0.15 + 0.85 * rng.float()
  for _ in 0..length {
    verb = Verb.all[rng.below(3)]
    operation = if rng.chance(share_of_new) {
      Operation { verb: :add, word: make_word(edit rng, slot_count) }
    } else if rng.chance(0.8) and rng.choice(operations) is some(earlier) {
      Operation { verb, word: earlier.word }
    } else {
      Operation { verb, word: make_word(edit rng, slot_count) }
    }

    operations.push(operation)
  }

  Plan { operations, slot_count, limit }
}

// A plan that has rebuilding on. It keeps its number of words about level, so markers pile up.
pub fn churning_plan(seed: Int, length: Length = max_operations) -> Plan {
  var rng = random.new(seed), operations = List<Operation>(), stored = List<Text>()
  (slot_count, limit) =
    (rng.between(4, 16), if rng.chance(0.5) { 100 } else { rng.between(10, 100) })
  level = rng.between(1, slot_count + 2)
  for _ in 0..length {
    if stored.size >= level or (not stored.is_empty() and rng.chance(0.4)) {
      at = rng.below(stored.size)
      verb = if rng.chance(0.8) { Verb.remove } else { Verb.all[rng.below(3)] }
      operations.push(Operation { verb, word: stored[at] })
      if verb is :remove { _ = stored.remove(at) }
    } else {
      word = make_word(edit rng, slot_count)
      operations.push(Operation { verb: :add, word })
      stored.push(word)
    }
  }

  Plan { operations, slot_count, limit, clears_markers: true }
}

const letters = ["a", "e", "q", "z", "A", "Z", "0", "9", "-", "_", "'", "’", "é", "я", "語", "𐐀"]

fn make_word(edit rng: Rng, slot_count: Int) -> Text {
  // These pairs have one hash, so words that are made of four collide in any table.
  if rng.chance(0.15) { return spell(edit rng, ["an", "bO", "c0"], 4) }

  // Words whose homes are the last two slots make clusters that wrap round the end.
  lowest_home = if rng.chance(0.2) { 2 * slot_count - 2 } else { 0 }
  loop {
    size = rng.between(1, max_letters)
    word = spell(edit rng, letters, size)
    if home_of(word, 2 * slot_count) >= lowest_home { return word }
  }
}

fn spell(edit rng: Rng, pieces: [Str], count: Int) -> Text {
  List.filled_by(count, _ => "{pieces[rng.below(pieces.size)]}").join("")
}

// One run for each operation on each table of four slots that these words can lead to. That's its
// last operation. Their homes are 2, 2, 3, 3 and 0, and whichever comes fifth grows the table.
pub fn small_world(strategy: Strategy, clears_markers: Bool = false) -> List<Run> {
  var runs = List<Run>(), reached = Set<Slots>(), waiting = Deque<List<Operation>>()
  waiting.push_back([])
  while waiting.pop_front() is some(earlier) {
    for verb in Verb.all {
      for word in ["cat", "bee", "ant", "fox", "cod"] {
        operations = earlier + [Operation { verb, word }]
        whole = Run(Plan { operations, slot_count: 4, limit: 100, clears_markers }, strategy)
        if whole.end.slots.slot_count() == 4 and reached.add(whole.end.slots) {
          waiting.push_back(operations)
        }

        runs.push(whole)
      }
    }
  }

  runs
}

// The words "w1", "w2" and so on, with commas between them.
pub fn numbered_words(count: Int, first: Int = 1) -> Text {
  List.filled_by(count, index => "w{first + index}").join(",")
}
