// Plans for other tests to run.
import ./hash_table { LimitPercent }
import ./plan { Operation, Plan, Verb }

// The first four have the same hash, and most of the others share homes in a small table.
const pool = ["AaAa", "AaBB", "BBAa", "BBBB", "cat", "pig", "ram", "ant", "fox", "cod"]

pub type Pick = Int where 0 <= it < 10

// It begins with several words, since a random sequence would seldom fill a table.
pub fn crowded_plan(choices: [(Verb, Pick)], limit: LimitPercent) -> Plan {
  first = ["ant", "cat", "cod", "pig"].map(word => Operation { verb: :add, word })
  rest = choices.map(((verb, pick)) => Operation { verb, word: pool[pick] })
  Plan { operations: first + rest, slot_count: 4, limit }
}
