// What the rules' tests share. The inputs that they generate are in test_inputs.stet.
import ./hash_table { FirstSlotCount, LimitPercent }
import ./plan { Plan, read_operations }
import ./run { Run }
import ./scene { ShownTable }
import ./slots { Strategy }

// The test is run once with each strategy.
pub fn each_strategy() -> Strategy { each(Strategy.chaining, :linear, :robin_hood) }

// Runs a sequence such as "add cat pig; remove cat".
pub fn run_text(
  text: Str,
  strategy: Strategy,
  slot_count: FirstSlotCount = 8,
  limit: LimitPercent = 75,
  clears_markers: Bool = false,
) -> Run {
  Run(Plan { operations: read_operations(text), slot_count, limit, clears_markers }, strategy)
}

// Puts the words and the markers in the order of the slots, so that two tables can be compared.
pub fn in_order(table: ShownTable) -> ShownTable {
  entries = table.entries.sorted_by(entry => (entry.spot.slot, entry.spot.link))
  ShownTable { ..table, entries, markers: table.markers.sorted() }
}
