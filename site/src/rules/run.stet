// Runs a whole plan ahead of time, so that the page can go to any step, forward or back.
import ./hash_table { HashTable }
import ./plan { Operation, Plan }
import ./slots { Strategy }
import ./steps { Step }

// One operation, with the table that it began with and the steps that it took.
pub data Turn { operation: Operation, start: HashTable, steps: List<Step> }

pub data Run { turns: List<Turn>, end: HashTable }

pub fn Run.new(plan: Plan, strategy: Strategy) -> Run {
  var words = HashTable(strategy, plan.slot_count, plan.limit), turns = List<Turn>()
  for operation in plan.operations {
    start = copy words
    var steps = List<Step>()
    was_there = match operation.verb {
      :add => not words.add(operation.word, edit steps)
      :find => words.find(operation.word, edit steps)
      :remove => words.remove(operation.word, edit steps)
    }

    steps.push(:finish(was_there))
    turns.push(Turn { operation, start, steps })
  }

  Run { turns, end: words }
}

// The table once this many operations are done.
pub fn Run.table_after(self, done: Int) -> read HashTable {
  if done < @turns.size { @turns[done].start } else { @end }
}
