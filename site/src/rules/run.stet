// Runs a whole plan ahead of time, so that the page can go to any step, forward or back.
import ./hash_table { HashTable, LimitPercent, slots_needed }
import ./hashing { home_of }
import ./plan { Operation, Plan }
import ./slots { Strategy }
import ./steps { Entry, Rehash, Step, probes_in, rebuilds_in }

// One operation, with the table that it began with and the steps that it took.
pub data Turn { operation: Operation, start: HashTable, steps: List<Step> }

// Why this operation moves every word, if it does. No operation has both reasons.
pub fn Turn.rehash(self) -> Rehash? {
  claim (result == :rebuild) == (rebuilds_in(@steps) > 0)

  if @steps.any(step => step is :rebuild(_, _)) { return :rebuild }
  if @steps.any(step => step is :grow(_)) { :growth } else { none }
}

// Other files can't make or change one, so the claims of `Run.new` hold for any that the page has.
pub type Run { pub readonly turns: List<Turn>, pub readonly end: HashTable }

// Whether these operations add the word, and don't remove it afterward.
spec fn is_kept(operations: [Operation], word: Str) -> Bool {
  latest = operations.last() else return false
  if latest.word == word and latest.verb is not :find { return latest.verb is :add }
  is_kept(operations[..operations.size - 1], word)
}

spec fn holds_just(words: HashTable, operations: [Operation]) -> Bool {
  every word: Text { words.slots.copies(word) == Int(is_kept(operations, word)) }
}

spec fn is_insertion(turn: Turn) -> Bool {
  turn.operation.verb is :add and turn.start.slots.copies(turn.operation.word) == 0
}

spec fn slots_needed_after(turn: Turn, limit: LimitPercent) -> Int {
  size = turn.start.slots.slot_count()
  words = turn.start.slots.word_count() + 1
  would_pass = words * 100 > limit * size
  if is_insertion(turn) and would_pass { slots_needed(words, size, limit) } else { size }
}

// Without a rebuild, the operation would leave more markers than empty slots. Growing leaves none.
spec fn would_clog(turn: Turn, limit: LimitPercent) -> Bool {
  (slots, word) = (turn.start.slots, turn.operation.word)
  match turn.operation.verb {
    :add => is_insertion(turn)
      and slots_needed_after(turn, limit) == slots.slot_count()
      and slots.clogs_by_adding(word)
    :remove => slots.copies(word) > 0 and slots.clogs_by_removing()
    :find => false
  }
}

pub fn Run.new(plan: Plan, strategy: Strategy) -> Run {
  // It runs the operations that were asked for, in order, on the table that was asked for.
  claim result.turns.size == plan.operations.size
  claim every index, turn in result.turns { turn.operation == plan.operations[index] }
  claim result.table_after(0).slots.slot_count() == plan.slot_count
  claim every done in 0..=plan.operations.size {
    result.table_after(done).slots.strategy() == strategy
      and result.table_after(done).limit == plan.limit
      and result.table_after(done).clears_markers == plan.clears_markers
  }

  // After every operation, each word that was added and not removed is there once, and no other is.
  claim every done in 0..=plan.operations.size {
    holds_just(result.table_after(done), plan.operations[..done])
  }

  // An operation finds its word just if that was added and not removed, whatever became of others.
  claim every index, turn in result.turns {
    turn.steps.last() == :finish(is_kept(plan.operations[..index], turn.operation.word))
  }

  // The table doubles while an insertion would pass the chosen limit, and else keeps its size.
  claim every index, turn in result.turns {
    result.table_after(index + 1).slots.slot_count() == slots_needed_after(turn, plan.limit)
  }

  // No table is past the chosen limit, even one that began with no room for a word.
  claim every done in 0..=plan.operations.size {
    slots = result.table_after(done).slots
    slots.word_count() * 100 <= plan.limit * slots.slot_count()
  }

  // With rebuilding on, markers never outnumber empty slots after an operation.
  claim every done in 0..=plan.operations.size {
    if plan.clears_markers { not result.table_after(done).slots.is_clogged() }
  }

  // The table is rebuilt, once, just when they otherwise would, and never with rebuilding off.
  claim every turn in result.turns {
    rebuilds_in(turn.steps) == Int(plan.clears_markers and would_clog(turn, plan.limit))
  }

  // A rebuild keeps the size, and leaves no marker.
  claim every index, turn in result.turns {
    later = result.table_after(index + 1).slots
    if rebuilds_in(turn.steps) > 0 {
      later.slot_count() == turn.start.slots.slot_count() and later.marker_count() == 0
    }
  }

  // A new word that fits joins the end of its chain, or reuses the first marker that it passed, or
  // displaces only richer words. A rebuild may then move it. `put_new` claims the same of each
  // move.
  claim every index, turn in result.turns {
    later = result.table_after(index + 1).slots
    is_same_size = later.slot_count() == turn.start.slots.slot_count()
    if is_insertion(turn) and is_same_size and rebuilds_in(turn.steps) == 0 {
      later.has_placed(turn.operation.word, turn.start.slots)
    }
  }

  // Finding a stored word takes one probe more than its distance.
  claim every turn in result.turns {
    every entry: Entry {
      if turn.operation.verb is :find
          and turn.operation.word == entry.word
          and turn.start.slots.has_entry(entry) {
        probes_in(turn.steps) == entry.distance + 1
      }
    }
  }

  // Looking for any other takes just the probes that the figure "Miss" counts for its home.
  claim every turn in result.turns {
    (slots, word) = (turn.start.slots, turn.operation.word)
    if turn.operation.verb is :find and slots.copies(word) == 0 {
      probes_in(turn.steps) == slots.miss_probes(home_of(word, slots.slot_count()))
    }
  }

  claim terminates
  claim never panics

  var words = HashTable(strategy, plan.slot_count, plan.limit, clears_markers: plan.clears_markers)
  var turns = List<Turn>()
  for operation in plan.operations {
    start = copy words
    var steps = List<Step>()
    was_there = match operation.verb {
      :add => not words.add(operation.word, edit steps)
      :find => words.find(operation.word, edit steps)
      :remove => words.remove(operation.word, edit steps)
    }

    steps.push(:finish(was_there))
    turns.push(Turn { operation, start, steps })
  }

  Run { turns, end: words }
}

// The table once this many operations are done.
pub fn Run.table_after(self, done: Size) -> read HashTable {
  require done <= @turns.size
  claim if done < @turns.size { identical(result, @turns[done].start) }
  claim if done == @turns.size { identical(result, @end) }
  claim never panics

  if done < @turns.size { @turns[done].start } else { @end }
}
