import ./plan { read_operations }

fn tables_of(whole: Run) -> List<HashTable> {
  List.filled_by(whole.turns.size + 1, done => copy whole.table_after(done))
}

test "each operation says whether its word was there, and only a new word grows the table" {
  operations =
    read_operations("add cat pig cat; remove cat cat; find cat pig; add ram elm; remove ram elm")
  whole = Run(
    Plan { operations, slot_count: 4, limit: 50 },
    each(Strategy.chaining, :linear, :robin_hood),
  )
  expect whole.turns.map(turn => Int(turn.steps.last() == :finish(true)))
    == [0, 0, 1, 1, 0, 0, 1, 0, 0, 1, 1]
  expect tables_of(whole).map(words => words.word_count) == [0, 1, 2, 2, 1, 1, 1, 1, 2, 3, 2, 1]
  expect tables_of(whole).map(words => words.slots.slot_count())
    == [4, 4, 4, 4, 4, 4, 4, 4, 4, 8, 8, 8]
}

test "an empty sequence leaves the table that was asked for" {
  expect tables_of(Run(Plan { slot_count: 5, limit: 33 }, :robin_hood))
    == [HashTable(:robin_hood, 5, 33)]
}
