// The hash of "a" is 97, of "b" 98, and so on.
import ./hashing { hash_of }
import ./helpers { each_strategy, run_text }
import ./plan { read_operations }
import ./spread { average_miss }
import ./steps { count_probes }
import ./test_inputs { Length, churning_plan, numbered_words }

fn tables_of(whole: Run) -> List<HashTable> {
  List.filled_by(whole.turns.size + 1, done => copy whole.table_after(done))
}

test "each operation says whether its word was there, and only a new word grows the table" {
  text = "add cat pig cat; remove cat cat; find cat pig; add ram elm; remove ram elm"
  whole = run_text(text, each_strategy(), slot_count: 4, limit: 50)
  expect whole.turns.map(turn => Int(turn.steps.last() == :finish(true)))
    == [0, 0, 1, 1, 0, 0, 1, 0, 0, 1, 1]
  expect tables_of(whole).map(words => words.word_count) == [0, 1, 2, 2, 1, 1, 1, 1, 2, 3, 2, 1]
  expect tables_of(whole).map(words => words.slots.slot_count())
    == [4, 4, 4, 4, 4, 4, 4, 4, 4, 8, 8, 8]
}

test "an empty sequence leaves the table that was asked for" {
  expect tables_of(Run(Plan { slot_count: 5, limit: 33 }, :robin_hood))
    == [HashTable(:robin_hood, 5, 33)]
}

fn causes(whole: Run) -> List<Text> {
  whole.turns.filter(turn => turn.rehash() == :rebuild).map(turn => turn.operation.label())
}

fn moves(turn: Turn) -> Text {
  var words = List<Text>()
  for step in turn.steps {
    if step is :move(word, _, _) { words.push(word) }
  }

  words.join(" ")
}

fn layout(words: HashTable) -> Text {
  var slots: List<Text> = List.filled(words.slots.slot_count(), "_")
  for entry in words.slots.entries() { slots[entry.spot.slot] = entry.word }
  for slot in words.slots.markers() { slots[slot] = "†" }
  "{slots.join("")}, miss {average_miss(words.slots)}"
}

test "an add rebuilds once markers outnumber empty slots, and not at a tie" {
  text = "add a b c d; remove a b c; add e f g h; remove e f g; find x"
  whole = run_text(text, :linear, clears_markers: true)
  expect causes(whole) == ["add f"] and layout(whole.table_after(8)) == "_†††de__, miss 2.88"
  turn = whole.turns[8]
  expect turn.steps.has(:rebuild(3, 2)) and moves(turn) == "d e f" and count_probes(turn.steps) == 4
  expect turn.steps.last() == :finish(false)
  expect layout(whole.table_after(9)) == "____def_, miss 1.75"
  expect count_probes(whole.turns[14].steps) == 2
}

test "a remove's rebuild brings a word home, but only with the setting on" {
  text = "add a i q y; remove a i q; add e; remove e; find y"
  whole = run_text(text, :linear, clears_markers: true)
  turn = whole.turns[8]
  expect causes(whole) == ["remove e"] and turn.steps.has(:rebuild(4, 3))
  expect count_probes(turn.steps) == 2 and turn.steps.last() == :finish(true)
  expect layout(whole.end) == "_y______, miss 1.13" and count_probes(whole.turns[9].steps) == 1

  plain = run_text(text, :linear)
  expect causes(plain) == [] and count_probes(plain.turns[9].steps) == 4
}

test "a rebuild goes in slot order, even if that sends a word farther from home" {
  whole =
    run_text("add c g a b; remove a", :linear, slot_count: 4, limit: 100, clears_markers: true)
  expect layout(whole.table_after(4)) == "gabc, miss 4.00" and causes(whole) == ["remove a"]
  expect moves(whole.turns[4]) == "g b c" and count_probes(whole.turns[4].steps) == 5
  expect layout(whole.end) == "c_bg, miss 2.50"
}

test "an add that grows the table moves the words once, and doesn't rebuild" {
  whole = run_text("add a b; remove a b; add c d e f g", :linear, limit: 50, clears_markers: true)
  expect layout(whole.table_after(8)) == "_††cdef_, miss 3.63" and causes(whole) == []
  expect whole.end.slots.slot_count() == 16 and moves(whole.turns[8]) == "c d e f"
}

test "a table with no words is rebuilt too" {
  text = "add a; remove a; add b; remove b; add c; remove c"
  whole = run_text(text, :linear, slot_count: 5, clears_markers: true)
  expect causes(whole) == ["remove c"] and moves(whole.turns[5]) == ""
  expect layout(whole.end) == "_____, miss 1.00"
}

test "the setting changes no step of chaining or Robin Hood" (seed: Int, length: Length) {
  chosen = churning_plan(seed, length: length)
  for strategy in [Strategy.chaining, :robin_hood] {
    expect Run(chosen, strategy).turns.map(turn => turn.steps)
      == Run(Plan { ..chosen, clears_markers: false }, strategy).turns.map(turn => turn.steps)
  }
}

fn sizes(whole: Run) -> List<Int> { tables_of(whole)[1..].map(words => words.slots.slot_count()) }

fn filled_slots(whole: Run) -> List<Int> { whole.end.slots.entries().map(entry => entry.spot.slot) }

test "a limit of 10% grows the table early, and may be reached exactly" {
  strategy = each_strategy()
  whole = run_text("add a b c d", strategy, slot_count: 16, limit: 10)
  expect sizes(whole) == [16, 32, 32, 64] and filled_slots(whole) == [33, 34, 35, 36]
  expect count_probes(whole.turns[3].steps) == 5

  exact = run_text("add a b c", strategy, slot_count: 10, limit: 10)
  expect sizes(exact) == [10, 20, 40] and filled_slots(exact) == [17, 18, 19]
}

test "a table with no room for a word keeps its size until one is added" {
  whole = run_text("find a; remove a; add a", each_strategy(), limit: 10)
  expect sizes(whole) == [8, 8, 16] and filled_slots(whole) == [1]
  expect count_probes(whole.turns[2].steps) == 2
}

test "under 13%, the first word doubles a table of four slots twice" {
  strategy = each_strategy()
  for limit in 10..=12 {
    whole = run_text("find a; add a; remove a; add b c", strategy, slot_count: 4, limit: limit)
    steps = whole.turns[1].steps
    expect sizes(whole) == [4, 16, 16, 16, 32] and count_probes(steps) == 3
    expect steps.filter(step => step is :grow(_)) == [:grow(8), :grow(16)]
  }

  expect sizes(run_text("add a b", strategy, slot_count: 4, limit: 13)) == [8, 16]
  expect sizes(run_text("add a b", strategy, slot_count: 5, limit: 10)) == [10, 20]
}

test "a hundred words at 10% take 1,024 slots" {
  slots =
    run_text("add {numbered_words(100)}", each_strategy(), slot_count: 16, limit: 10).end.slots
  expect slots.slot_count() == 1024
  expect slots.entries().first_where(entry => entry.word == "w10")?.spot.slot == 214
}

// Sums up each operation's number of steps, its probes, its moves and the table that it leaves.
fn digest_of(whole: Run) -> u32 {
  var digest: u32 = 0
  for index, turn in whole.turns {
    work = "{turn.steps.size} {count_probes(turn.steps)} {moves(turn)}"
    digest = hash_of("{digest} {work} {layout(whole.table_after(index + 1))}")
  }

  digest
}

test "one sequence's steps, probes, moves and tables are pinned at each size and limit from 25%" {
  rounds =
    List.filled_by(12, n => "add a{n * n} b{n * 7} c{n}; remove a{n * n} c{n / 2}; find b{n}")
  operations = read_operations(rounds.join(";"))
  var digest: u32 = 0
  for slot_count in 4..=16 {
    for limit in 25..=100 {
      clears_markers = (slot_count + limit) % 2 == 0
      chosen = Plan { operations: copy operations, slot_count, limit, clears_markers }
      for strategy in Strategy.all {
        digest = hash_of("{digest} {digest_of(Run(chosen, strategy))}")
      }
    }
  }

  // This was recorded from a run, so it shows that something has changed, and not what is right.
  expect digest == 3_788_312_471
}
