import ./hash_table { FirstSlotCount, LimitPercent }
import ./hashing { hash_of }
import ./plan { read_operations }
import ./plans { Length, churning_plan }
import ./spread { average_miss }
import ./steps { count_probes }

fn tables_of(whole: Run) -> List<HashTable> {
  List.filled_by(whole.turns.size + 1, done => copy whole.table_after(done))
}

test "each operation says whether its word was there, and only a new word grows the table" {
  operations =
    read_operations("add cat pig cat; remove cat cat; find cat pig; add ram elm; remove ram elm")
  whole = Run(
    Plan { operations, slot_count: 4, limit: 50 },
    each(Strategy.chaining, :linear, :robin_hood),
  )
  expect whole.turns.map(turn => Int(turn.steps.last() == :finish(true)))
    == [0, 0, 1, 1, 0, 0, 1, 0, 0, 1, 1]
  expect tables_of(whole).map(words => words.word_count) == [0, 1, 2, 2, 1, 1, 1, 1, 2, 3, 2, 1]
  expect tables_of(whole).map(words => words.slots.slot_count())
    == [4, 4, 4, 4, 4, 4, 4, 4, 4, 8, 8, 8]
}

test "an empty sequence leaves the table that was asked for" {
  expect tables_of(Run(Plan { slot_count: 5, limit: 33 }, :robin_hood))
    == [HashTable(:robin_hood, 5, 33)]
}

// The hash of "a" is 97, of "b" 98, and so on.
fn rebuilding(text: Str, slot_count: FirstSlotCount = 8, limit: LimitPercent = 75) -> Run {
  Run(Plan { operations: read_operations(text), slot_count, limit, clears_markers: true }, :linear)
}

fn causes(whole: Run) -> List<Text> {
  whole.turns.filter(turn => turn.rebuilds()).map(turn => turn.operation.label())
}

fn moves(turn: Turn) -> Text {
  var words = List<Text>()
  for step in turn.steps {
    if step is :move(word, _, _) { words.push(word) }
  }

  words.join(" ")
}

fn layout(words: HashTable) -> Text {
  var slots: List<Text> = List.filled(words.slots.slot_count(), "_")
  for entry in words.slots.entries() { slots[entry.spot.slot] = entry.word }
  for slot in words.slots.markers() { slots[slot] = "†" }
  "{slots.join("")}, miss {average_miss(words.slots)}"
}

test "an add rebuilds once markers outnumber empty slots, and not at a tie" {
  whole = rebuilding("add a b c d; remove a b c; add e f g h; remove e f g; find x")
  expect causes(whole) == ["add f"] and layout(whole.table_after(8)) == "_†††de__, miss 2.88"
  turn = whole.turns[8]
  expect turn.steps.has(:rebuild(3, 2)) and moves(turn) == "d e f" and count_probes(turn.steps) == 4
  expect turn.steps.last() == :finish(false)
  expect layout(whole.table_after(9)) == "____def_, miss 1.75"
  expect count_probes(whole.turns[14].steps) == 2
}

test "a remove's rebuild brings a word home, but only with the setting on" {
  text = "add a i q y; remove a i q; add e; remove e; find y"
  whole = rebuilding(text)
  turn = whole.turns[8]
  expect causes(whole) == ["remove e"] and turn.steps.has(:rebuild(4, 3))
  expect count_probes(turn.steps) == 2 and turn.steps.last() == :finish(true)
  expect layout(whole.end) == "_y______, miss 1.13" and count_probes(whole.turns[9].steps) == 1

  plain = Run(Plan { operations: read_operations(text) }, :linear)
  expect causes(plain) == [] and count_probes(plain.turns[9].steps) == 4
}

test "a rebuild goes in slot order, even if that sends a word farther from home" {
  whole = rebuilding("add c g a b; remove a", slot_count: 4, limit: 100)
  expect layout(whole.table_after(4)) == "gabc, miss 4.00" and causes(whole) == ["remove a"]
  expect moves(whole.turns[4]) == "g b c" and count_probes(whole.turns[4].steps) == 5
  expect layout(whole.end) == "c_bg, miss 2.50"
}

test "an add that grows the table moves the words once, and doesn't rebuild" {
  whole = rebuilding("add a b; remove a b; add c d e f g", limit: 50)
  expect layout(whole.table_after(8)) == "_††cdef_, miss 3.63" and causes(whole) == []
  expect whole.end.slots.slot_count() == 16 and moves(whole.turns[8]) == "c d e f"
}

test "a table with no words is rebuilt too" {
  whole = rebuilding("add a; remove a; add b; remove b; add c; remove c", slot_count: 5)
  expect causes(whole) == ["remove c"] and moves(whole.turns[5]) == ""
  expect layout(whole.end) == "_____, miss 1.00"
}

test "the setting changes no step of chaining or Robin Hood" (seed: Int, length: Length) {
  chosen = churning_plan(seed, length: length)
  for strategy in [Strategy.chaining, :robin_hood] {
    expect Run(chosen, strategy).turns.map(turn => turn.steps)
      == Run(Plan { ..chosen, clears_markers: false }, strategy).turns.map(turn => turn.steps)
  }
}

fn limited(text: Str, strategy: Strategy, slot_count: FirstSlotCount, limit: LimitPercent) -> Run {
  Run(Plan { operations: read_operations(text), slot_count, limit }, strategy)
}

fn sizes(whole: Run) -> List<Int> { tables_of(whole)[1..].map(words => words.slots.slot_count()) }

fn filled_slots(whole: Run) -> List<Int> { whole.end.slots.entries().map(entry => entry.spot.slot) }

test "a limit of 10% grows the table early, and may be reached exactly" {
  strategy = each(Strategy.chaining, :linear, :robin_hood)
  whole = limited("add a b c d", strategy, 16, 10)
  expect sizes(whole) == [16, 32, 32, 64] and filled_slots(whole) == [33, 34, 35, 36]
  expect count_probes(whole.turns[3].steps) == 5

  exact = limited("add a b c", strategy, 10, 10)
  expect sizes(exact) == [10, 20, 40] and filled_slots(exact) == [17, 18, 19]
}

test "a table with no room for a word keeps its size until one is added" {
  whole = limited("find a; remove a; add a", each(Strategy.chaining, :linear, :robin_hood), 8, 10)
  expect sizes(whole) == [8, 8, 16] and filled_slots(whole) == [1]
  expect count_probes(whole.turns[2].steps) == 2
}

test "under 13%, the first word doubles a table of four slots twice" {
  strategy = each(Strategy.chaining, :linear, :robin_hood)
  for limit in 10..=12 {
    whole = limited("find a; add a; remove a; add b c", strategy, 4, limit)
    steps = whole.turns[1].steps
    expect sizes(whole) == [4, 16, 16, 16, 32] and count_probes(steps) == 3
    expect steps.filter(step => step is :grow(_)) == [:grow(8), :grow(16)]
  }

  expect sizes(limited("add a b", strategy, 4, 13)) == [8, 16]
  expect sizes(limited("add a b", strategy, 5, 10)) == [10, 20]
}

test "a hundred words at 10% take 1,024 slots" {
  words = List.filled_by(100, index => "w{index + 1}").join(" ")
  slots = limited("add {words}", each(Strategy.chaining, :linear, :robin_hood), 16, 10).end.slots
  expect slots.slot_count() == 1024
  expect slots.entries().first_where(entry => entry.word == "w10")?.spot.slot == 214
}

// Sums up each operation's number of steps, its probes, its moves and the table that it leaves.
fn digest_of(whole: Run) -> u32 {
  var digest: u32 = 0
  for index, turn in whole.turns {
    work = "{turn.steps.size} {count_probes(turn.steps)} {moves(turn)}"
    digest = hash_of("{digest} {work} {layout(whole.table_after(index + 1))}")
  }

  digest
}

test "every limit from 25% up runs as it did when that was the lowest" {
  rounds =
    List.filled_by(12, n => "add a{n * n} b{n * 7} c{n}; remove a{n * n} c{n / 2}; find b{n}")
  operations = read_operations(rounds.join(";"))
  var digest: u32 = 0
  for slot_count in 4..=16 {
    for limit in 25..=100 {
      clears_markers = (slot_count + limit) % 2 == 0
      chosen = Plan { operations: copy operations, slot_count, limit, clears_markers }
      for strategy in Strategy.all {
        digest = hash_of("{digest} {digest_of(Run(chosen, strategy))}")
      }
    }
  }

  // This was recorded before the limit could go lower.
  expect digest == 3_788_312_471
}
