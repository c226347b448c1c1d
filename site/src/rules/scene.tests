import ./hash_table { LimitPercent }
import ./plan { Plan, Verb, read_operations }
import ./plans { Pick, crowded_plan }
import ./run { Run }
import ./slots { Strategy }

fn in_order(board: Board) -> Board {
  entries = board.entries.sorted_by(entry => (entry.spot.slot, entry.spot.link))
  Board { ..board, entries, markers: board.markers.sorted() }
}

test "playing an operation's steps ends at the table that it really made" (
  choices: List<(Verb, Pick)>,
  limit: LimitPercent,
  strategy: Strategy,
) {
  whole = Run(crowded_plan(choices, limit), strategy)
  for index, turn in whole.turns {
    scene = scene_after(turn, turn.steps.size)
    expect in_order(scene.board) == board_of(whole.table_after(index + 1).slots)
    expect scene.hand is none and scene.old_board is none
  }
}

test "at every step, each other word is to be seen exactly once" (
  choices: List<(Verb, Pick)>,
  limit: LimitPercent,
  strategy: Strategy,
) {
  for turn in Run(crowded_plan(choices, limit), strategy).turns {
    stored = turn.start.slots.entries().map(entry => entry.word)
    for done in 0..=turn.steps.size {
      scene = scene_after(turn, done)
      var seen = scene.board.entries.map(entry => entry.word)
      if scene.old_board is some(smaller) { seen.append(smaller.entries.map(entry => entry.word)) }
      if scene.hand is some(hand) { seen.push(hand.word) }
      expect seen.filter(word => word != turn.operation.word).sorted()
        == stored.filter(word => word != turn.operation.word).sorted()
    }
  }
}

test "while the table grows, one word moves in each step" {
  growing = Plan { operations: read_operations("add cat pig ram elm"), slot_count: 4 }
  turn = Run(growing, each(Strategy.chaining, :linear, :robin_hood)).turns[3]
  var waiting = List<Int>()
  for done in 0..=turn.steps.size {
    if scene_after(turn, done).old_board is some(smaller) { waiting.push(smaller.entries.size) }
  }

  expect waiting == [3, 2, 1, 0]
}
