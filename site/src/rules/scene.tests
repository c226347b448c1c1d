import ./hash_table { LimitPercent }
import ./plan { Plan, Verb, read_operations }
import ./plans { Length, Pick, crowded_plan, small_world, varied_plan }
import ./run { Run }
import ./slots { Strategy }

fn in_order(board: Board) -> Board {
  entries = board.entries.sorted_by(entry => (entry.spot.slot, entry.spot.link))
  Board { ..board, entries, markers: board.markers.sorted() }
}

// This is what has to be true of every operation's playback.
fn check_playback(whole: Run, index: Int) {
  turn = whole.turns[index]
  scenes = List.filled_by(turn.steps.size + 1, done => scene_after(turn, done))
  for done, scene in scenes { check_words(turn, turn.steps[..done], scene) }

  // It ends at the table that the operation really made.
  ending = scenes[turn.steps.size]
  expect in_order(ending.board) == board_of(whole.table_after(index + 1).slots)
  expect ending.hand is none and ending.old_board is none
}

// Each stored word is to be seen exactly once. The operation's own word becomes one of those at the
// step that puts it down, and stops being one at the step that takes it out.
fn check_words(turn: Turn, played: [Step], scene: Scene) {
  own = turn.operation.word
  is_put_down = played.any(step => step is :place(_) | :swap(_))
  is_taken_out = played.any(step => step is :take_out(_) | :leave_marker(_))
  var stored = turn.start.slots.entries().map(entry => entry.word)
  if is_put_down { stored.push(own) }
  if is_taken_out { stored.retain(word => word != own) }

  var seen = scene.board.entries.map(entry => entry.word), sought: Text? = none
  if scene.old_board is some(smaller) { seen.append(smaller.entries.map(entry => entry.word)) }
  if scene.hand is some(hand) {
    if hand.is_displaced { seen.push(hand.word) } else { sought = hand.word }
  }

  expect seen.sorted() == stored.sorted() and seen.count(word => word == own) <= 1
  expect scene.word_count() == stored.size

  // Until then it's in hand, except that it waits out of sight while the table grows.
  is_waiting = played.last() is none | some(:grow(_) | :move(_, _, _) | :drop_old_table)
  is_over = is_put_down or is_taken_out or played.last() is some(:finish(_))
  expect sought == if is_waiting or is_over { none } else { some(own) }
}

test "the playback is true to a small, crowded table" (
  choices: List<(Verb, Pick)>,
  limit: LimitPercent,
  strategy: Strategy,
) {
  whole = Run(crowded_plan(choices, limit), strategy)
  for index in 0..whole.turns.size { check_playback(whole, index) }
}

test "the playback is true to the table, for varied words and settings" (
  seed: Int,
  length: Length,
  strategy: Strategy,
) {
  whole = Run(varied_plan(seed, length: length), strategy)
  for index in 0..whole.turns.size { check_playback(whole, index) }
}

test "the playback is true to every table that five words can make in four slots" {
  for whole in small_world(each(Strategy.chaining, :linear, :robin_hood)) {
    check_playback(whole, whole.turns.size - 1)
  }
}

test "while the table grows, one word moves in each step" {
  growing = Plan { operations: read_operations("add cat pig ram elm"), slot_count: 4 }
  turn = Run(growing, each(Strategy.chaining, :linear, :robin_hood)).turns[3]
  var waiting = List<Int>()
  for done in 0..=turn.steps.size {
    if scene_after(turn, done).old_board is some(smaller) { waiting.push(smaller.entries.size) }
  }

  expect waiting == [3, 2, 1, 0]
}
