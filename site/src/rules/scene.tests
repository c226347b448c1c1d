import ./hash_table { LimitPercent }
import ./helpers { each_strategy, in_order, run_text }
import ./plan { Verb }
import ./run { Run }
import ./slots { Strategy }
import ./steps { count_probes }
import ./test_inputs { Length, Pick, churning_plan, crowded_plan, small_world, varied_plan }

// This is what has to be true of every operation's playback.
fn check_playback(whole: Run, index: Int) {
  turn = whole.turns[index]
  scenes = List.filled_by(turn.steps.size + 1, done => scene_after(turn, done))
  for done, scene in scenes { check_words(turn, turn.steps[..done], scene) }
  for done, step in turn.steps {
    check_step(step, scenes[done], scenes[done + 1])
    sought = if step is :move(moved, _, _) { moved } else { turn.operation.word }
    check_trail(scenes[done + 1], sought, turn.start.slots is :chaining(_))
    check_subject(step, sought, scenes[done], scenes[done + 1])
  }

  // The turn and its scenes agree on why the words move, and it's growth just if the size changes.
  for scene in scenes {
    if scene.moving is some(moving) { expect moving.rehash == turn.rehash() }
  }

  expect (turn.rehash() == :growth)
    == (whole.table_after(index + 1).slots.slot_count() > turn.start.slots.slot_count())

  // It ends at the table that the operation really made.
  ending = scenes[turn.steps.size]
  expect in_order(ending.table) == shown_table_of(whole.table_after(index + 1).slots)
  expect ending.hand is none and ending.moving is none
}

// Each stored word is to be seen exactly once. The operation's own word becomes one of those at the
// step that puts it down, and stops being one at the step that takes it out.
fn check_words(turn: Turn, played: [Step], scene: Scene) {
  own = turn.operation.word
  is_put_down = played.any(step => step is :place(_) | :swap(_))
  is_taken_out = played.any(step => step is :take_out(_) | :leave_marker(_))
  var stored = turn.start.slots.entries().map(entry => entry.word)
  if is_put_down { stored.push(own) }
  if is_taken_out { stored.retain(word => word != own) }

  var seen = scene.table.entries.map(entry => entry.word), sought: Text? = none
  if scene.moving?.old_table is some(source) {
    seen.append(source.entries.map(entry => entry.word))
  }

  if scene.hand is some(hand) {
    if hand.is_displaced { seen.push(hand.word) } else { sought = hand.word }
  }

  expect seen.sorted() == stored.sorted() and seen.count(word => word == own) <= 1
  expect scene.word_count() == stored.size

  // Until then it's in hand, except that it waits out of sight while the table grows.
  is_waiting = played.last() is none | some(:grow(_) | :move(_, _, _) | :drop_old_table)
  is_over = is_put_down or is_taken_out or played.last() is some(:finish(_))
  expect sought == if is_waiting or is_over { none } else { some(own) }
}

// What a step says that it met or did is what the scenes on each side of it show.
fn check_step(step: Step, was: Scene, now: Scene) {
  (table, held) = (was.table, was.hand?.word else "")
  match step {
    :go_home(slot) =>
      expect now.home() == slot and slot == home_of(now.hand?.word else "", table.slot_count)
    :pass_word(spot) => expect table.entry_at(spot) is some(entry) and entry.word != held
    :meet_word(spot) | :take_out(spot) => expect table.entry_of(held)?.spot == spot
    :meet_empty(spot) => expect table.entry_at(spot) is none and not table.markers.has(spot.slot)
    :pass_marker(slot) => expect table.markers.has(slot)
    :meet_richer(slot) | :swap(slot) => expect table.entry_at(Spot { slot }) is some(entry)
      and entry.distance < table.distance(held, entry.spot)
    :finish_lap => expect was.trail.size == table.slot_count
    :place(spot) => expect was.trail.first_where(passed => table.entry_at(passed) is none) == spot
    :leave_marker(slot) => expect table.entry_of(held)?.spot == Spot { slot }
    :shift_back(from, to) => expect from == (to + 1) % table.slot_count
    :stop_shifting(slot) => expect (table.entry_at(Spot { slot })?.distance else 0) == 0
    :grow(slot_count) =>
      expect now.moving?.old_table == table and slot_count == 2 * table.slot_count
    :rebuild(markers, empty) => {
      expect now.moving?.old_table == table
        and now.table == ShownTable { slot_count: table.slot_count }
      expect markers == table.markers.size and empty == was.empty_count() and markers > empty
    }
    :move(word, from, _) => {
      expect was.moving?.old_table is some(source)
        and source.entries.all(entry => entry.spot.slot >= from)
      expect was.moving?.old_table.entry_of(word)?.spot.slot == from
      expect now.table.entries.size == table.entries.size + 1
      expect now.table.entry_of(word) is some(entry) and now.focus == entry.spot
    }
    :drop_old_table => expect was.moving?.old_table.entries.size == 0
    :have_room | :finish(_) => expect now.table == table
  }

  // Each probe that's counted is drawn, and no other.
  is_new_trail = step is :go_home(_) | :grow(_) | :rebuild(_, _) | :move(_, _, _) | :drop_old_table
  expect now.trail.size == count_probes([step]) + if is_new_trail { 0 } else { was.trail.size }
}

// The probes go on from home one at a time, and the word in hand keeps up with them.
fn check_trail(scene: Scene, sought: Str, is_chained: Bool) {
  home = home_of(sought, scene.table.slot_count)
  for far, spot in scene.trail {
    slot = (home + far) % scene.table.slot_count
    expect spot == if is_chained { Spot { slot: home, link: far } } else { Spot { slot } }
  }

  if scene.hand is some(hand) { expect hand.slot == (scene.trail.last()?.slot else home) }
}

// The home that's labeled is that of the word in hand, or just put down, or else of the one sought.
fn check_subject(step: Step, sought: Str, was: Scene, now: Scene) {
  match step {
    :grow(_) | :rebuild(_, _) | :drop_old_table => expect now.subject is none
    :place(_) => expect now.subject == was.hand?.word
    else => expect now.subject == (now.hand?.word else sought)
  }
}

test "the playback is true to a small, crowded table" (
  choices: List<(Verb, Pick)>,
  limit: LimitPercent,
  strategy: Strategy,
) {
  whole = Run(crowded_plan(choices, limit), strategy)
  for index in 0..whole.turns.size { check_playback(whole, index) }
}

test "the playback is true to the table, for varied words and settings" (
  seed: Int,
  length: Length,
  strategy: Strategy,
) {
  whole = Run(varied_plan(seed, length: length), strategy)
  for index in 0..whole.turns.size { check_playback(whole, index) }
}

test "the playback is true to every table that five words can make in four slots" {
  for whole in small_world(each_strategy()) { check_playback(whole, whole.turns.size - 1) }
}

test "the playback is true to a table that's often rebuilt" (seed: Int, length: Length) {
  whole = Run(churning_plan(seed, length: length), :linear)
  for index in 0..whole.turns.size { check_playback(whole, index) }
}

test "the playback is true to every small table with rebuilding on" {
  for whole in small_world(:linear, clears_markers: true) {
    check_playback(whole, whole.turns.size - 1)
  }
}

test "while the table grows, one word moves in each step" {
  turn = run_text("add cat pig ram elm", each_strategy(), slot_count: 4).turns[3]
  var waiting = List<Int>()
  for done in 0..=turn.steps.size {
    if scene_after(turn, done).moving?.old_table is some(smaller) {
      waiting.push(smaller.entries.size)
    }
  }

  expect waiting == [3, 2, 1, 0]
}
