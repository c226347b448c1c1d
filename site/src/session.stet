// The plan that's open, and how far through it the person has got.
import router
import extra/undo
import ./address
import ./rules/bookmark { Bookmark }
import ./rules/plan { Operation, Plan, Setting, Verb, check_length }
import ./rules/run { Run, Turn }
import ./rules/scene { Scene, scene_after, shown_table_of }
import ./rules/slots { Strategy }

pub table Speed | label: Str | step_time: Duration | glide_ms: Int {
  slow          | "Slow"     | 3s                  | 600
  normal        | "Normal"   | 1500ms              | 450
  fast          | "Fast"     | 300ms               | 220
}

var opening = address.place_to_open()

pub var open_plan = @opening.saved_plan
pub var strategy = @opening.strategy
pub var speed = Speed.normal
pub var is_playing = false

// The operation that's showing, and its step. Both count from 0.
pub var turn_index = @opening.turn_index
pub var step_index = 0

// Undo brings back a plan, and the place that had been reached in it.
var undo_stack = undo.History<Bookmark>.new()

type Change = limit | other

// This is none if the page has gone to another place since, as by Undo, Back or a lesson.
var latest_change: Change? = none

pub live can_undo = @undo_stack.can_undo()
pub live can_redo = @undo_stack.can_redo()

pub live runs = Strategy.all.map(each_strategy => Run(@open_plan, each_strategy))
pub live shown_run = @runs[Int(@strategy)]

// This is none only when the sequence is empty.
pub live turn: Turn? = @shown_run.turns.get(@turn_index)
pub live last_step = (@turn?.steps.size else 1) - 1

pub live shown_scene = match @turn {
  some(current) => scene_after(current, @step_index + 1)
  none => Scene { table: shown_table_of(@shown_run.end.slots) }
}

pub live is_at_start = @turn_index == 0 and @step_index == 0
pub live is_turn_over = @step_index == @last_step
pub live is_at_end = @is_turn_over and @turn_index + 1 >= @shown_run.turns.size

task play_steps {
  run while @is_playing

  // Each step gets its whole time, however it was reached.
  restart on @speed, @strategy, @turn_index, @step_index

  await sleep(@speed.step_time)
  advance()
  if @is_at_end { @is_playing = false }
}

task keep_address {
  restart on @open_plan, @strategy, @turn_index

  // A link that can't be read is left until something changes, so that it can be mended.
  place = Bookmark { ..current_place(), step_index: 0 }
  if place != address.place_to_open() { save_address() }
}

task follow_back_and_forward {
  restart on router.url

  if router.arrival is :back_forward { go_to(address.place_to_open()) }
}

// Undo and Redo write over the present entry of the browser's history, so they only take back what
// was done since coming to it. The next entry may have the same address, or be on another site.
task forget_changes_on_leaving {
  loop {
    await Window.wait_for(["popstate", "pagehide"])
    @undo_stack.clear()
  }
}

pub fn save_address() { address.write_place(current_place()) }

fn advance() {
  if @is_at_end { return }
  if @is_turn_over { (@turn_index, @step_index) = (@turn_index + 1, 0) } else { @step_index += 1 }
}

// At the end, this plays the sequence again from its start.
pub fn play_or_pause() {
  if @turn is none { return }
  should_play = not @is_playing
  if should_play and @is_at_end { go_to_turn(0) }
  @is_playing = should_play
}

// Moving by hand always pauses.
pub fn go_to_turn(index: Int) { (@turn_index, @step_index, @is_playing) = (index, 0, false) }

pub fn go_to_step(index: Int) {
  (@step_index, @is_playing) = (index.clamp(0, @last_step), false)
}

pub fn step_forward() {
  @is_playing = false
  advance()
}

pub fn step_back() {
  if @step_index > 0 or @turn_index == 0 { return go_to_step(@step_index - 1) }
  go_to_turn(@turn_index - 1)
  go_to_step(@last_step)
}

// Goes to the end of this operation, or if it's there already, of the next.
pub fn skip_forward() {
  if @is_turn_over { advance() }
  go_to_step(@last_step)
}

// Goes to the start of this operation, or if it's there already, of the one before.
pub fn skip_back() {
  go_to_turn(if @step_index > 0 { @turn_index } else { max(@turn_index - 1, 0) })
}

pub fn choose_speed(chosen: Speed) { @speed = chosen }

pub fn choose_strategy(chosen: Strategy) {
  if chosen != @strategy { rerun(@open_plan, chosen) }
}

pub fn choose(setting: Setting) {
  // Of the three controls, only a size's button can be used to choose what's already chosen.
  if setting == :slot_count(@open_plan.slot_count) { return }
  remember(change: if setting is :limit(_) { :limit } else { :other })
  rerun(@open_plan.with_setting(setting), @strategy)
}

// In another table the same operation takes other steps, so it starts again unless it was over.
fn rerun(changed: Plan, chosen: Strategy) {
  was_over = @is_turn_over
  (@open_plan, @strategy, @step_index) = (changed, chosen, 0)
  if was_over { @step_index = @last_step }
}

// Puts operations at the end of the sequence, and plays them. It fails if there would be too many.
pub fn append(verb: Verb, words: [Text]) {
  first = @open_plan.operations.size
  check_length(first + words.size)
  remember()
  @open_plan.operations.append(words.map(word => Operation { verb, word }))
  go_to_turn(first)
  @is_playing = true
}

pub fn delete_operation(index: Int) {
  remember()
  _ = @open_plan.operations.remove(index)
  is_past_end = @turn_index == @open_plan.operations.size
  go_to_turn(if index < @turn_index or is_past_end { max(@turn_index - 1, 0) } else { @turn_index })
}

pub fn replace_operations(operations: List<Operation>) {
  open(Bookmark {
    saved_plan: Plan { ..@open_plan, operations },
    strategy: @strategy,
    turn_index: 0,
  })
}

// Undo doesn't outlast a reload, so a plan that's replaced is left in the browser's history too.
pub fn open(place: Bookmark) {
  if place.saved_plan != @open_plan {
    address.step_to(place)
    remember()
  }

  go_to(place)
}

pub fn undo_change() {
  var place = current_place()
  if @undo_stack.undo(edit place) { go_to(place) }
}

pub fn redo_change() {
  var place = current_place()
  if @undo_stack.redo(edit place) { go_to(place) }
}

fn go_to(place: Bookmark) {
  (@open_plan, @strategy) = (place.saved_plan, place.strategy)
  (@turn_index, @step_index) = (place.turn_index, place.step_index)
  (@is_playing, @latest_change) = (false, none)
}

// Changes of the limit in a row share one Undo, since a drag of the slider makes many.
fn remember(change: Change = :other) {
  place = current_place()
  if not (change is :limit and @latest_change == :limit) { @undo_stack.record(place) }
  @latest_change = change
}

fn current_place() -> Bookmark {
  Bookmark {
    saved_plan: @open_plan,
    strategy: @strategy,
    turn_index: @turn_index,
    step_index: @step_index,
  }
}
