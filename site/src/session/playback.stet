// The plan that's being played, and how far through it the person has got.
import ../rules/bookmark { Bookmark }
import ../rules/plan { Plan }
import ../rules/run { Run, Turn }
import ../rules/scene { Scene, scene_after, shown_table_of }
import ../rules/slots { Strategy }
import ./address

pub table Speed | label: Str | step_time: Duration | glide_ms: Int {
  slow          | "Slow"     | 3s                  | 600
  normal        | "Normal"   | 1500ms              | 450
  fast          | "Fast"     | 300ms               | 220
}

var opening = address.place_to_open()

pub var open_plan = @opening.saved_plan
pub var strategy = @opening.strategy
pub var speed = Speed.normal
pub var is_playing = false

// The operation that's showing, and its step. Both count from 0.
pub var turn_index = @opening.turn_index
pub var step_index = 0

pub live runs = Strategy.all.map(each_strategy => Run(@open_plan, each_strategy))
pub live shown_run = @runs[Int(@strategy)]

// This is none only when the sequence is empty.
pub live turn: Turn? = @shown_run.turns.get(@turn_index)
pub live last_step = (@turn?.steps.size else 1) - 1

pub live shown_scene = match @turn {
  some(current) => scene_after(current, @step_index + 1)
  none => Scene { table: shown_table_of(@shown_run.end.slots) }
}

pub live is_at_start = @turn_index == 0 and @step_index == 0
pub live is_turn_over = @step_index == @last_step
pub live is_at_end = @is_turn_over and @turn_index + 1 >= @shown_run.turns.size

task play_steps {
  run while @is_playing

  // Each step gets its whole time, however it was reached.
  restart on @speed, @strategy, @turn_index, @step_index

  await sleep(@speed.step_time)
  advance()
  if @is_at_end { @is_playing = false }
}

fn advance() {
  if @is_at_end { return }
  if @is_turn_over { (@turn_index, @step_index) = (@turn_index + 1, 0) } else { @step_index += 1 }
}

pub fn play() { @is_playing = true }

// At the end, this plays the sequence again from its start.
pub fn play_or_pause() {
  if @turn is none { return }
  should_play = not @is_playing
  if should_play and @is_at_end { go_to_turn(0) }
  @is_playing = should_play
}

// Moving by hand always pauses.
pub fn go_to_turn(index: Int) { (@turn_index, @step_index, @is_playing) = (index, 0, false) }

pub fn go_to_step(index: Int) {
  (@step_index, @is_playing) = (index.clamp(0, @last_step), false)
}

pub fn step_forward() {
  @is_playing = false
  advance()
}

pub fn step_back() {
  if @step_index > 0 or @turn_index == 0 { return go_to_step(@step_index - 1) }
  go_to_turn(@turn_index - 1)
  go_to_step(@last_step)
}

// Goes to the end of this operation, or if it's there already, of the next.
pub fn skip_forward() {
  if @is_turn_over { advance() }
  go_to_step(@last_step)
}

// Goes to the start of this operation, or if it's there already, of the one before.
pub fn skip_back() {
  go_to_turn(if @step_index > 0 { @turn_index } else { max(@turn_index - 1, 0) })
}

pub fn choose_speed(chosen: Speed) { @speed = chosen }

pub fn choose_strategy(chosen: Strategy) {
  if chosen != @strategy { rerun(@open_plan, chosen) }
}

// In another table the same operation takes other steps, so it starts again unless it was over.
pub fn rerun(changed: Plan, chosen: Strategy) {
  was_over = @is_turn_over
  (@open_plan, @strategy, @step_index) = (changed, chosen, 0)
  if was_over { @step_index = @last_step }
}

pub fn go_to(place: Bookmark) {
  (@open_plan, @strategy) = (place.saved_plan, place.strategy)
  (@turn_index, @step_index) = (place.turn_index, place.step_index)
  @is_playing = false
}

pub fn current_place() -> Bookmark {
  Bookmark {
    saved_plan: @open_plan,
    strategy: @strategy,
    turn_index: @turn_index,
    step_index: @step_index,
  }
}
