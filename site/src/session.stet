// The plan that's open, and how far through it the person has got.
import ./rules/plan { Plan, read_operations }
import ./rules/run { Run, Turn }
import ./rules/scene { Scene, board_of, scene_after }
import ./rules/slots { Strategy }
import ./rules/steps { Step }

const sample =
  read_operations("add cat bee dog ant hen pig; find ram; remove cat; find pig; add elm fox")

pub table Speed | label: Str | step_time: Duration | glide_ms: Int {
  slow          | "Slow"     | 3s                  | 600
  normal        | "Normal"   | 1500ms              | 450
  fast          | "Fast"     | 300ms               | 220
}

pub var open_plan = Plan { operations: sample }
pub var strategy = Strategy.linear
pub var speed = Speed.normal
pub var is_playing = false

// The operation that's showing, and its step. Both count from 0.
pub var turn_index = 0
pub var step_index = 0

pub live runs = Strategy.all.map(each_strategy => Run(@open_plan, each_strategy))
pub live shown_run = @runs[Int(@strategy)]

// This is none only when the sequence is empty.
pub live turn: Turn? = @shown_run.turns.get(@turn_index)
pub live last_step = (@turn?.steps.size else 1) - 1
pub live step: Step? = if @turn is some(current) { current.steps.get(@step_index) } else { none }

pub live shown_scene = match @turn {
  some(current) => scene_after(current, @step_index + 1)
  none => Scene { board: board_of(@shown_run.end.slots) }
}

pub live is_at_start = @turn_index == 0 and @step_index == 0
pub live is_turn_over = @step_index == @last_step
pub live is_at_end = @is_turn_over and @turn_index + 1 >= @shown_run.turns.size

task play_steps {
  run while @is_playing

  // Each step gets its whole time, however it was reached.
  restart on @speed, @strategy, @turn_index, @step_index

  await sleep(@speed.step_time)
  advance()
  if @is_at_end { @is_playing = false }
}

fn advance() {
  if @is_at_end { return }
  if @is_turn_over { (@turn_index, @step_index) = (@turn_index + 1, 0) } else { @step_index += 1 }
}

// At the end, this plays the sequence again from its start.
pub fn play_or_pause() {
  if @turn is none { return }
  should_play = not @is_playing
  if should_play and @is_at_end { go_to_turn(0) }
  @is_playing = should_play
}

// Moving by hand always pauses.
pub fn go_to_turn(index: Int) { (@turn_index, @step_index, @is_playing) = (index, 0, false) }

pub fn go_to_step(index: Int) {
  (@step_index, @is_playing) = (index.clamp(0, @last_step), false)
}

pub fn step_forward() {
  @is_playing = false
  advance()
}

pub fn step_back() {
  if @step_index > 0 or @turn_index == 0 { return go_to_step(@step_index - 1) }
  go_to_turn(@turn_index - 1)
  go_to_step(@last_step)
}

// Goes to the end of this operation, or if it's there already, of the next.
pub fn skip_forward() {
  if @is_turn_over { advance() }
  go_to_step(@last_step)
}

// Goes to the start of this operation, or if it's there already, of the one before.
pub fn skip_back() {
  go_to_turn(if @step_index > 0 { @turn_index } else { max(@turn_index - 1, 0) })
}

pub fn choose_speed(chosen: Speed) { @speed = chosen }

// The strategies take different steps, so an operation starts again unless it was over.
pub fn choose_strategy(chosen: Strategy) {
  if chosen == @strategy { return }
  was_over = @is_turn_over
  @strategy = chosen
  @step_index = if was_over { @last_step } else { 0 }
}
