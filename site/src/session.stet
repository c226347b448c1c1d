// The plan that's open, and how far through it the person has got.
import ./rules/plan { Plan, read_operations }
import ./rules/run { Run, Turn }
import ./rules/scene { Scene, board_of, scene_after }
import ./rules/slots { Strategy }
import ./rules/steps { Step }

const sample =
  read_operations("add cat bee dog ant hen pig; find ram; remove cat; find pig; add elm fox")

pub var open_plan = Plan { operations: sample }
pub var strategy = Strategy.linear

// The operation that's showing, and its step. Both count from 0.
pub var turn_index = 0
pub var step_index = 0

pub live runs = Strategy.all.map(each_strategy => Run(@open_plan, each_strategy))
pub live shown_run = @runs[Int(@strategy)]

// This is none only when the sequence is empty.
pub live turn: Turn? = @shown_run.turns.get(@turn_index)
pub live step_count = @turn?.steps.size else 0
pub live step: Step? = if @turn is some(current) { current.steps.get(@step_index) } else { none }

pub live shown_scene = match @turn {
  some(current) => scene_after(current, @step_index + 1)
  none => Scene { board: board_of(@shown_run.end.slots) }
}

pub live is_at_start = @turn_index == 0 and @step_index == 0
pub live is_turn_over = @step_index + 1 >= @step_count
pub live is_at_end = @is_turn_over and @turn_index + 1 >= @shown_run.turns.size

pub fn step_forward() {
  if @is_at_end { return }
  if @is_turn_over { (@turn_index, @step_index) = (@turn_index + 1, 0) } else { @step_index += 1 }
}

pub fn step_back() {
  if @is_at_start { return }
  if @step_index > 0 {
    @step_index -= 1
  } else {
    @turn_index -= 1
    @step_index = @step_count - 1
  }
}

// The strategies take different steps, so an operation starts again unless it was over.
pub fn choose_strategy(chosen: Strategy) {
  if chosen == @strategy { return }
  was_over = @is_turn_over
  @strategy = chosen
  @step_index = if was_over { max(@step_count - 1, 0) } else { 0 }
}
