// The list of operations. Choosing one goes to its first step.
import icons { Icon }
import ../rules/plan { Operation }
import ../session/changes
import ../session/playback
import ../session/undoing
import ./scrolling { keep_in_view }
import ./text_editor { TextEditor }

pub view Sequence() {
  var is_editing = false

  live operations = playback.open_plan.operations

  task follow_current_row {
    restart on playback.turn_index, @operations.size

    await next_draw()
    middle = (F64(playback.turn_index) + 0.5) / F64(max(@operations.size, 1))
    keep_in_view("operations", middle, middle)
  }

  <section class="panel" aria-label="Sequence">
    <header>
      <h2>"Sequence"</h2>
      <button class="ghost small" on.click={@is_editing = true}>"Edit"</button>
      <button class="ghost small" disabled={not undoing.can_undo} on.click={undoing.undo_change()}>
        "Undo"
      </button>
      <button class="ghost small" disabled={not undoing.can_redo} on.click={undoing.redo_change()}>
        "Redo"
      </button>
      <button
        class="ghost small"
        disabled={@operations.is_empty()}
        on.click={changes.replace_operations([])}
      >
        "Clear"
      </button>
    </header>
    <div id="operations" tabindex="-1">
      <ol>
        for index, operation in @operations key index { <Row index={index} operation={operation}/> }
      </ol>
      if @operations.is_empty() {
        <p class="muted">"The words that you add, find and remove are listed here."</p>
      }
    </div>
    if @is_editing { <TextEditor on.close={@is_editing = false}/> }
  </section>
}

view Row(index: Int, operation: Operation) {
  <li class.current={index == playback.turn_index} class.ahead={index > playback.turn_index}>
    <button
      class="plain operation"
      aria-label="Go to {index + 1}, {operation.label()}"
      aria-current={if index == playback.turn_index { "step" }}
      on.click={playback.go_to_turn(index)}
    >
      <span class="position">"{index + 1}"</span>
      <span class="verb verb-{operation.verb.name}">{operation.verb.name}</span>
      <span class="operand">{operation.word}</span>
    </button>
    <button
      class="ghost icon small"
      aria-label="Delete {index + 1}, {operation.label()}"
      on.click={changes.delete_operation(index)}
    >
      <Icon name={icons.x}/>
    </button>
  </li>
}
