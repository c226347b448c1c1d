// A dialog in which the whole sequence can be typed or pasted.
import router
import extra/code_view
import widgets/dialog
import ../rules/plan { Mistake, read_operations, write_operations }
import ../session/changes
import ../session/playback

pub view TextEditor(on.close) {
  var text = write_operations(playback.open_plan.operations)
  var problem: Mistake? = none

  live is_changed = @text != write_operations(playback.open_plan.operations)

  task guard_changes {
    run while @is_changed

    await router.ask_before_leaving("Leave without using the sequence that you typed?")
  }

  fn apply() {
    operations = read_operations(@text) catch mistake {
      @problem = mistake
      return
    }

    changes.replace_operations(operations)
    on.close()
  }

  // Only Cancel throws away what has been typed. Escape can't, since it's the way out of the field.
  <dialog.AlertDialog aria-label="Edit the sequence" on.close={if not @is_changed { on.close() }}>
    <form on.submit={apply()}>
      <h2>"Edit the sequence"</h2>
      <p class="muted">
        "Begin each line with add, find or remove, and then give one or more words."
      </p>
      <code_view.CodeField aria-label="Operations" autofocus value={edit @text}/>
      if @is_changed {
        <p class="muted">"To reach the buttons, press Esc and then Tab."</p>
      }
      if @problem is some(mistake) {
        <p class="danger" role="alert">"Line {mistake.line}: {mistake.message}"</p>
      }
      <footer>
        <button type="button" on.click={on.close()}>"Cancel"</button>
        <button class="primary">"Use this sequence"</button>
      </footer>
    </form>
  </dialog.AlertDialog>
}
