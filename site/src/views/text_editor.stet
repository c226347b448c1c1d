// A dialog in which the whole sequence can be typed or pasted.
import extra/code_view
import widgets/dialog
import ../rules/plan { Mistake, read_operations, write_operations }
import ../session

pub view TextEditor(on.close) {
  var text = write_operations(session.open_plan.operations)
  var problem: Mistake? = none

  fn apply() {
    operations = read_operations(@text) catch mistake {
      @problem = mistake
      return
    }

    session.replace_operations(operations)
    on.close()
  }

  // A stray click outside mustn't throw away what has been typed.
  <dialog.AlertDialog aria-label="Edit the sequence" on.close={on.close()}>
    <form on.submit={apply()}>
      <h2>"Edit the sequence"</h2>
      <p class="muted">
        "Begin each line with add, find or remove, and then give one or more words."
      </p>
      <code_view.CodeField aria-label="Operations" autofocus value={edit @text}/>
      if @problem is some(mistake) {
        <p class="danger" role="alert">"Line {mistake.line}: {mistake.message}"</p>
      }
      <footer>
        <button type="button" on.click={on.close()}>"Cancel"</button>
        <button class="primary">"Use this sequence"</button>
      </footer>
    </form>
  </dialog.AlertDialog>
}
