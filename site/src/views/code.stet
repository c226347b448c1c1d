import extra/code_view
import widgets/dialog
import ../rules/listing { excerpt_for, program }
import ../session/playback
import ./keys { keep_plain_arrows }

pub view CodePanel() {
  var shows_program = false

  <section class="panel code" aria-label="This step in Python">
    <header>
      <h2>"This step in Python"</h2>
      <button class="ghost small" on.click={@shows_program = true}>"Whole program"</button>
    </header>
    <div class="excerpt" on.keydown={keep_plain_arrows(event)}>
      if playback.turn is some(turn) {
        excerpt = excerpt_for(turn, playback.step_index)
        <code_view.Lines text={excerpt.code} language="python" marked={excerpt.marked}/>
      } else {
        <p class="muted">"Each step lights the lines that take it."</p>
      }
    </div>
    if @shows_program {
      <dialog.Dialog
        class="program"
        aria-label="The whole program"
        on.close={@shows_program = false}
      >
        <code_view.Code text={program(playback.open_plan.clears_markers)} title="hash_table.py"/>
        <footer><button on.click={@shows_program = false}>"Close"</button></footer>
      </dialog.Dialog>
    }
  </section>
}
