// Where words are typed.
import ../rules/plan { Mistake, Verb, read_words }
import ../session

pub view Composer() {
  var typed = ""
  var problem: Text? = none

  fn submit(verb: Verb) {
    append_words(verb, @typed) catch mistake {
      @problem = mistake.message
      Window.focus("words")
      return
    }

    (@typed, @problem) = ("", none)
    Window.scroll_into_view("board")
  }

  <section class="panel" aria-label="Your words">
    <form on.submit={submit(:add)}>
      <h2><label for="words">"Try your own words"</label></h2>
      <input
        id="words"
        placeholder="owl fig newt"
        autocomplete="off"
        autocapitalize="none"
        spellcheck="false"
        aria-invalid={@problem is not none}
        value={edit @typed}
        on.input={@problem = none}
      />
      if @problem is some(message) { <p class="danger" role="alert">{message}</p> }
      <div class="verbs">
        <button class="primary">"Add"</button>
        <button type="button" on.click={submit(:find)}>"Find"</button>
        <button type="button" on.click={submit(:remove)}>"Remove"</button>
      </div>
    </form>
  </section>
}

fn append_words(verb: Verb, text: Str) {
  words = read_words(text)
  if words.is_empty() {
    fail Mistake { message: "Type a word to {verb.name}, or several." }
  }

  session.append(verb, words)
}
