// Where words are typed.
import icons { Icon }
import ../rules/plan { Mistake, Verb, read_words }
import ../session/changes
import ../session/playback
import ./collider { Collider }
import ./fitting { show_board }

pub view Composer() {
  var typed = ""
  var problem: Text? = none

  // The word that collisions were asked for, and how many times they've been asked for again.
  var target: Text? = none
  var round: Size = 0

  fn append(verb: Verb, text: Str) -> Bool {
    append_words(verb, text) catch mistake {
      complain(mistake)
      return false
    }

    (@problem, @target) = (none, none)
    show_board()
    true
  }

  fn submit(verb: Verb) {
    if append(verb, copy @typed) { @typed = "" }
  }

  fn look_for_collisions() {
    words = read_words(@typed) catch mistake { return complain(mistake) }
    word: Text = words.last() else playback.turn?.operation.word else "cat"
    @round = if @target == word { @round + 1 } else { 0 }
    (@problem, @target) = (none, word)
  }

  fn complain(mistake: Mistake) {
    @problem = mistake.message
    Window.focus("words")
  }

  <section class="panel" aria-label="Your words">
    <form on.submit={submit(:add)}>
      <h2><label for="words">"Try your own words"</label></h2>
      <input
        id="words"
        placeholder="owl fig newt"
        autocomplete="off"
        autocapitalize="none"
        spellcheck="false"
        aria-invalid={@problem is not none}
        value={edit @typed}
        on.input={@problem = none}
      />
      if @problem is some(message) { <p class="danger" role="alert">{message}</p> }
      <div class="verbs">
        <button class="primary">"Add"</button>
        <button type="button" on.click={submit(:find)}>"Find"</button>
        <button type="button" on.click={submit(:remove)}>"Remove"</button>
      </div>
    </form>
    <button on.click={look_for_collisions()}>
      <Icon name={icons.merge}/>"Find words that collide"
    </button>
    if @target is some(word) {
      <Collider
        word={word}
        round={@round}
        on.add={_ = append(:add, value)}
        on.close={@target = none}
      />
    }
  </section>
}

fn append_words(verb: Verb, text: Str) {
  words = read_words(text)
  if words.is_empty() {
    fail Mistake { message: "Type a word to {verb.name}, or several." }
  }

  changes.append(verb, words)
}
