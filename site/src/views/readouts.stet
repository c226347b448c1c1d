// The figures and words around the drawing.
import ../rules/hash_table { capacity }
import ../rules/hashing { hash_of, home_of, multiplier }
import ../rules/narration { Remark, narrate, percent }
import ../session/playback

pub view Fullness() {
  live words = playback.shown_scene.word_count()
  live slot_count = playback.shown_scene.table.slot_count
  live markers = playback.shown_scene.table.markers.size
  live limit = playback.open_plan.limit

  <div class="fullness">
    if playback.shown_scene.table_name() is some(name) { <strong>{name}</strong> }
    <p>
      <b>"{@words} in {@slot_count} slots"</b>
      " · {percent(@words, @slot_count)} full · grows past {capacity(@slot_count, @limit)}"
    </p>
    <div class="gauge" aria-hidden="true">
      <div class="filled" style.width="{F64(@words) * 100.0 / F64(@slot_count)}%"></div>
      <div class="hatched" style.width="{F64(@markers) * 100.0 / F64(@slot_count)}%"></div>
      <div class="limit" style.left="{@limit}%"></div>
    </div>
    if playback.strategy is :linear {
      <ul>
        <li><span class="swatch filled"></span>{@words.with_noun("word", "words")}</li>
        <li><span class="swatch hatched"></span>{@markers.with_noun("marker", "markers")}</li>
        <li><span class="swatch vacant"></span>"{playback.shown_scene.empty_count()} empty"</li>
      </ul>
    }
  </div>
}

// Shows a word being turned into its home slot.
pub view HashStrip() {
  live word: Text? = match playback.shown_scene.subject {
    some(subject) => subject
    none => playback.turn?.operation.word
  }

  <div class="hash-strip">
    if @word is some(word) {
      <Sum key={word} word={word} slot_count={playback.shown_scene.table.slot_count}/>
    }
  </div>
}

view Sum(word: Text, slot_count: Int) {
  <span class="letters">
    for index, letter in word.chars.list() key index {
      <span class="letter" style.animation-delay="{index * 40}ms">
        <b>"{letter}"</b>
        <small>"{u32(letter)}"</small>
      </span>
    }
  </span>
  <span class="working">
    <span class="arrow">"h × {multiplier} + code"</span>
    <span class="term"><b>{Int(hash_of(word)).with_commas()}</b><small>"32-bit hash"</small></span>
    <span class="arrow">"mod {slot_count}"</span>
    <span class="term result"><b>"{home_of(word, slot_count)}"</b><small>"home slot"</small></span>
  </span>
}

pub view Narration() {
  live remark = match playback.turn {
    some(turn) => narrate(turn, playback.step_index)
    none => Remark { headline: "An empty table", detail: "Type a few words and press Add." }
  }

  <div class="narration" aria-live="polite" aria-atomic="true">
    <h2>{@remark.headline}</h2>
    <p>{@remark.detail}</p>
  </div>
}
