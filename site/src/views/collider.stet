import ../rules/collisions { find_collisions }
import ../rules/hashing { home_of }
import ../session/playback

// Offers words that collide with `word`. They'd join the end of the sequence, so they follow the
// table as it is there.
pub view Collider(word: Text, round: Size, on.add: Text, on.close) {
  live found = find_collisions(playback.shown_run.end, word, round)
  live size = playback.shown_run.end.slots.slot_count()
  live later = @found.later_slot_count

  <div class="collider" role="status">
    <ul>
      for other in @found.others { <li>{other}</li> }
    </ul>
    <p>
      "At the end of the sequence, these share slot {home_of(word, @size)} of {@size} with “{word}”."
      if @later > @size { " They still collide once the table grows to {@later}." }
    </p>
    <div class="row">
      <button class="small primary" on.click={on.add(@found.to_add.join(" "))}>
        "Add all {@found.to_add.size}"
      </button>
      <button class="small ghost" on.click={on.close()}>"Dismiss"</button>
    </div>
  </div>
}
