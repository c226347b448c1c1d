import ../rules/spread { average, bar_counts, farthest, last_bar }
import ../rules/steps { Entry }
import ../session/playback
import ./stage { hottest }

// This follows the drawing step by step, so a word that's in hand or in the old table isn't in it.
pub view DistancePanel() {
  live entries = playback.shown_scene.table.entries

  <section class="panel distances" aria-label="Distance from home">
    <header><h2>"Distance from home"</h2></header>
    <Histogram entries={@entries} full_height={bar_counts(@entries).max() else 0}/>
    <p class="muted">
      if @entries.is_empty() {
        "No words are in this table yet."
      } else {
        unit = if playback.strategy is :chaining {
          "Links past the first"
        } else {
          "Slots past home"
        }
        "{unit}: {average(@entries).to_fixed(2)} on average, {farthest(@entries)} at most."
      }
    </p>
  </section>
}

// `full_height` is the count whose bar reaches the top.
pub view Histogram(entries: List<Entry>, full_height: Int, is_small: Bool = false) {
  live counts = bar_counts(entries)

  <div class="histogram" class.miniature={is_small} role="img" aria-label={describe(@counts)}>
    for bar, count in @counts key bar {
      <div class="column heat-{min(bar, hottest)}">
        <div class="track">
          <div class="bar" style.height="{count * 100 / max(full_height, 1)}%">
            if count > 0 { <b>"{count}"</b> }
          </div>
        </div>
        <span>{bar_name(bar)}</span>
      </div>
    }
  </div>
}

fn bar_name(bar: Int) -> Text {
  if bar == last_bar { "{bar}+" } else { "{bar}" }
}

fn describe(counts: [Int]) -> Text {
  var parts = List<Text>()
  for bar, count in counts {
    if count > 0 { parts.push("{count} at distance {bar_name(bar)}") }
  }

  if parts.is_empty() { "No words" } else { parts.join(", ") }
}
