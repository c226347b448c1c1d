// The table's size and limit, and whether it rebuilds. A change runs the whole sequence again.
import ../rules/hash_table { FirstSlotCount }
import ../session/changes
import ../session/playback
import ./keys { keep_plain_arrows }

const slot_counts: List<FirstSlotCount> = [4, 8, 16]

pub view Settings() {
  <section class="panel" aria-label="Settings">
    <div class="setting">
      <label for="limit">"Fullness limit"</label>
      <output for="limit">"{playback.open_plan.limit}%"</output>
    </div>
    <input
      id="limit"
      type="range"
      min="10"
      max="100"
      step="5"
      value={playback.open_plan.limit}
      on.input={changes.choose(:limit(value))}
      on.keydown={keep_plain_arrows(event)}
    />
    <div class="setting">
      <span id="first-slots">"Slots to begin with"</span>
      <div class="segmented" role="group" aria-labelledby="first-slots">
        for slot_count in slot_counts {
          <button
            class="small"
            aria-label="{slot_count} slots"
            aria-pressed={slot_count == playback.open_plan.slot_count}
            on.click={changes.choose(:slot_count(slot_count))}
          >
            "{slot_count}"
          </button>
        }
      </div>
    </div>
    <label class="setting">
      "Rebuild to clear markers"
      <input
        type="checkbox"
        aria-describedby="rebuild-hint"
        checked={playback.open_plan.clears_markers}
        on.change={changes.choose(:clears_markers(checked))}
      />
    </label>
    <small id="rebuild-hint" class="muted">
      "It rebuilds once they outnumber the empty slots. Only linear probing has markers."
    </small>
  </section>
}
