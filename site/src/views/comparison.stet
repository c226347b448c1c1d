// The same operations in all three kinds of table, side by side.
import fields
import extra/data_table { column }
import ../rules/run { Run }
import ../rules/spread { average, average_miss, bar_counts, farthest }
import ../rules/steps { Entry, count_probes }
import ../session/playback
import ./histogram { Histogram }
import ./keys { keep_plain_arrows }

pub data Score {
  strategy: Text,
  average: Text,
  farthest: Int,
  markers: Int,
  probes: Int,
  total: Int,
  miss: Text,
}

pub Score is fields.Fields

pub view Comparison() {
  live done = min(playback.turn_index + 1, playback.open_plan.operations.size)
  live scores = playback.runs.map(whole => score_of(whole, @done))
  live entries = Map.of(playback.runs, whole => (name_of(whole), entries_of(whole, @done)))
  live tallest = @entries.values().flat_map(all => bar_counts(all)).max() else 0
  live columns = [
    column("strategy", "Strategy", sortable: false),
    column("spread", "Distances", sortable: false, has_data: false),
    column("average", "Average", sortable: false, numeric: true),
    column("farthest", "Farthest", sortable: false, numeric: true),
    column("markers", "Markers", sortable: false, numeric: true),
    column("probes", "Probes", sortable: false, numeric: true),
    column("total", "Probes so far", sortable: false, numeric: true),
    column("miss", "Miss", sortable: false, numeric: true),
  ]
  live rows = data_table.table(@scores, score => score.strategy, @columns)

  <section class="panel comparison" aria-label="All three" on.keydown={keep_plain_arrows(event)}>
    <header>
      <h2>"All three, side by side"</h2>
      if playback.turn is some(turn) {
        <p class="muted">"After operation {@done}, {turn.operation.label()}"</p>
      }
    </header>
    <data_table.Table table={@rows} label="The three strategies compared">
      view cell(score, field) {
        if field == "spread" and @entries.get(score.strategy) is some(stored) {
          <Histogram entries={stored} full_height={@tallest} is_small={true}/>
        } else {
          "{@rows.cell_text(score, field)}"
        }
      }
    </data_table.Table>
    <p class="muted">
      "A probe is one look at a slot, a link or the end of a chain. Finding a stored word takes one "
      "probe more than its distance."
    </p>
    <p class="muted">
      "Miss is the probes that Find would take for a word that isn’t stored, averaged over every "
      "slot as its home."
    </p>
  </section>
}

fn name_of(whole: Run) -> Text { whole.end.slots.strategy().label }

fn entries_of(whole: Run, done: Int) -> List<Entry> { whole.table_after(done).slots.entries() }

fn score_of(whole: Run, done: Int) -> Score {
  entries = entries_of(whole, done)
  probes = whole.turns[..done].map(turn => count_probes(turn.steps))
  Score {
    strategy: name_of(whole),
    average: average(entries).to_fixed(2),
    farthest: farthest(entries),
    markers: whole.table_after(done).slots.markers().size,
    probes: probes.last() else 0,
    total: probes.sum(),
    miss: "{average_miss(whole.table_after(done).slots)}",
  }
}
