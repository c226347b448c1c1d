// How far a table's words sit from home, and how far a miss has to go.
import ./slots { Slots }
import ./steps { Entry }

// The last bar of the histogram has every distance from this one up.
pub const last_bar = 8

pub fn bar_counts(entries: [Entry]) -> List<Int> {
  claim result.size == last_bar + 1
  claim every bar in 0..last_bar { result[bar] == entries.count(entry => entry.distance == bar) }

  // No word is left out, however far it has gone.
  claim result.sum() == entries.size

  var counts = List.filled(last_bar + 1, 0)
  for entry in entries { counts[min(entry.distance, last_bar)] += 1 }
  counts
}

pub fn farthest(entries: [Entry]) -> Int { entries.map(entry => entry.distance).max() else 0 }

pub fn average(entries: [Entry]) -> F64 {
  if entries.is_empty() { return 0.0 }
  F64(entries.sum(entry => entry.distance)) / F64(entries.size)
}

pub type MeanProbes = Decimal(2)

// The probes of a miss, averaged over every slot as its home. A half is rounded up.
pub fn average_miss(slots: Slots) -> MeanProbes {
  spec size = slots.slot_count()
  spec probes = range_list(0, size).sum(home => slots.miss_probes(home))
  claim -size < 2 * (result.units * size - 100 * probes) <= size

  var total = 0
  for home in 0..slots.slot_count() { total += slots.miss_probes(home) }
  MeanProbes.units((total * 200 / slots.slot_count() + 1) / 2)
}
