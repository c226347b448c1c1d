// Linear probing: a word whose home is taken goes in the next free slot. Removing a word leaves a
// marker, so that searches still get through to the words beyond it.
import ./hashing { SlotCount, gap, home_of, is_past_home, slot_after }
import ./steps { Entry, Search, Spot, Step, probes_in, rebuilds_in }

pub type Slot = empty | marker | holding(word: Text)

pub type Linear { pub readonly slots: List<Slot> }
  claim @slots.size >= 1
  claim every at, slot in @slots {
    if slot is :holding(word) { is_reachable(@slots, word, at) }
  }

// No empty slot lies between the word's home and `at`, so a search for the word gets that far.
spec fn is_reachable(slots: [Slot], word: Str, at: Int) -> Bool {
  require 0 <= at < slots.size

  home = home_of(word, slots.size)
  every passed in 0..slots.size {
    if gap(home, passed, slots.size) < gap(home, at, slots.size) { slots[passed] is not :empty }
  }
}

fn Slot.holds(self, word: Str) -> Bool { self is :holding(held) and held == word }

pub fn Linear.new(slot_count: SlotCount) -> Linear {
  claim result.slots.size == slot_count and result.word_count() == 0
  claim every word: Text { result.copies(word) == 0 }

  Linear { slots: List.filled(slot_count, Slot.empty) }
}

pub spec fn Linear.copies(self, word: Str) -> Int { @slots.count(slot => slot.holds(word)) }

pub spec fn Linear.word_count(self) -> Int { @slots.count(slot => slot is :holding(_)) }

pub spec fn Linear.marker_count(self) -> Int { @slots.count(slot => slot is :marker) }

pub spec fn Linear.empty_count(self) -> Int { @slots.count(slot => slot is :empty) }

pub spec fn Linear.is_at(self, word: Str, at: Int) -> Bool {
  0 <= at < @slots.size and @slots[at].holds(word)
}

// An entry's distance is the number of slots from its home to the one that holds it.
pub spec fn Linear.has_entry(self, entry: Entry) -> Bool {
  @is_at(entry.word, entry.spot.slot)
    and entry.spot.link == 0
    and is_past_home(entry.word, entry.spot.slot, entry.distance, @slots.size)
}

// It's the first slot from the word's home that has no word, whether that's a marker or empty.
pub spec fn Linear.is_opening(self, word: Str, at: Int) -> Bool {
  if not (0 <= at < @slots.size and @slots[at] is not :holding(_)) { return false }
  home = home_of(word, @slots.size)
  every passed, slot in @slots {
    if gap(home, passed, @slots.size) < gap(home, at, @slots.size) { slot is :holding(_) }
  }
}

pub spec fn Linear.reuses_marker(self, word: Str) -> Bool {
  any at in 0..@slots.size { @is_opening(word, at) and @slots[at] is :marker }
}

// The word has taken its opening, and no other slot has changed.
pub spec fn Linear.has_placed(self, word: Str, earlier: Linear) -> Bool {
  any at in 0..earlier.slots.size {
    earlier.is_opening(word, at) and @slots == earlier.slots.with_item_at(at, :holding(word))
  }
}

// The first marker is the best opening, but the search has to go on past it, or a word that's
// stored further along would be added twice.
pub fn Linear.search(self, word: Str, edit steps: List<Step>) -> Search {
  claim rebuilds_in(steps) == rebuilds_in(old steps)
  claim match result {
    :found(at) => @is_at(word, at) and @copies(word) > 0
    :opening(at) => @is_opening(word, at) and @copies(word) == 0
    :no_room => @word_count() == @slots.size and @copies(word) == 0
  }

  claim if result is not :found(_) {
    probes_in(steps) == probes_in(old steps) + @miss_probes(home_of(word, @slots.size))
  }

  claim if result is :found(at) {
    is_past_home(word, at, probes_in(steps) - probes_in(old steps) - 1, @slots.size)
  }

  home = home_of(word, @slots.size)
  steps.push(:go_home(home))
  var first_marker: Int? = none
  for distance in 0..@slots.size {
    invariant probes_in(steps) == probes_in(old steps) + distance
    invariant every passed, slot in @slots {
      if gap(home, passed, @slots.size) < distance {
        slot is not :empty
          and not slot.holds(word)
          and (slot is not :marker or first_marker is not none)
      }
    }

    invariant if first_marker is some(marker) { @is_opening(word, marker) }

    slot = slot_after(home, distance, @slots.size)
    match @slots[slot] {
      :empty => {
        steps.push(:meet_empty(Spot { slot }))
        return :opening(first_marker else slot)
      }
      :holding(other) if other == word => {
        steps.push(:meet_word(Spot { slot }))
        return :found(slot)
      }
      :holding(_) => steps.push(:pass_word(Spot { slot }))
      :marker => {
        steps.push(:pass_marker(slot))
        if first_marker is none { first_marker = slot }
      }
    }
  }

  steps.push(:finish_lap)
  if first_marker is some(slot) { :opening(slot) } else { :no_room }
}

// A miss looks at each slot up to the first empty one, or else at them all.
pub fn Linear.miss_probes(self, home: Size) -> Int {
  require home < @slots.size

  for distance in 0..@slots.size {
    if @slots[slot_after(home, distance, @slots.size)] is :empty { return distance + 1 }
  }

  @slots.size
}

pub fn Linear.put(edit self, word: Str, slot: Int, edit steps: List<Step>) {
  proved require @is_opening(word, slot)
  claim @has_placed(word, old self)
  claim @marker_count() == old @marker_count() - Int((old self).reuses_marker(word))
  claim @empty_count() == old @empty_count() - Int(not (old self).reuses_marker(word))
  claim @slots.size == old @slots.size and @word_count() == old @word_count() + 1
  claim every other: Text {
    @copies(other) == (old self).copies(other) + Int(other == word)
  }

  steps.push(:place(Spot { slot }))
  @slots[slot] = :holding(word)
}

pub fn Linear.erase(edit self, word: Str, slot: Int, edit steps: List<Step>) {
  proved require @is_at(word, slot)
  claim @slots == (old @slots).with_item_at(slot, :marker)
  claim @slots.size == old @slots.size and @word_count() == old @word_count() - 1
  claim every other: Text {
    @copies(other) == (old self).copies(other) - Int(other == word)
  }

  steps.push(:leave_marker(slot))
  @slots[slot] = :marker
}

pub fn Linear.entries(self) -> List<Entry> {
  claim result.size == @word_count()
  claim every word: Text { result.count(entry => entry.word == word) == @copies(word) }
  claim every entry in result { @has_entry(entry) }

  var entries = List<Entry>()
  for slot, contents in @slots {
    :holding(word) = contents else continue
    distance = gap(home_of(word, @slots.size), slot, @slots.size)
    entries.push(Entry { word, spot: Spot { slot }, distance })
  }

  entries
}

pub fn Linear.markers(self) -> List<Int> {
  claim every slot: Int { result.has(slot) == (@slots.get(slot) == :marker) }

  var markers = List<Int>()
  for slot, contents in @slots {
    if contents is :marker { markers.push(slot) }
  }

  markers
}
