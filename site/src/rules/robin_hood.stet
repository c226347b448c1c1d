// Robin Hood hashing: linear probing in which a word that's far from home ("poor") takes the slot
// of one that's nearer to its own ("rich"). Removing a word shifts the next ones back, so there are
// no markers.
import ./hashing { SlotCount, gap, home_of, is_past_home, slot_after }
import ./steps { Entry, Search, Spot, Step, probes_in, rebuilds_in }

pub type RobinHood { pub readonly slots: List<Text?> }
  claim @slots.size >= 1
  claim is_orderly(@slots, no_hole)

const no_hole = -1

// Every word has earned its slot. While a word is being erased, the hole doesn't count against any.
spec fn is_orderly(slots: [Text?], hole: Int) -> Bool {
  every at, slot in slots {
    if slot is some(word) { is_reachable(slots, word, at, hole) }
  }
}

// Each slot between the word's home and `at` has a word that's at least as far from home as this
// one would be there. So a search for this one gets that far.
spec fn is_reachable(slots: [Text?], word: Str, at: Int, hole: Int) -> Bool {
  require 0 <= at < slots.size

  every passed in 0..slots.size {
    so_far = distance_at(word, passed, slots.size)
    if passed != hole and so_far < distance_at(word, at, slots.size) {
      slots[passed] is some(other) and distance_at(other, passed, slots.size) >= so_far
    }
  }
}

fn distance_at(word: Str, slot: Size, slot_count: SlotCount) -> Int {
  claim if slot < slot_count { is_past_home(word, slot, result, slot_count) }

  gap(home_of(word, slot_count), slot, slot_count)
}

spec fn distance_in(slots: [Text?], at: Int) -> Int {
  if slots.get(at) is some(some(word)) { distance_at(word, at, slots.size) } else { 0 }
}

pub fn RobinHood.new(slot_count: SlotCount) -> RobinHood {
  claim result.slots.size == slot_count and result.word_count() == 0
  claim every word: Text { result.copies(word) == 0 }

  RobinHood { slots: List.filled(slot_count, none) }
}

spec fn copies_in(slots: [Text?], word: Str) -> Int { slots.count(slot => slot == word) }

spec fn words_in(slots: [Text?]) -> Int { slots.count(slot => slot is not none) }

pub spec fn RobinHood.copies(self, word: Str) -> Int { copies_in(@slots, word) }

pub spec fn RobinHood.word_count(self) -> Int { words_in(@slots) }

pub spec fn RobinHood.is_at(self, word: Str, at: Int) -> Bool {
  0 <= at < @slots.size and @slots[at] == word
}

// An entry's distance is the number of slots from its home to the one that holds it.
pub spec fn RobinHood.has_entry(self, entry: Entry) -> Bool {
  @is_at(entry.word, entry.spot.slot)
    and entry.spot.link == 0
    and is_past_home(entry.word, entry.spot.slot, entry.distance, @slots.size)
}

pub spec fn RobinHood.is_opening(self, word: Str, at: Int) -> Bool {
  0 <= at < @slots.size and is_reachable(@slots, word, at, no_hole)
}

// A word has lost its slot only to one that's farther from home there. So on a tie, it has stayed.
pub spec fn yields_only_to_poorer(earlier: [Text?], later: [Text?]) -> Bool {
  every at, slot in earlier {
    if slot is some(resident) {
      later.get(at) is some(some(holder))
        and (holder == resident
          or distance_at(holder, at, earlier.size) > distance_at(resident, at, earlier.size))
    }
  }
}

// A search can stop at a richer word, since the one that it's after would have taken that slot.
pub fn RobinHood.search(self, word: Str, edit steps: List<Step>) -> Search {
  claim rebuilds_in(steps) == rebuilds_in(old steps)
  claim match result {
    :found(at) => @is_at(word, at) and @copies(word) > 0
    :opening(at) => @is_opening(word, at) and @copies(word) == 0
    :no_room => @word_count() == @slots.size and @copies(word) == 0
  }

  claim if result is not :found(_) {
    probes_in(steps) == probes_in(old steps) + @miss_probes(home_of(word, @slots.size))
  }

  claim if result is :found(at) {
    is_past_home(word, at, probes_in(steps) - probes_in(old steps) - 1, @slots.size)
  }

  home = home_of(word, @slots.size)
  steps.push(:go_home(home))
  for distance in 0..@slots.size {
    invariant probes_in(steps) == probes_in(old steps) + distance
    invariant every passed in 0..@slots.size {
      so_far = distance_at(word, passed, @slots.size)
      if so_far < distance {
        @slots[passed] is some(other)
          and other != word
          and distance_at(other, passed, @slots.size) >= so_far
      }
    }

    slot = slot_after(home, distance, @slots.size)
    other = @slots[slot] else {
      steps.push(:meet_empty(Spot { slot }))
      return :opening(slot)
    }

    if other == word {
      steps.push(:meet_word(Spot { slot }))
      return :found(slot)
    }

    if distance_at(other, slot, @slots.size) < distance {
      steps.push(:meet_richer(slot))
      return :opening(slot)
    }

    steps.push(:pass_word(Spot { slot }))
  }

  steps.push(:finish_lap)
  :no_room
}

// A miss looks at each slot up to the first that's empty or has a richer word, or else at them all.
pub fn RobinHood.miss_probes(self, home: Size) -> Int {
  require home < @slots.size

  for distance in 0..@slots.size {
    slot = slot_after(home, distance, @slots.size)
    other = @slots[slot] else return distance + 1
    if distance_at(other, slot, @slots.size) < distance { return distance + 1 }
  }

  @slots.size
}

// Carries the word forward from its opening, swapping it for any richer one, until a slot is empty.
pub fn RobinHood.put(edit self, word: Str, opening: Int, edit steps: List<Step>) {
  proved require @is_opening(word, opening) and @word_count() < @slots.size
  claim rebuilds_in(steps) == rebuilds_in(old steps)
  claim yields_only_to_poorer(old @slots, @slots)
  claim @slots.size == old @slots.size and @word_count() == old @word_count() + 1
  claim every other: Text {
    @copies(other) == (old self).copies(other) + Int(other == word)
  }

  size = @slots.size
  spec empty = @slots.find_where(slot => slot is none) else 0
  var carried: Text = word, slot = opening
  while @slots[slot] is some(resident) {
    invariant @slots.size == size and 0 <= slot < size and @slots[empty] is none
    invariant is_orderly(@slots, no_hole) and is_reachable(@slots, carried, slot, no_hole)
    invariant rebuilds_in(steps) == rebuilds_in(old steps)

    // Each swap gives its slot to a strictly poorer word.
    invariant yields_only_to_poorer(old @slots, @slots)
    invariant words_in(@slots) == words_in(old @slots)
    invariant every other: Text {
      copies_in(@slots, other) + Int(other == carried)
        == copies_in(old @slots, other) + Int(other == word)
    }

    decreases gap(slot, empty, size)

    if distance_at(resident, slot, size) < distance_at(carried, slot, size) {
      // The search has already written down its look at the opening.
      if slot != opening { steps.push(:meet_richer(slot)) }
      steps.push(:swap(slot))
      (@slots[slot], carried) = (some(carried), copy resident)
    } else {
      steps.push(:pass_word(Spot { slot }))
    }

    slot = slot_after(slot, 1, size)
  }

  if slot != opening { steps.push(:meet_empty(Spot { slot })) }
  steps.push(:place(Spot { slot }))
  @slots[slot] = carried
}

// Takes the word out, and moves the hole forward until the next slot is empty or has a word at
// home.
pub fn RobinHood.erase(edit self, word: Str, slot: Int, edit steps: List<Step>) {
  proved require @is_at(word, slot)
  claim @slots.size == old @slots.size and @word_count() == old @word_count() - 1
  claim every other: Text {
    @copies(other) == (old self).copies(other) - Int(other == word)
  }

  size = @slots.size
  steps.push(:take_out(Spot { slot }))
  @slots[slot] = none
  var hole = slot

  // Each shift brings a word nearer to home, which is why the loop ends.
  spec var distances = range_list(0, size).map(at => distance_in(@slots, at))
  loop {
    invariant @slots.size == size and 0 <= hole < size and @slots[hole] is none
    invariant is_orderly(@slots, hole)
    invariant distances.size == size
      and every at in 0..size { distances[at] == distance_in(@slots, at) }
    invariant words_in(@slots) == words_in(old @slots) - 1
    invariant every other: Text {
      copies_in(@slots, other) == copies_in(old @slots, other) - Int(other == word)
    }

    decreases distances.sum()

    next = slot_after(hole, 1, size)
    if not (@slots[next] is some(follower) and distance_at(follower, next, size) > 0) {
      steps.push(:stop_shifting(next))
      return
    }

    steps.push(:shift_back(next, hole))
    @slots.swap(hole, next)
    spec distances = distances.with_item_at(hole, distances[next] - 1).with_item_at(next, 0)
    hole = next
  }
}

pub fn RobinHood.entries(self) -> List<Entry> {
  claim result.size == @word_count()
  claim every word: Text { result.count(entry => entry.word == word) == @copies(word) }
  claim every entry in result { @has_entry(entry) }

  var entries = List<Entry>()
  for slot, contents in @slots {
    word = contents else continue
    distance = distance_at(word, slot, @slots.size)
    entries.push(Entry { word, spot: Spot { slot }, distance })
  }

  entries
}
