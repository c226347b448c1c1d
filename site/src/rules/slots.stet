// One face for the three ways of handling collisions, so that the rules about duplicates and growth
// are written once.
import ./chaining { Chaining }
import ./hashing { SlotCount, home_of }
import ./linear { Linear }
import ./robin_hood { RobinHood, yields_only_to_poorer }
import ./steps { Entry, Search, Step, probes_in, rebuilds_in }

pub table Strategy | label: Str {
  chaining         | "Chaining"
  linear           | "Linear probing"
  robin_hood       | "Robin Hood"
}

pub type Slots = chaining(Chaining) | linear(Linear) | robin_hood(RobinHood)

pub fn Slots.new(strategy: Strategy, slot_count: SlotCount) -> Slots {
  claim result.strategy() == strategy and result.slot_count() == slot_count
  claim result.word_count() == 0 and every word: Text { result.copies(word) == 0 }

  match strategy {
    :chaining => :chaining(Chaining(slot_count))
    :linear => :linear(Linear(slot_count))
    :robin_hood => :robin_hood(RobinHood(slot_count))
  }
}

pub fn Slots.strategy(self) -> Strategy {
  match self {
    :chaining(_) => :chaining
    :linear(_) => :linear
    :robin_hood(_) => :robin_hood
  }
}

pub fn Slots.slot_count(self) -> SlotCount {
  match self {
    :chaining(it) => it.chains.size
    :linear(it) => it.slots.size
    :robin_hood(it) => it.slots.size
  }
}

// How many times the word is stored, anywhere, whether or not a search would find it.
pub spec fn Slots.copies(self, word: Str) -> Int {
  match self {
    :chaining(it) => it.copies(word)
    :linear(it) => it.copies(word)
    :robin_hood(it) => it.copies(word)
  }
}

pub spec fn Slots.word_count(self) -> Int {
  match self {
    :chaining(it) => it.word_count()
    :linear(it) => it.word_count()
    :robin_hood(it) => it.word_count()
  }
}

pub spec fn Slots.marker_count(self) -> Int {
  if self is :linear(it) { it.marker_count() } else { 0 }
}

// Markers outnumber empty slots.
pub spec fn Slots.is_clogged(self) -> Bool {
  self is :linear(it) and it.marker_count() > it.empty_count()
}

// They would once this word had taken a marker's slot, or else an empty one.
pub spec fn Slots.clogs_by_adding(self, word: Str) -> Bool {
  :linear(it) = self else return false
  (markers, empty) = (it.marker_count(), it.empty_count())
  if it.reuses_marker(word) { markers - 1 > empty } else { markers > empty - 1 }
}

// They would once a word had become a marker.
pub spec fn Slots.clogs_by_removing(self) -> Bool {
  self is :linear(it) and it.marker_count() + 1 > it.empty_count()
}

pub spec fn Slots.is_at(self, word: Str, at: Int) -> Bool {
  match self {
    :chaining(it) => it.is_at(word, at)
    :linear(it) => it.is_at(word, at)
    :robin_hood(it) => it.is_at(word, at)
  }
}

// The entry's word really is at its spot, and at that distance from home.
pub spec fn Slots.has_entry(self, entry: Entry) -> Bool {
  match self {
    :chaining(it) => it.has_entry(entry)
    :linear(it) => it.has_entry(entry)
    :robin_hood(it) => it.has_entry(entry)
  }
}

pub spec fn Slots.is_opening(self, word: Str, at: Int) -> Bool {
  match self {
    :chaining(_) => true
    :linear(it) => it.is_opening(word, at)
    :robin_hood(it) => it.is_opening(word, at)
  }
}

// The word was added to `earlier` by that strategy's rule about who gets which place.
pub spec fn Slots.has_placed(self, word: Str, earlier: Slots) -> Bool {
  match self {
    :chaining(it) => earlier is :chaining(was) and it.has_placed(word, was)
    :linear(it) => earlier is :linear(was) and it.has_placed(word, was)
    :robin_hood(it) => earlier is :robin_hood(was) and yields_only_to_poorer(was.slots, it.slots)
  }
}

pub fn Slots.search(self, word: Str, edit steps: List<Step>) -> Search {
  claim rebuilds_in(steps) == rebuilds_in(old steps)
  claim match result {
    :found(at) => @is_at(word, at) and @copies(word) > 0
    :opening(at) => @is_opening(word, at) and @copies(word) == 0
    :no_room => @word_count() == @slot_count() and @copies(word) == 0
  }

  claim if @copies(word) == 0 {
    probes_in(steps) == probes_in(old steps) + @miss_probes(home_of(word, @slot_count()))
  }

  claim every entry: Entry {
    if entry.word == word and @has_entry(entry) and @copies(word) <= 1 {
      probes_in(steps) == probes_in(old steps) + entry.distance + 1
    }
  }

  match self {
    :chaining(it) => it.search(word, edit steps)
    :linear(it) => it.search(word, edit steps)
    :robin_hood(it) => it.search(word, edit steps)
  }
}

// The probes that a search takes for a word that has this home, and isn't stored.
pub fn Slots.miss_probes(self, home: Size) -> Int {
  require home < @slot_count()

  match self {
    :chaining(it) => it.miss_probes(home)
    :linear(it) => it.miss_probes(home)
    :robin_hood(it) => it.miss_probes(home)
  }
}

pub fn Slots.put(edit self, word: Str, at: Int, edit steps: List<Step>) {
  proved require @is_opening(word, at) and @word_count() < @slot_count()
  claim @has_placed(word, old self)
  claim @is_clogged() == (old self).clogs_by_adding(word) and @marker_count() <= old @marker_count()
  claim rebuilds_in(steps) == rebuilds_in(old steps)
  claim @strategy() == old @strategy()
  claim @slot_count() == old @slot_count() and @word_count() == old @word_count() + 1
  claim every other: Text {
    @copies(other) == (old self).copies(other) + Int(other == word)
  }

  match edit self {
    :chaining(it) => it.put(word, edit steps)
    :linear(it) => it.put(word, at, edit steps)
    :robin_hood(it) => it.put(word, at, edit steps)
  }
}

pub fn Slots.erase(edit self, word: Str, at: Int, edit steps: List<Step>) {
  proved require @is_at(word, at)
  claim @is_clogged() == old @clogs_by_removing()
  claim @marker_count() == old @marker_count() + Int(self is :linear(_))
  claim rebuilds_in(steps) == rebuilds_in(old steps)
  claim @strategy() == old @strategy()
  claim @slot_count() == old @slot_count() and @word_count() == old @word_count() - 1
  claim every other: Text {
    @copies(other) == (old self).copies(other) - Int(other == word)
  }

  match edit self {
    :chaining(it) => it.erase(word, at, edit steps)
    :linear(it) => it.erase(word, at, edit steps)
    :robin_hood(it) => it.erase(word, at, edit steps)
  }
}

// Every stored word, in the order of the slots.
pub fn Slots.entries(self) -> List<Entry> {
  claim result.size == @word_count()
  claim every word: Text { result.count(entry => entry.word == word) == @copies(word) }
  claim every entry in result { @has_entry(entry) }

  match self {
    :chaining(it) => it.entries()
    :linear(it) => it.entries()
    :robin_hood(it) => it.entries()
  }
}

pub fn Slots.markers(self) -> List<Int> {
  if self is :linear(it) { it.markers() } else { [] }
}
