// A set of words that grows as it fills. The claims here are about one operation, and those in
// run.stet are about a whole sequence.
import ./hashing { SlotCount, home_of }
import ./slots { Slots, Strategy }
import ./steps { Entry, Step, probes_in, rebuilds_in }

// A low limit can leave a small table no room for even one word.
pub type LimitPercent = Int where 10 <= it <= 100
pub type FirstSlotCount = Int where 4 <= it <= 16

pub type HashTable {
  pub readonly slots: Slots,
  pub readonly word_count: Int,
  pub readonly limit: LimitPercent,
  pub readonly clears_markers: Bool,
}
  // No word is stored twice.
  claim every word: Text { @slots.copies(word) <= 1 }
  claim @word_count == @slots.word_count()
  // The table is never fuller than its limit.
  claim @word_count * 100 <= @limit * @slots.slot_count()
  // With rebuilding on, markers never outnumber empty slots.
  claim if @clears_markers { not @slots.is_clogged() }

pub fn HashTable.new(
  strategy: Strategy,
  slot_count: FirstSlotCount,
  limit: LimitPercent,
  clears_markers: Bool = false,
) -> HashTable {
  claim result.slots.strategy() == strategy
  claim result.slots.slot_count() == slot_count and result.limit == limit
  claim result.clears_markers == clears_markers
  claim every word: Text { result.slots.copies(word) == 0 }

  HashTable { slots: Slots(strategy, slot_count), word_count: 0, limit, clears_markers }
}

pub fn HashTable.find(self, word: Str, edit steps: List<Step>) -> Bool {
  // Each stored word can be found, and no other can.
  claim result == (@slots.copies(word) > 0)
  claim every entry: Entry {
    if entry.word == word and @slots.has_entry(entry) {
      probes_in(steps) == probes_in(old steps) + entry.distance + 1
    }
  }

  claim if not result {
    probes_in(steps)
      == probes_in(old steps) + @slots.miss_probes(home_of(word, @slots.slot_count()))
  }

  claim terminates

  @slots.search(word, edit steps) is :found(_)
}

// The size that a table reaches if it doubles just until this many words are within the limit.
pub spec fn slots_needed(word_count: Int, slot_count: Int, limit: LimitPercent) -> Int {
  decreases max(word_count * 10 - slot_count, 0)
  claim if slot_count >= 1 and word_count * 100 > limit * slot_count { result > slot_count }

  if slot_count < 1 or word_count * 100 <= limit * slot_count { return slot_count }
  slots_needed(word_count, 2 * slot_count, limit)
}

// A table that's within its limit needs one doubling at most for another word, except that a first
// word takes four slots to 16 at a limit under 13%.
pub proof fn seldom_doubles_twice(word_count: Size, slot_count: Size, limit: LimitPercent) {
  require slot_count >= 4 and word_count * 100 <= limit * slot_count

  spec needed = slots_needed(word_count + 1, slot_count, limit)
  claim if word_count == 0 and slot_count == 4 and limit < 13 {
    needed == 16
  } else {
    needed == slot_count or needed == 2 * slot_count
  }
}

// Returns false if the word was already there.
pub fn HashTable.add(edit self, word: Str, edit steps: List<Step>) -> Bool {
  claim result == ((old @slots).copies(word) == 0) and @limit == old @limit
  claim @slots.strategy() == old @slots.strategy()
  claim every other: Text {
    @slots.copies(other) == if other == word { 1 } else { (old @slots).copies(other) }
  }

  // The table grows when a new word would take it past its limit, and only then.
  spec would_pass = old ((@word_count + 1) * 100 > @limit * @slots.slot_count())
  spec needed = old slots_needed(@word_count + 1, @slots.slot_count(), @limit)
  claim @slots.slot_count() == if result and would_pass { needed } else { old @slots.slot_count() }

  spec would_clog = result and not would_pass and (old @slots).clogs_by_adding(word)
  spec rebuilds = (old @clears_markers) and would_clog
  claim @clears_markers == old @clears_markers
  claim rebuilds_in(steps) == rebuilds_in(old steps) + Int(rebuilds)
  claim if rebuilds { @slots.marker_count() == 0 }
  claim if result and not would_pass and not rebuilds { @slots.has_placed(word, old @slots) }
  claim if not result { identical(self, old self) }
  claim terminates

  var search = @slots.search(word, edit steps)
  if search is :found(_) { return false }
  if @word_count < capacity(@slots.slot_count(), @limit) { steps.push(:have_room) }

  // Under 13%, a first word doesn't fit in 8 slots, so a table of 4 has to double twice.
  while @word_count >= capacity(@slots.slot_count(), @limit) {
    invariant slots_needed(@word_count + 1, @slots.slot_count(), @limit) == needed
    invariant identical(@slots, old @slots) or (would_pass and @slots.marker_count() == 0)
    invariant @slots.strategy() == old @slots.strategy() and @slots.word_count() == @word_count
    invariant every other: Text { @slots.copies(other) == (old @slots).copies(other) }
    invariant rebuilds_in(steps) == rebuilds_in(old steps)
    invariant if @word_count < @slots.slot_count() {
      search is :opening(spot) and @slots.is_opening(word, spot)
    }

    decreases max((@word_count + 1) * 10 - @slots.slot_count(), 0)

    steps.push(:grow(2 * @slots.slot_count()))
    @slots = moved_to(2 * @slots.slot_count(), @slots, edit steps)
    search = @slots.search(word, edit steps)
  }

  :opening(at) = search else never
  @slots.put(word, at, edit steps)
  if @clears_markers { rebuild_if_clogged(edit @slots, edit steps) }
  @word_count += 1
  true
}

// Returns false if the word wasn't there.
pub fn HashTable.remove(edit self, word: Str, edit steps: List<Step>) -> Bool {
  claim result == ((old @slots).copies(word) > 0)
  claim if not result { identical(self, old self) }
  claim @slots.slot_count() == old @slots.slot_count() and @limit == old @limit
  claim @slots.strategy() == old @slots.strategy()
  claim every other: Text {
    @slots.copies(other) == if other == word { 0 } else { (old @slots).copies(other) }
  }

  spec rebuilds = (old @clears_markers) and result and old @slots.clogs_by_removing()
  spec markers_left = old @slots.marker_count() + Int(result and (old @slots) is :linear(_))
  claim @clears_markers == old @clears_markers
  claim rebuilds_in(steps) == rebuilds_in(old steps) + Int(rebuilds)
  claim @slots.marker_count() == if rebuilds { 0 } else { markers_left }
  claim terminates

  :found(at) = @slots.search(word, edit steps) else return false
  @slots.erase(word, at, edit steps)
  if @clears_markers { rebuild_if_clogged(edit @slots, edit steps) }
  @word_count -= 1
  true
}

// The most words that a table may hold. Markers don't count.
pub fn capacity(slot_count: SlotCount, limit: LimitPercent) -> Int { slot_count * limit / 100 }

fn rebuild_if_clogged(edit slots: Slots, edit steps: List<Step>) {
  proved require slots.word_count() <= slots.slot_count()
  proved require every word: Text { slots.copies(word) <= 1 }
  claim if old slots.is_clogged() { slots.marker_count() == 0 } else { identical(slots, old slots) }
  claim rebuilds_in(steps) == rebuilds_in(old steps) + Int(old slots.is_clogged())

  // A rebuild never changes the table's size, or which words are stored.
  claim slots.strategy() == old slots.strategy() and slots.slot_count() == old slots.slot_count()
  claim slots.word_count() == old slots.word_count()
  claim every word: Text { slots.copies(word) == (old slots).copies(word) }

  :linear(probed) = slots else return
  marker_count = probed.slots.count(slot => slot is :marker)
  empty_count = probed.slots.count(slot => slot is :empty)
  if marker_count <= empty_count { return }
  steps.push(:rebuild(marker_count, empty_count))
  slots = moved_to(slots.slot_count(), slots, edit steps)
}

// Moves every word to a fresh table, in the order of the slots. Any markers are left behind.
fn moved_to(slot_count: SlotCount, source: Slots, edit steps: List<Step>) -> Slots {
  proved require source.word_count() <= slot_count
  proved require every word: Text { source.copies(word) <= 1 }
  claim result.strategy() == source.strategy() and result.slot_count() == slot_count
  claim result.word_count() == source.word_count() and result.marker_count() == 0
  claim rebuilds_in(steps) == rebuilds_in(old steps)
  claim every word: Text { result.copies(word) == source.copies(word) }

  var fresh = Slots(source.strategy(), slot_count)
  entries = source.entries()
  for moved, entry in entries {
    invariant fresh.strategy() == source.strategy()
    invariant fresh.slot_count() == slot_count and fresh.word_count() == moved
    invariant fresh.marker_count() == 0
    invariant every word: Text {
      fresh.copies(word) == entries[..moved].count(earlier => earlier.word == word)
    }

    var journey = List<Step>()
    put_new(edit fresh, entry.word, edit journey)
    steps.push(:move(entry.word, entry.spot.slot, journey))
  }

  steps.push(:drop_old_table)
  fresh
}

fn put_new(edit slots: Slots, word: Str, edit steps: List<Step>) {
  proved require slots.copies(word) == 0 and slots.word_count() < slots.slot_count()
  claim slots.has_placed(word, old slots) and slots.marker_count() <= old slots.marker_count()
  claim rebuilds_in(steps) == rebuilds_in(old steps)
  claim slots.strategy() == old slots.strategy() and slots.slot_count() == old slots.slot_count()
  claim slots.word_count() == old slots.word_count() + 1
  claim every other: Text {
    slots.copies(other) == (old slots).copies(other) + Int(other == word)
  }

  :opening(at) = slots.search(word, edit steps) else never
  slots.put(word, at, edit steps)
}
