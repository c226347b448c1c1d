// What there is to see partway through an operation. It's worked out by playing the operation's
// steps on a picture of the table that it began with.
import ./hashing { SlotCount, gap, home_of }
import ./run { Turn }
import ./slots { Slots }
import ./steps { Entry, Rehash, Spot, Step }

// A table as it's seen: where its words and markers are. Partway through an operation, it may break
// rules that a `HashTable` always keeps.
pub data ShownTable { slot_count: SlotCount, entries: List<Entry> = [], markers: List<Int> = [] }

// The word that's being carried or looked for, and the slot that it has reached. It's displaced if
// a poorer word has just taken its place.
pub data Hand { word: Text, slot: Int, is_displaced: Bool = false }

// A rehash that's under way. The old table has the words that have yet to move.
pub data Moving { rehash: Rehash, old_table: ShownTable }

pub data Scene {
  table: ShownTable,
  moving: Moving? = none,
  hand: Hand? = none,
  // The word whose home is labeled. A displaced word is the subject until the step after it lands.
  subject: Text? = none,
  // Where the latest search has looked.
  trail: List<Spot> = [],
  // The spot that the latest step was about.
  focus: Spot? = none,
}

pub fn shown_table_of(slots: Slots) -> ShownTable {
  ShownTable { slot_count: slots.slot_count(), entries: slots.entries(), markers: slots.markers() }
}

pub fn ShownTable.entry_at(self, spot: Spot) -> Entry? {
  @entries.first_where(entry => entry.spot == spot)
}

pub fn ShownTable.entry_of(self, word: Str) -> Entry? {
  @entries.first_where(entry => entry.word == word)
}

// A chained word is always in its home slot, and any other is always at link 0.
pub fn ShownTable.distance(self, word: Str, spot: Spot) -> Int {
  gap(home_of(word, @slot_count), spot.slot, @slot_count) + spot.link
}

fn ShownTable.put(edit self, word: Str, spot: Spot) {
  @markers.retain(slot => slot != spot.slot)
  distance = @distance(word, spot)
  @entries.push(Entry { word, spot, distance })
}

// Takes a word out of the table, and closes up its chain if it's in one.
fn ShownTable.lift(edit self, spot: Spot) -> Text {
  index =
    @entries.find_where(entry => entry.spot == spot) else panic("a step lifts from an empty spot")
  for edit entry in @entries {
    if entry.spot.slot == spot.slot and entry.spot.link > spot.link {
      entry.spot.link -= 1
      entry.distance -= 1
    }
  }

  @entries.remove(index).word
}

// The scene once this many of the turn's steps are done.
pub fn scene_after(turn: Turn, done: Int) -> Scene {
  var scene = Scene { table: shown_table_of(turn.start.slots) }
  for step in turn.steps[..done] { scene.play(step, turn.operation.word) }
  scene
}

// The table only needs a name while the old one is drawn too.
pub fn Scene.table_name(self) -> Text? {
  match (try @moving).rehash {
    :growth => "New table"
    :rebuild => "Fresh table"
  }
}

// A word is still stored while it's displaced, or waiting in the old table.
pub fn Scene.word_count(self) -> Int {
  waiting = @moving?.old_table.entries.size else 0
  @table.entries.size + waiting + Int(@hand?.is_displaced else false)
}

// The slots that are left once each stored word and marker has one. This doesn't suit chaining.
pub fn Scene.empty_count(self) -> Int { @table.slot_count - @word_count() - @table.markers.size }

pub fn Scene.home(self) -> Int? { @subject.map(word => home_of(word, @table.slot_count)) }

fn Scene.play(edit self, step: Step, word: Str) {
  match step {
    :go_home(slot) => (@hand, @subject, @trail, @focus) = (Hand { word, slot }, word, [], none)
    :pass_word(spot) | :meet_word(spot) | :meet_empty(spot) => @look_at(spot)
    :pass_marker(slot) | :meet_richer(slot) | :stop_shifting(slot) => @look_at(Spot { slot })
    :finish_lap | :have_room => @focus = none
    :place(spot) => @put_down(spot)
    :swap(slot) => {
      richer = @table.lift(Spot { slot })
      @put_down(Spot { slot })
      @hand = Hand { word: richer, slot, is_displaced: true }
      @subject = richer
    }
    :take_out(spot) => @discard(spot)
    :leave_marker(slot) => {
      @discard(Spot { slot })
      @table.markers.push(slot)
    }
    :shift_back(from, to) => {
      @look_at(Spot { slot: from })
      shifted = @table.lift(Spot { slot: from })
      @table.put(shifted, Spot { slot: to })
      @focus = Spot { slot: to }
    }
    :grow(slot_count) => @begin_moving(:growth, slot_count)
    :rebuild(_, _) => @begin_moving(:rebuild, @table.slot_count)
    :move(moved, from, journey) => {
      // A chain is emptied from its front, so the word that moves is always the first link.
      if edit @moving is some(moving) { _ = moving.old_table.lift(Spot { slot: from }) }
      for part in journey { @play(part, moved) }
      (@subject, @focus) = (moved, @table.entry_of(moved)?.spot)
    }
    :drop_old_table => self = Scene { table: @table }
    :finish(_) => (@hand, @subject, @focus) = (none, word, @table.entry_of(word)?.spot)
  }
}

fn Scene.begin_moving(edit self, rehash: Rehash, slot_count: SlotCount) {
  self = Scene { table: ShownTable { slot_count }, moving: Moving { rehash, old_table: @table } }
}

fn Scene.look_at(edit self, spot: Spot) {
  if edit @hand is some(hand) { hand.slot = spot.slot }
  @trail.push(spot)
  @focus = spot
}

fn Scene.put_down(edit self, spot: Spot) {
  hand = @hand.take() else panic("a step puts down a word that isn't being carried")
  @table.put(hand.word, spot)
  @focus = spot
}

fn Scene.discard(edit self, spot: Spot) {
  _ = @table.lift(spot)
  @hand = none
}
