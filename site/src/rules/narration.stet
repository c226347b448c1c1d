// Says in words what each step does, and why.
import ./hashing { home_of }
import ./run { Turn }
import ./scene { Moving, Scene, scene_after }
import ./slots { Strategy }
import ./steps { Entry, Spot, Step, count_probes }

pub data Remark { headline: Text, detail: Text }

fn Remark.new(headline: Str, detail: Str) -> Remark { Remark { headline, detail } }

// A step's surroundings. `word` is the one in hand, which isn't always the operation's.
type Narrator { turn: Turn, strategy: Strategy, word: Text, was: Scene, now: Scene }

pub fn narrate(turn: Turn, index: Int) -> Remark {
  (was, now) = (scene_after(turn, index), scene_after(turn, index + 1))
  word = copy was.hand?.word else turn.operation.word
  Narrator { turn, strategy: turn.start.slots.strategy(), word, was, now }.tell(turn.steps[index])
}

fn Narrator.tell(self, step: Step) -> Remark {
  match step {
    :go_home(slot) =>
      Remark("Hash “{@word}”", "Its home is slot {slot}, so the search begins there.")
    :pass_word(spot) => @pass_word(spot)
    :pass_marker(slot) => Remark(
      "A marker in slot {slot}",
      if @is_lap_over() {
        "A word was removed here. {@go_on(Spot { slot })}"
      } else {
        "A word was removed here. “{@word}” may have been placed beyond it, so the search goes on."
      },
    )
    :meet_word(spot) => Remark("A match", "“{@word}” is in {@name(spot)}.")
    :meet_empty(spot) => @meet_empty(spot)
    :meet_richer(slot) => @meet_richer(Spot { slot })
    :finish_lap => Remark(
      "A whole lap",
      "No slot is empty, so it took a look at every one to be sure that “{@word}” isn’t stored.",
    )
    :place(spot) => @place(spot)
    :swap(slot) => Remark(
      "Rob the rich",
      "“{@word}” takes slot {slot}. "
        + "Now “{@resident(Spot { slot }).word}” needs a place, further along.",
    )
    :take_out(spot) => @take_out(spot)
    :leave_marker(slot) => @leave_marker(slot)
    :shift_back(from, to) => Remark(
      "Shift back",
      "“{@resident(Spot { slot: from }).word}” fills the hole in slot {to}, one nearer to its home.",
    )
    :stop_shifting(slot) => @stop_shifting(slot)
    :have_room =>
      Remark("There’s room", "{@fullness()}, which is within the {@turn.start.limit}% limit.")
    :grow(size) => @grow(size)
    :rebuild(markers, empty) => Remark(
      "Time to rebuild",
      "That leaves {markers.with_noun("marker", "markers")} and "
        + "{empty.with_noun("empty slot", "empty slots")}. Markers outnumber empty slots, so "
        + "a fresh table of the same size takes this one’s place.",
    )
    :move(word, from, journey) => @move(word, from, journey)
    :drop_old_table => @drop_old_table()
    :finish(was_there) => @finish(was_there)
  }
}

fn Narrator.pass_word(self, spot: Spot) -> Remark {
  other = @resident(spot)
  headline = if @turn.operation.verb is :add { "A collision" } else { "Not this one" }
  detail = match @strategy {
    :chaining => "Link {spot.link + 1} holds “{other.word}”, not “{@word}”. Follow the chain."
    :linear => "Slot {spot.slot} holds “{other.word}”, not “{@word}”. {@go_on(spot)}"
    :robin_hood =>
      "{@compare(spot)} “{other.word}” is no nearer to home, so it stays. {@go_on(spot)}"
  }

  Remark(headline, detail)
}

fn Narrator.meet_empty(self, spot: Spot) -> Remark {
  headline = if spot.link > 0 { "The end of the chain" } else { "Slot {spot.slot} is empty" }
  if @is_displaced() { return Remark(headline, "“{@word}” can stop here.") }
  Remark(headline, "That ends the search: “{@word}” isn’t stored.")
}

fn Narrator.meet_richer(self, spot: Spot) -> Remark {
  upshot = if @is_displaced() {
    "So they swap too."
  } else {
    "If “{@word}” were stored, it would have taken this slot. So it isn’t, and the search ends early."
  }

  Remark("A richer word", "{@compare(spot)} {upshot}")
}

fn Narrator.place(self, spot: Spot) -> Remark {
  distance = @now.table.distance(@word, spot)
  detail = if spot.link > 0 {
    "It joins the chain of slot {spot.slot}, behind {distance.with_noun("word", "words")}."
  } else if @was.table.markers.has(spot.slot) {
    "It reuses the first marker that it passed, in slot {spot.slot}, {how_far(distance)}."
  } else {
    "It goes in slot {spot.slot}, {how_far(distance)}."
  }

  Remark("Place “{@word}”", detail)
}

fn Narrator.take_out(self, spot: Spot) -> Remark {
  if @strategy is :chaining {
    return Remark("Unlink “{@word}”", "The chain closes up, so no marker is needed.")
  }

  Remark(
    "Take out “{@word}”",
    "That leaves a hole in slot {spot.slot}, which could stop a search too soon.",
  )
}

fn Narrator.leave_marker(self, slot: Int) -> Remark {
  table = @now.table
  beyond =
    table.entries.first_where(entry => table.distance(entry.word, Spot { slot }) < entry.distance)
  detail = match beyond {
    some(entry) => "If slot {slot} were simply emptied, a search for “{entry.word}” would "
      + "stop there and never reach it."
    none => "No word relies on slot {slot} just now, but the table doesn’t stop to check. "
      + "A marker is always safe."
  }

  Remark("Leave a marker", detail)
}

fn Narrator.stop_shifting(self, slot: Int) -> Remark {
  reason = match @was.table.entry_at(Spot { slot }) {
    some(entry) => "“{entry.word}” is at home in slot {slot}"
    none => "Slot {slot} is empty"
  }

  Remark("Nothing to shift", "{reason}, so no search needs to cross the hole. It can stay empty.")
}

fn Narrator.grow(self, size: Int) -> Remark {
  upshot = if @was.word_count() == 0 {
    "First, the table grows to {size}. There’s no word to move."
  } else {
    "First, every word moves to a table of {size}."
  }

  Remark("Too full", "{@fullness()}, which is past the {@turn.start.limit}% limit. {upshot}")
}

fn Narrator.move(self, word: Str, from: Int, journey: [Step]) -> Remark {
  entry = @now.table.entry_of(word) else panic("a word that moved isn't in the new table")
  home = home_of(word, @now.table.slot_count)
  landing = if entry.distance == 0 {
    "which is free"
  } else if @strategy is :chaining {
    "where it joins the chain"
  } else if journey.any(part => part is :swap(_)) {
    "which is taken, so it goes on and robs a richer word of slot {entry.spot.slot}"
  } else {
    "which is taken, so it goes on to slot {entry.spot.slot}"
  }

  its_home = match @moving().rehash {
    :growth => "Its new home is"
    :rebuild => "Its home is still"
  }

  Remark("Move “{word}”", "It leaves old slot {from}. {its_home} slot {home}, {landing}.")
}

fn Narrator.drop_old_table(self) -> Remark {
  markers = @moving().old_table.markers.size
  extra = if markers > 0 { ", along with its {markers.with_noun("marker", "markers")}" } else { "" }
  headline = if @now.word_count() == 0 { "No word to move" } else { "Every word has moved" }
  ending = match @moving().rehash {
    :growth => "Now back to “{@word}”."
    :rebuild => "The fresh one has none."
  }

  Remark(headline, "The old table is thrown away{extra}. {ending}")
}

fn Narrator.finish(self, was_there: Bool) -> Remark {
  headline = match (@turn.operation.verb, was_there) {
    (:add, false) => "Added “{@word}”"
    (:add, true) => "“{@word}” was already there"
    (:find, true) => "Found “{@word}”"
    (:find, false) => "“{@word}” isn’t there"
    (:remove, true) => "Removed “{@word}”"
    (:remove, false) => "There’s no “{@word}” to remove"
  }

  extra = match @turn.rehash() {
    some(:growth) => ", counting the move to a larger table"
    some(:rebuild) => ", counting the rebuild"
    none => ""
  }

  Remark(headline, "That took {count_probes(@turn.steps).with_noun("probe", "probes")}{extra}.")
}

fn Narrator.is_displaced(self) -> Bool { @was.hand?.is_displaced else false }

fn Narrator.is_lap_over(self) -> Bool { @now.trail.size == @now.table.slot_count }

fn Narrator.moving(self) -> read Moving {
  @was.moving else panic("a step is about an old table that isn't there")
}

fn Narrator.resident(self, spot: Spot) -> Entry {
  @was.table.entry_at(spot) else panic("a step is about a word that isn't there")
}

fn Narrator.name(self, spot: Spot) -> Text {
  if @strategy is :chaining {
    "link {spot.link + 1} of slot {spot.slot}"
  } else {
    "slot {spot.slot}"
  }
}

fn Narrator.go_on(self, spot: Spot) -> Text {
  if @is_lap_over() {
    "No slot is left to try."
  } else if spot.slot + 1 == @was.table.slot_count {
    "Wrap around to slot 0."
  } else {
    "Try the next slot."
  }
}

fn Narrator.compare(self, spot: Spot) -> Text {
  other = @resident(spot)
  "In slot {spot.slot}, “{other.word}” is {how_far(other.distance)}, and “{@word}” would be "
    + "{how_far(@was.table.distance(@word, spot))}."
}

fn Narrator.fullness(self) -> Text {
  (words, size) = (@turn.start.word_count + 1, @was.table.slot_count)
  "{words.with_noun("word", "words")} in {size} slots would be {percent(words, size)} full"
}

fn how_far(distance: Int) -> Text {
  if distance == 0 { "at home" } else { "{distance} from home" }
}

// It keeps a decimal or two, so that a table that's just past its limit doesn't seem to be at it.
pub fn percent(part: Int, whole: Int) -> Text {
  if part * 100 % whole == 0 { return "{part * 100 / whole}%" }
  tenths = (part * 2000 / whole + 1) / 2
  if tenths % 10 != 0 { return "{tenths / 10}.{tenths % 10}%" }
  hundredths = (part * 20_000 / whole + 1) / 2
  "{hundredths / 100}.{(hundredths % 100).zero_pad(2)}%"
}
