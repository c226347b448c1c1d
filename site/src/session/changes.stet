// The changes that a person can make to the plan. Each can be undone.
import ../rules/bookmark { Bookmark }
import ../rules/plan { Operation, Plan, Setting, Verb, check_length }
import ./browser_history
import ./playback
import ./undoing

pub fn choose(setting: Setting) {
  // Of the three controls, only a size's button can be used to choose what's already chosen.
  if setting == :slot_count(playback.open_plan.slot_count) { return }
  undoing.remember(if setting is :limit(_) { :limit } else { :other })
  playback.rerun(playback.open_plan.with_setting(setting), playback.strategy)
}

// Puts operations at the end of the sequence, and plays them. It fails if there would be too many.
pub fn append(verb: Verb, words: [Text]) {
  first = playback.open_plan.operations.size
  check_length(first + words.size)
  operations = playback.open_plan.operations + words.map(word => Operation { verb, word })
  undoing.remember(:other)
  playback.go_to(place_in(operations, first))
  playback.play()
}

pub fn delete_operation(index: Int) {
  var operations = copy playback.open_plan.operations
  _ = operations.remove(index)
  shown = playback.turn_index
  goes_back = index < shown or shown == operations.size
  undoing.remember(:other)
  playback.go_to(place_in(operations, if goes_back { max(shown - 1, 0) } else { shown }))
}

pub fn replace_operations(operations: List<Operation>) { open(place_in(operations, 0)) }

// Undo doesn't outlast a reload, so a plan that's replaced is left in the browser's history too.
pub fn open(place: Bookmark) {
  if place.saved_plan != playback.open_plan {
    browser_history.add_entry(place)
    undoing.remember(:other)
  }

  undoing.resume_at(place)
}

// The start of one of these operations, with the settings and the strategy as they are.
fn place_in(operations: List<Operation>, turn_index: Int) -> Bookmark {
  saved_plan = Plan { ..playback.open_plan, operations }
  Bookmark { saved_plan, strategy: playback.strategy, turn_index }
}
