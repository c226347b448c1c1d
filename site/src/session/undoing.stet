// Undo and Redo. Each brings back a plan, and the place that had been reached in it.
import extra/undo
import ../rules/bookmark { Bookmark }
import ./playback

// Changes of the limit in a row share one Undo, since a drag of the slider makes many.
pub type Change = limit | other

var undo_stack = undo.History<Bookmark>.new()
var latest_change: Change? = none

pub live can_undo = @undo_stack.can_undo()
pub live can_redo = @undo_stack.can_redo()

// Call this just before changing the plan.
pub fn remember(change: Change) {
  is_shared = change is :limit and @latest_change == :limit
  if not is_shared { @undo_stack.record(playback.current_place()) }
  @latest_change = change
}

// Goes to another place, where the next change has an Undo of its own, whatever came before it.
pub fn resume_at(place: Bookmark) {
  @latest_change = none
  playback.go_to(place)
}

pub fn undo_change() {
  var place = playback.current_place()
  if @undo_stack.undo(edit place) { resume_at(place) }
}

pub fn redo_change() {
  var place = playback.current_place()
  if @undo_stack.redo(edit place) { resume_at(place) }
}

pub fn forget_changes() { @undo_stack.clear() }
