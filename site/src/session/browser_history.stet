// Keeps the browser's address up to date with the page, and follows its Back and Forward.
import router
import ../rules/bookmark { Bookmark }
import ./address
import ./playback
import ./undoing

task keep_address {
  restart on playback.open_plan, playback.strategy, playback.turn_index

  // A link that can't be read is left until something changes, so that it can be mended.
  place = Bookmark { ..playback.current_place(), step_index: 0 }
  if place != address.place_to_open() { save_address() }
}

task follow_back_and_forward {
  restart on router.url

  if router.arrival is :back_forward { undoing.resume_at(address.place_to_open()) }
}

// Undo and Redo write over the present entry of the browser's history, so they only take back what
// was done since coming to it. The next entry may have the same address, or be on another site.
task forget_changes_on_leaving {
  loop {
    await Window.wait_for(["popstate", "pagehide"])
    undoing.forget_changes()
  }
}

pub fn save_address() { router.replace(address.link_to(playback.current_place())) }

// Begins an entry for this place, and leaves the present one for Back.
pub fn add_entry(place: Bookmark) { router.step(address.link_to(place)) }
