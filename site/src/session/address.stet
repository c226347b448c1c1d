// How a place is spelled in the page's address, where it outlasts a reload and can be shared.
import router
import widgets/toasts
import ../rules/bookmark { Bookmark }
import ../rules/hash_table { FirstSlotCount, LimitPercent }
import ../rules/lessons
import ../rules/plan { Plan, read_operations, write_operations }
import ../rules/slots { Strategy }

// The place that the address opens.
pub fn place_to_open() -> Bookmark { read_place() else lessons.all[0].start }

// This is none if the address has no plan, or one that can't be read.
fn read_place() -> Bookmark? {
  strategy = try Strategy.from_name(try router.query("table"))
  slot_count = try FirstSlotCount.of(try number("slots"))
  limit = try LimitPercent.of(try number("limit"))
  clears_markers = match router.query("rebuild") else "off" {
    "on" => true
    "off" => false
    else => return none
  }

  operations = read_operations(router.query("do") else "") catch _ { return none }
  position = try number("at")
  if not 1 <= position <= max(operations.size, 1) { return none }
  Bookmark {
    saved_plan: Plan { operations, slot_count, limit, clears_markers },
    strategy,
    turn_index: position - 1,
  }
}

fn number(name: Str) -> Int? { (try router.query(name)).to_int() }

// The position comes last, so that a link which has been cut short is noticed.
pub fn link_to(place: Bookmark) -> Href {
  (slots, limit) = (place.saved_plan.slot_count, place.saved_plan.limit)
  text = write_operations(place.saved_plan.operations, separator: ";")
  rebuild = if place.saved_plan.clears_markers { "on" } else { "off" }
  at = place.turn_index + 1
  "?table={place.strategy.name}&slots={slots}&limit={limit}&rebuild={rebuild}&do={text}&at={at}"
}

task report_broken_link {
  if router.query("table") is not none and read_place() is none {
    toasts.show("That link couldn’t be read, so this is the first lesson.", kind: :warning)
  }
}
