// The same tables in Python, as one might write them in an interview. The page only shows this
// code. In its file, a line ends with "#:" and the names of the steps for which it's lit. One
// that also has "optional" is shown only if the table rebuilds to clear its markers.
import ./plan { Verb }
import ./run { Turn }
import ./scene { scene_after }
import ./steps { Step }

const source: Str = embed "hash_table.py"

data Line { code: Text, cues: List<Text> }

const all_lines = source.lines().map(line => read_line(line))
const plain_lines = all_lines.filter(line => not line.cues.has("optional"))

fn lines_for(clears_markers: Bool) -> [Line] {
  if clears_markers { all_lines } else { plain_lines }
}

pub fn program(clears_markers: Bool) -> Text {
  lines_for(clears_markers).map(line => line.code).join("\n")
}

// One function, and the first and last of its lines to light, counted from 1.
pub data Excerpt { code: Text, marked: (Int, Int) }

fn read_line(line: Str) -> Line {
  (code, cues) = line.cut_text("  #: ")
  Line { code, cues: (cues else "").words().list().map(cue => "{cue}") }
}

pub fn excerpt_for(turn: Turn, index: Int) -> Excerpt {
  lines = lines_for(turn.start.clears_markers)
  cue = cue_of(turn.steps[index], turn.operation.verb)
  is_displaced = scene_after(turn, index).hand?.is_displaced else false
  if is_displaced and excerpt_at(lines, "displaced.{cue}") is some(found) { return found }
  if turn.rehash() == :rebuild and excerpt_at(lines, "rebuilding.{cue}") is some(found) {
    return found
  }

  excerpt_at(lines, "{turn.start.slots.strategy().name}.{cue}")
    else excerpt_at(lines, cue)
    else panic("the listing has no line for a step")
}

fn excerpt_at(lines: [Line], cue: Str) -> Excerpt? {
  first = try lines.find_where(line => line.cues.has(cue))
  last = try lines.find_last_where(line => line.cues.has(cue))
  blank = try lines[..first].find_last_where(line => line.code.is_empty())
  end = last + (lines[last..].find_where(line => line.code.is_empty()) else (lines.size - last))

  // A method is indented by four spaces, which aren't needed away from its class.
  code = lines[blank + 1..end].map(line => "{line.code[4..]}").join("\n")
  Excerpt { code, marked: (first - blank, last - blank) }
}

table cue_of(step: Step, verb: Verb) -> Str {
  :go_home(_)       | _       => "go_home"
  :pass_word(_)     | _       => "pass_word"
  :pass_marker(_)   | _       => "pass_marker"
  :meet_word(_)     | _       => "meet_word"
  :meet_empty(_)    | _       => "meet_empty"
  :meet_richer(_)   | _       => "meet_richer"
  :finish_lap       | _       => "finish_lap"
  :place(_)         | _       => "place"
  :swap(_)          | _       => "swap"
  :take_out(_)      | _       => "take_out"
  :leave_marker(_)  | _       => "leave_marker"
  :shift_back(_, _) | _       => "shift_back"
  :stop_shifting(_) | _       => "stop_shifting"
  :have_room        | _       => "have_room"
  :grow(_)          | _       => "grow"
  :rebuild(_, _)    | :add    => "add.rebuild"
  :rebuild(_, _)    | _       => "remove.rebuild"
  :move(_, _, _)    | _       => "move"
  :drop_old_table   | _       => "drop_old_table"
  :finish(true)     | :add    => "duplicate"
  :finish(false)    | :add    => "added"
  :finish(_)        | :find   => "find"
  :finish(true)     | :remove => "removed"
  :finish(false)    | :remove => "absent"
}
