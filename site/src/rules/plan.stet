// What a person asks for: a sequence of operations and the table to run it on, and how those are
// read from text.
import unicode
import ./hash_table { FirstSlotCount, LimitPercent }

// A longer word wouldn't fit in a slot's picture, and a longer sequence would need pages of slots.
pub const max_letters = 12
pub const max_operations = 100

pub type Verb = add | find | remove

pub data Operation { verb: Verb, word: Text }

pub data Plan {
  operations: List<Operation> = [],
  slot_count: FirstSlotCount = 8,
  limit: LimitPercent = 75,
  clears_markers: Bool = false,
}

pub type Setting = slot_count(FirstSlotCount) | limit(LimitPercent) | clears_markers(Bool)

// Something that's wrong with what was typed, and the line that it's on, counted from 1.
pub data Mistake { message: Text, line: Size = 1 }

pub fn Plan.with_setting(self, setting: Setting) -> Plan {
  match setting {
    :slot_count(slot_count) => Plan { ..self, slot_count }
    :limit(limit) => Plan { ..self, limit }
    :clears_markers(clears_markers) => Plan { ..self, clears_markers }
  }
}

pub fn Operation.label(self) -> Text { "{@verb.name} {@word}" }

// Reads words that have spaces or commas between them. Case matters, as it does in a real table.
pub fn read_words(text: Str) -> List<Text> {
  // An accent can be typed in two ways that look alike, which mustn't make two different words.
  var spaced = ""
  for letter in unicode.nfc(text).chars {
    spaced.push_char(
      if letter == ',' or unicode.trim("{letter}").is_empty() { ' ' } else { letter }
    )
  }

  var words = List<Text>()
  for word in spaced.words() {
    check_word(word)
    words.push(word)
  }

  words
}

fn check_word(word: Str) {
  if word.char_count() > max_letters {
    start = unicode.first_graphemes(word, max_letters)
    fail Mistake { message: "“{start}…” is too long. A word can have up to {max_letters} letters." }
  }

  for letter in word.chars {
    // An invisible character would make one word seem to be stored twice.
    is_letter = unicode.is_word_char(letter) and not unicode.is_default_ignorable(letter)
    if not (is_letter or letter is '-' | '_' | '\'' | '’') {
      fail Mistake { message: "“{word}” isn’t a word. Use letters and digits." }
    }
  }
}

pub fn check_length(operation_count: Int) {
  if operation_count > max_operations {
    fail Mistake { message: "A sequence can have up to {max_operations} operations." }
  }
}

// Reads lines such as "add cat dog". A semicolon does the job of a new line.
pub fn read_operations(text: Str) -> List<Operation> {
  var operations = List<Operation>()
  for index, line in text.lines() {
    {
      for command in line.split(';') { operations.append(read_command(command)) }
      check_length(operations.size)
    } catch mistake {
      fail Mistake { ..mistake, line: index + 1 }
    }
  }

  operations
}

fn read_command(command: Str) -> List<Operation> {
  words = read_words(command)
  first = words.first() else return []
  verb = Verb.from_name(first.lower_ascii())
    else fail Mistake { message: "Begin with add, find or remove, and not “{first}”." }

  if words.size == 1 { fail Mistake { message: "Say which words to {verb.name}." } }
  words[1..].map(word => Operation { verb, word })
}

// Neighbors that have the same verb share a line.
pub fn write_operations(operations: [Operation], separator: Str = "\n") -> Text {
  var text = ""
  for index, operation in operations {
    if index == 0 {
      text.add(operation.label())
    } else if operations[index - 1].verb == operation.verb {
      text.add(" {operation.word}")
    } else {
      text.add("{separator}{operation.label()}")
    }
  }

  text
}
