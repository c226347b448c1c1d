// How a word gets its home slot, and how slots follow each other round the end of a table.

pub const multiplier: u32 = 31

pub type SlotCount = Size where it >= 1

// Adds one character to a hash. This is the rule of Java's String.hashCode, read as unsigned. It
// isn't a strong hash, but it can be checked by hand.
pub fn mix(so_far: u32, letter: Char) -> u32 { so_far *% multiplier +% u32(letter) }

// The sum that the page shows, as someone would work it out by hand.
spec fn hash_by_hand(letters: [Char]) -> Int {
  last = letters.last() else return 0
  (hash_by_hand(letters[..letters.size - 1]) * 31 + Int(u32(last))) % 4_294_967_296
}

pub fn hash_of(word: Str) -> u32 {
  claim Int(result) == hash_by_hand(word.chars.list())

  var so_far: u32 = 0
  for letter in word.chars { so_far = mix(so_far, letter) }
  so_far
}

pub fn home_of(word: Str, slot_count: SlotCount) -> Int {
  claim 0 <= result < slot_count
  claim result == hash_by_hand(word.chars.list()) % slot_count

  Int(hash_of(word)) % slot_count
}

// Counting `distance` slots on from the word's home, within one lap, leads to `slot`.
pub spec fn is_past_home(word: Str, slot: Int, distance: Int, slot_count: SlotCount) -> Bool {
  reached = home_of(word, slot_count) + distance
  0 <= distance < slot_count and (reached == slot or reached == slot + slot_count)
}

// The slot that lies `distance` after `start`, within one lap.
pub fn slot_after(start: Size, distance: Size, slot_count: Size) -> Int {
  if start + distance < slot_count { start + distance } else { start + distance - slot_count }
}

// How many steps forward it takes to get from one slot to another.
pub fn gap(from: Size, to: Size, slot_count: Size) -> Int {
  claim if from < slot_count and to < slot_count {
    0 <= result < slot_count and (from + result == to or from + result == to + slot_count)
  }

  if from <= to { to - from } else { slot_count - from + to }
}
