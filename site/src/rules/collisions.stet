// Finds words that share a home slot.
import ./hash_table { HashTable, capacity }
import ./hashing { SlotCount, home_of }

const wanted = 3

const dictionary: Str = embed "dictionary.txt"

// In a large table few real words share a slot, so "owl2" up to "owl1999" come after them.
const last_number = 1999

pub data Collisions {
  others: List<Text>,
  // The others, after the word itself if that isn't stored yet.
  to_add: List<Text>,
  // The table's size once they've been added.
  later_slot_count: SlotCount,
}

// Adding the words may make the table grow, so they're chosen for the size that it will have by
// then. Sizes double, so they collide at each smaller one too. Each `round` gives the next few.
pub fn find_collisions(words: HashTable, word: Str, round: Size) -> Collisions {
  stored = words.slots.entries().map(entry => entry.word)
  missing: List<Text> = if stored.has(word) { [] } else { [word] }
  var slot_count = words.slots.slot_count()
  while capacity(slot_count, words.limit) < stored.size + missing.size + wanted { slot_count *= 2 }

  all = housemates(word, slot_count, stored + missing)
  others =
    List.filled_by(min(wanted, all.size), index => copy all[(round * wanted + index) % all.size])
  Collisions { to_add: missing + others, others, later_slot_count: slot_count }
}

// Stops once there are enough for a few rounds.
fn housemates(word: Str, slot_count: SlotCount, taken: [Text]) -> List<Text> {
  home = home_of(word, slot_count)
  var found = List<Text>()
  for number in 1..=last_number {
    for other in numbered(number) {
      if home_of(other, slot_count) == home and not taken.has(other) { found.push(other) }
    }

    if found.size >= 3 * wanted { break }
  }

  found
}

fn numbered(number: Int) -> List<Text> {
  dictionary.words().list().map(stem => if number == 1 { "{stem}" } else { "{stem}{number}" })
}
