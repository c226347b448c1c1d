import ./hash_table { LimitPercent }
import ./plan { max_operations, read_words }
import ./steps { Step }

type Stored = Int where 0 <= it <= 96

test "the words are new, and collide both before and after they're added" (
  stored: Stored,
  limit: LimitPercent,
  pick: u8,
  round: u8,
) {
  var words = HashTable(:linear, 8, limit), steps = List<Step>()
  for stem in dictionary.words().list()[..stored] { _ = words.add(stem, edit steps) }
  word = dictionary.words().list()[pick]
  first_size = words.slots.slot_count()

  found = find_collisions(words, word, round)
  expect found.others.size == 3 and read_words(found.others.join(" ")) == found.others
  for added in found.to_add { expect words.add(added, edit steps) }
  expect words.slots.slot_count() == found.later_slot_count and words.find(word, edit steps)
  for size in [first_size, found.later_slot_count] {
    expect found.others.all(other => home_of(other, size) == home_of(word, size))
  }
}

// A slot of a smaller table has all the words of several slots of the largest.
test "every slot has two rounds of words left, even if a whole sequence has come from it" {
  set_time_limit(2m)
  var slot_count = each(4..17)
  while capacity(slot_count, 10) < max_operations + 1 + wanted { slot_count *= 2 }

  var counts = List.filled(slot_count, 0)
  for number in 1..=last_number {
    for word in numbered(number) { counts[home_of(word, slot_count)] += 1 }
  }

  expect (counts.min() else 0) > max_operations + 2 * wanted
}

// Even the longest of them can be added.
expect read_words(numbered(last_number).join(" ")) == numbered(last_number)

test "the button can fill a whole sequence with words that collide" {
  var words = HashTable(:chaining, 8, each(10, 25)), steps = List<Step>()
  while words.word_count < 100 {
    found = find_collisions(words, "dog", 0)
    expect found.others.size == 3
    for added in found.to_add { expect words.add(added, edit steps) }
  }
}
