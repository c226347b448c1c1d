// With two, four or eight slots, "cat", "pig", "ram" and "elm" share a home. With eight, it's 6.
fn table_of(words: [Str], slot_count: SlotCount = 8) -> Linear {
  var linear = Linear(slot_count), steps = List<Step>()
  for word in words {
    :opening(slot) = linear.search(word, edit steps) else panic("there's no opening")
    linear.put(word, slot, edit steps)
  }

  linear
}

test "words that collide take the next slots, round the end of the table" {
  entries = table_of(["cat", "pig", "ram"]).entries()
  expect entries.map(entry => "{entry.spot.slot} {entry.word} +{entry.distance}")
    == ["0 ram +2", "6 cat +0", "7 pig +1"]
}

test "a search goes past a marker, and offers the first one to a new word" {
  var linear = table_of(["cat", "pig", "ram"]), steps = List<Step>()
  linear.erase("cat", 6, edit steps)
  linear.erase("pig", 7, edit steps)
  steps.clear()
  expect linear.search("ram", edit steps) == :found(0)
  expect steps == [:go_home(6), :pass_marker(6), :pass_marker(7), :meet_word(Spot { slot: 0 })]
  expect linear.search("elm", edit steps) == :opening(6)
  expect linear.markers() == [6, 7]
}

test "with no empty slot, a search stops after one lap" {
  var linear = table_of(["cat", "pig"], slot_count: 2), steps = List<Step>()
  expect linear.search("elm", edit steps) == :no_room
  expect steps.size == 4 and steps.last() == :finish_lap
  linear.erase("pig", 1, edit steps)
  expect linear.search("elm", edit steps) == :opening(1)
}
