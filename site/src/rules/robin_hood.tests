// With eight slots, the home of "cat", "pig" and "ram" is 6, of "ant" and "fox" 7, and of "bee" 2.
fn table_of(words: [Str]) -> RobinHood {
  var robin = RobinHood(8), steps = List<Step>()
  for word in words {
    :opening(slot) = robin.search(word, edit steps) else panic("there's no opening")
    if robin.entries().size == robin.slots.size { panic("the table is full") }
    robin.put(word, slot, edit steps)
  }

  robin
}

fn layout(robin: RobinHood) -> Text { robin.slots.map(slot => copy slot else "_").join(" ") }

test "a poor word takes a rich one's slot, but not that of its equal" {
  var robin = table_of(["cat", "ant", "fox"]), steps = List<Step>()
  expect robin.search("pig", edit steps) == :opening(7)
  robin.put("pig", 7, edit steps)
  expect layout(robin) == "fox ant _ _ _ _ cat pig"
  expect steps == [
    :go_home(6),
    :pass_word(Spot { slot: 6 }),
    :meet_richer(7),
    :swap(7),
    :pass_word(Spot { slot: 0 }),
    :meet_empty(Spot { slot: 1 }),
    :place(Spot { slot: 1 }),
  ]
}

test "erasing shifts words back, and stops at one that's at home" {
  var robin = table_of(["cat", "pig", "ram", "ant", "bee"]), steps = List<Step>()
  expect layout(robin) == "ram ant bee _ _ _ cat pig"
  robin.erase("pig", 7, edit steps)
  expect layout(robin) == "ant _ bee _ _ _ cat ram"
  expect steps
    == [:take_out(Spot { slot: 7 }), :shift_back(0, 7), :shift_back(1, 0), :stop_shifting(2)]
}
