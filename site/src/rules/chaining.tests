// With eight slots, all of these have slot 6 as their home.
fn one_chain() -> Chaining {
  var chaining = Chaining(8), steps = List<Step>()
  for word in ["cat", "pig", "ram"] { chaining.put(word, edit steps) }
  chaining
}

test "a search walks the home's chain to its end" {
  var steps = List<Step>()
  expect one_chain().search("elm", edit steps) == :opening(3)
  expect steps == [
    :go_home(6),
    :pass_word(Spot { slot: 6, link: 0 }),
    :pass_word(Spot { slot: 6, link: 1 }),
    :pass_word(Spot { slot: 6, link: 2 }),
    :meet_empty(Spot { slot: 6, link: 3 }),
  ]
}

test "erasing a link closes up the chain" {
  var chaining = one_chain(), steps = List<Step>()
  chaining.erase("pig", 1, edit steps)
  expect chaining.search("ram", edit steps) == :found(1)
  expect chaining.entries().map(entry => "{entry.word} {entry.distance}") == ["cat 0", "ram 1"]
}
