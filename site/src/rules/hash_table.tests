import ./helpers { each_strategy }
import ./test_inputs { Pick, pool }

type Change = add(Pick) | remove(Pick)

test "every strategy behaves as a set does" (
  changes: List<Change>,
  slot_count: FirstSlotCount,
  limit: LimitPercent,
) {
  for strategy in Strategy.all {
    var words = HashTable(strategy, slot_count, limit), model = Set<Text>()
    for change in changes {
      var steps = List<Step>()
      match change {
        :add(pick) => {
          expect words.add(pool[pick], edit steps) == not model.has(pool[pick])
          _ = model.add(pool[pick])
        }
        :remove(pick) =>
          expect words.remove(pool[pick], edit steps) == model.swap_remove(pool[pick])
      }

      for word in pool {
        expect words.find(word, edit steps) == model.has(word)
        expect words.slots.entries().count(entry => entry.word == word) == Int(model.has(word))
      }
    }

    expect words.slots.strategy() == strategy
  }
}

test "a table may reach its limit exactly, and a duplicate doesn't take it over" {
  var words = HashTable(each_strategy(), 4, 75), steps = List<Step>()
  for word in ["cat", "pig", "ram", "cat"] { _ = words.add(word, edit steps) }
  expect words.slots.slot_count() == 4
  _ = words.add("elm", edit steps)
  expect words.slots.slot_count() == 8
  expect steps.count(step => step is :move(_, _, _)) == 3
}

test "markers don't count toward the limit, and growing drops them" {
  var words = HashTable(:linear, 8, 25), steps = List<Step>()
  for word in ["cat", "ant", "bee"] {
    _ = words.add(word, edit steps)
    _ = words.remove(word, edit steps)
  }

  for word in ["dog", "cod"] { _ = words.add(word, edit steps) }
  expect words.slots.slot_count() == 8 and words.slots.markers() == [2, 6, 7]
  _ = words.add("hen", edit steps)
  expect words.slots.slot_count() == 16 and words.slots.markers() == []
}
