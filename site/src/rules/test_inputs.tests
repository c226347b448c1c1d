import ./plan { read_operations, write_operations }

test "a varied plan is one that a person could type" (seed: Int, length: Length) {
  operations = varied_plan(seed, length: length).operations
  expect read_operations(write_operations(operations)) == operations
}

test "varied plans reach the cases that are easy to miss" {
  plans = List.filled_by(100, seed => varied_plan(seed))
  expect Set.of(plans.map(it => it.slot_count)).size == 13
  expect Set.of(plans.map(it => it.operations[0].verb)).size == 3

  linear = plans.flat_map(it => Run(it, :linear).turns)
  expect linear.any(turn => turn.start.slots.slot_count() >= 1024)
  expect linear.any(turn => turn.steps.has(:drop_old_table) and turn.start.word_count == 0)
  expect linear.any(turn => turn.steps.has(:finish_lap) and turn.steps.has(:have_room))
  expect linear.any(turn => turn.steps.has(:drop_old_table) and turn.start.slots.markers().size > 1)

  robin = plans.flat_map(it => Run(it, :robin_hood).turns.flat_map(turn => turn.steps))
  expect robin.any(step => step is :shift_back(0, _))
  expect robin.any(
    step => step is :move(_, _, journey) and journey.count(part => part is :swap(_)) > 1
  )
}

test "churning plans rebuild after adds and removes, in tables that have grown too" {
  turns = List.filled_by(50, seed => Run(churning_plan(seed), :linear)).flat_map(it => it.turns)
  rebuilt = turns.filter(turn => turn.rehash() == :rebuild)
  for verb in [Verb.add, :remove] {
    expect rebuilt.count(turn => turn.operation.verb == verb) > 30
  }

  expect rebuilt.any(turn => turn.start.slots.slot_count() > 16)
}
