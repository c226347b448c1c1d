// What the three kinds of table have in common. Each one writes down its steps as it works, and the
// page plays those back, so what's shown is what the proved code did.

// A place for a word. Only a chain has links after the first.
pub data Spot { slot: Int, link: Int = 0 }

// A stored word. Its distance is the number of slots or links between its home and its spot.
pub data Entry { word: Text, spot: Spot, distance: Int }

// How a search ends: at the word, at the place where the word belongs, or with neither. The number
// is a slot, or for chaining, a link of the home slot's chain.
pub type Search = found(at: Int) | opening(at: Int) | no_room

// The two reasons for moving every word to another table. Growth is to one of twice the size, and a
// rebuild, which clears the markers, to one of the same size. Each begins with a step of its own.
pub type Rehash = growth | rebuild

pub type Step =
  | go_home(slot: Int)
  | pass_word(spot: Spot)
  | pass_marker(slot: Int)
  | meet_word(spot: Spot)
  | meet_empty(spot: Spot)
  | meet_richer(slot: Int)
  | finish_lap
  | place(spot: Spot)
  | swap(slot: Int)
  | take_out(spot: Spot)
  | leave_marker(slot: Int)
  | shift_back(from: Int, to: Int)
  | stop_shifting(slot: Int)
  | have_room
  | grow(slot_count: Int)
  // It has the two counts that caused it.
  | rebuild(marker_count: Int, empty_count: Int)
  // One word's move to the new table is one step, with its search there inside it.
  | move(word: Text, from: Int, steps: List<Step>)
  | drop_old_table
  | finish(was_there: Bool)

// A probe is one look at a slot or a link, whatever is found there.
pub spec fn probes_in(steps: [Step]) -> Int {
  steps.sum(step => match step {
    :move(_, _, journey) => probes_in(journey)
    :pass_word(_) | :pass_marker(_) | :meet_word(_) | :meet_empty(_) | :meet_richer(_) => 1
    :shift_back(_, _) | :stop_shifting(_) => 1
    else => 0
  })
}

pub spec fn rebuilds_in(steps: [Step]) -> Int { steps.count(step => step is :rebuild(_, _)) }

pub fn count_probes(steps: [Step]) -> Int {
  claim result == probes_in(steps)

  steps.sum(step => match step {
    :pass_word(_) | :pass_marker(_) | :meet_word(_) | :meet_empty(_) | :meet_richer(_) => 1
    :shift_back(_, _) | :stop_shifting(_) => 1
    :move(_, _, journey) => count_probes(journey)
    :go_home(_) | :finish_lap | :place(_) | :swap(_) | :take_out(_) | :leave_marker(_) => 0
    :have_room | :grow(_) | :rebuild(_, _) | :drop_old_table | :finish(_) => 0
  })
}
