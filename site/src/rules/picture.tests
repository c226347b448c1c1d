import ./helpers { in_order, run_text }
import ./run { Run, Turn }
import ./scene { scene_after }
import ./slots { Strategy }
import ./steps { Entry }
import ./test_inputs { Length, churning_plan, varied_plan }

// As a person would see it, a word belongs to the nearest slot that begins above it.
fn cell_over(picture: Picture, token: Token) -> Cell {
  above = picture.cells.filter(cell => cell.at.x == token.at.x and cell.at.y <= token.at.y)
  above.max_by(cell => cell.at.y) else panic("a word is under no slot")
}

// Works out a table from where things are drawn.
fn read_table(picture: Picture, is_old: Bool = false) -> ShownTable? {
  cells = picture.cells.filter(cell => cell.is_old == is_old)
  if cells.is_empty() { return none }
  var entries = List<Entry>()
  for token in picture.tokens.sorted_by(it => it.at.y) {
    distance = token.distance else continue
    cell = cell_over(picture, token)
    if cell.is_old != is_old { continue }
    link = entries.count(entry => entry.spot.slot == cell.slot)
    entries.push(Entry { word: token.word, spot: Spot { slot: cell.slot, link }, distance })
  }

  markers = cells.filter(cell => cell.has_marker).map(cell => cell.slot)
  in_order(ShownTable { slot_count: cells.size, entries, markers })
}

test "a picture reads back as its scene, and no word hides another" (
  seed: Int,
  length: Length,
  strategy: Strategy,
  is_narrow: Bool,
) {
  // A picture is slow to read, so this takes the last operation, and the last that grew the table.
  turns = Run(varied_plan(seed, length: length), strategy).turns
  for chosen in [turns.last(), turns.last_where(it => it.steps.has(:drop_old_table))] {
    turn = chosen else continue
    check_pictures(turn, is_narrow)
  }
}

test "the two tables of a rebuild are drawn apart" (seed: Int, length: Length, is_narrow: Bool) {
  turns = Run(churning_plan(seed, length: length), :linear).turns
  if turns.last_where(it => it.rehash() == :rebuild) is some(turn) {
    check_pictures(turn, is_narrow)
  }
}

// The ids of the tables that are drawn, each time that they change.
fn ids_through(turn: Turn) -> List<Text> {
  var frames = List<Text>()
  for done in 1..=turn.steps.size {
    frame = Picture(scene_after(turn, done), false, 8).table_ids.join(", ")
    if frames.last() != frame { frames.push(frame) }
  }

  frames
}

test "an outgrown table stays on as the old one, and a rebuilt one as the fresh one" {
  text = "add a b c d; remove a; add e f"
  whole = run_text(text, :linear, slot_count: 4, limit: 100, clears_markers: true)
  expect ids_through(whole.turns[4]) == ["4", "old 4, 4", "4"]
  expect ids_through(whole.turns[6]) == ["4", "4, 8", "8"]
}

fn check_pictures(turn: Turn, is_narrow: Bool) {
  for done in 1..=turn.steps.size {
    scene = scene_after(turn, done)
    picture = Picture(scene, turn.start.slots is :chaining(_), if is_narrow { 4 } else { 8 })
    expect read_table(picture) == in_order(scene.table)
    expect read_table(picture, is_old: true)
      == scene.moving.map(moving => in_order(moving.old_table))

    in_hand = picture.tokens.filter(token => token.distance is none).map(token => token.word)
    expect in_hand.size <= 1 and in_hand.first() == scene.hand?.word
    expect Set.of(picture.tokens.map(token => token.id)).size == picture.tokens.size
    expect Set.of(picture.tokens.map(token => token.at)).size == picture.tokens.size
    expect Set.of(picture.cells.map(cell => cell.id)).size == picture.cells.size
    expect Set.of(picture.captions.map(caption => caption.text)).size == picture.captions.size
    if scene.focus is not none or scene.hand is not none { check_band(picture) }
  }
}

// The band to keep in view has the ringed place, the word in hand, and the slot that they're at.
fn check_band(picture: Picture) {
  band = picture.action_band
  hand = picture.tokens.first_where(token => token.distance is none)?.at
  for at in [picture.focus, hand].filter_map(point => point) {
    expect band.top <= at.y and at.y + token_height <= band.bottom
  }

  in_band =
    picture.cells.filter(cell => band.top <= cell.at.y <= band.bottom - picture.cell_height())
  x = picture.focus?.x else hand?.x
  expect in_band.any(cell => x == cell.at.x and not cell.is_old)
}
