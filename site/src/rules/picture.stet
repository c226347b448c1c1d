// Where each part of a scene goes in the drawing. Slots run in rows, and chains hang below them.
import ./scene { Scene, ShownTable }
import ./steps { Rehash, Spot }

pub const pitch = 108
pub const cell_width = 100
pub const token_width = 88
pub const token_height = 34
pub const link_pitch = 48

const margin = 16
const caption_height = 26

// A word's ring and its distance reach about this far below it.
const overhang = 10

// The word in hand travels in a lane above each row. None is in hand while there are two tables.
const lane_height = 46

// A point is the middle of a part's top edge.
pub data Point { x: Int, y: Int }

pub data Cell { key id: Text, table_id: Text, slot: Int, at: Point, is_old: Bool, has_marker: Bool }

// A word. It keeps its id as it moves, which lets it glide. One that's in hand has no distance.
pub data Token { key id: Text, word: Text, at: Point, distance: Int?, is_old: Bool = false }

// A strip across the drawing, between two heights.
pub data Band { top: Int, bottom: Int }

pub data Caption { key text: Text, y: Int }

pub data Picture {
  is_chained: Bool,
  is_moving: Bool,
  columns: Int,
  height: Int = margin,
  captions: List<Caption> = [],
  table_ids: List<Text> = [],
  cells: List<Cell> = [],
  tokens: List<Token> = [],
  trail: List<Point> = [],
  focus: Point? = none,
  // What has to be in view for the step to be followed. Its foot matters most.
  action_band: Band = Band { top: 0, bottom: 0 },
}

pub fn Picture.width(self) -> Int { @columns * pitch + 2 * margin }

pub fn Picture.cell_height(self) -> Int {
  if @is_chained { 30 } else { 64 }
}

// The slots that are within `reach` of any of these heights.
pub fn Picture.cells_near(self, heights: [Int], reach: Int) -> List<Cell> {
  @cells.filter(cell => heights.any(y => (cell.at.y - y).abs() <= reach))
}

pub fn Picture.new(scene: Scene, is_chained: Bool, columns: Int) -> Picture {
  var picture = Picture { is_chained, is_moving: scene.moving is not none, columns }
  if scene.moving is some(moving) and scene.table_name() is some(name) {
    picture.add_caption("Old table", moving.old_table)
    _ = picture.add_table(moving.old_table, :left_by(moving.rehash))
    picture.add_caption(name, scene.table)
  }

  tops = picture.add_table(scene.table, :current)

  // A search looks past the end of a chain, into the next row's lane. The last row has none.
  if is_chained and not picture.is_moving { picture.height += link_pitch }
  picture.trail = scene.trail.map(spot => picture.point_of(spot, tops))
  picture.focus = scene.focus.map(spot => picture.point_of(spot, tops))
  if picture.band_of_action(scene, tops) is some(band) { picture.action_band = band }
  if scene.hand is some(hand) {
    // A word that's being looked for may be in the table as well, and then it needs its own id.
    id = if scene.table.entry_of(hand.word) is none { copy hand.word } else { "{hand.word}?" }
    at = Point { x: tops[hand.slot].x, y: tops[hand.slot].y - lane_height }
    picture.tokens.push(Token { id, word: hand.word, at, distance: none })
  }

  // A browser drops an element's transition if it's reordered, so the order has to be a fixed one.
  picture.tokens.sort_by(token => token.id[..])
  picture
}

fn Picture.add_caption(edit self, name: Str, table: ShownTable) {
  text = "{name}, {table.slot_count} slots"
  @captions.push(Caption { text, y: @height })
  @height += caption_height
}

// Which of a scene's tables this is: the one in use, or the old one that a rehash is leaving.
type Role = current | left_by(Rehash)

// A table that keeps its id from one picture to the next glides to its place, and any other fades
// in. So an outgrown table stays as the old one, but a rebuilt table stays as the fresh one.
fn id_of(role: Role, slot_count: Int) -> Text {
  match role {
    :current | :left_by(:growth) => "{slot_count}"
    :left_by(:rebuild) => "old {slot_count}"
  }
}

// Returns the point of each slot.
fn Picture.add_table(edit self, table: ShownTable, role: Role) -> List<Point> {
  (table_id, is_old) = (id_of(role, table.slot_count), role is :left_by(_))
  left = (@width() - (min(@columns, table.slot_count) - 1) * pitch) / 2
  @table_ids.push(table_id)
  var tops = List<Point>()
  for first in 0..table.slot_count by @columns {
    @height += if @is_moving { 4 } else { lane_height }
    for slot in first..min(first + @columns, table.slot_count) {
      at = Point { x: left + (slot - first) * pitch, y: @height }
      id = "{slot} of {table_id}"
      @cells.push(Cell { id, table_id, slot, at, is_old, has_marker: table.markers.has(slot) })
      tops.push(at)
    }

    @height += @cell_height() + @links_in_row(table, first) * link_pitch + margin
  }

  for entry in table.entries {
    at = @point_of(entry.spot, tops)
    @tokens.push(Token { id: entry.word, word: entry.word, at, distance: entry.distance, is_old })
  }

  tops
}

// A row has room for its longest chain, or else for one link.
fn Picture.links_in_row(self, table: ShownTable, first: Int) -> Int {
  if not @is_chained { return 0 }
  in_row = table.entries.filter(entry => first <= entry.spot.slot < first + @columns)
  in_row.map(entry => entry.spot.link + 1).max() else 1
}

// It runs from the lane above the step's slot to the foot of that slot, or of its link. When a
// removal or a miss is over, only the trail says where it took place. A rebuild leaves just the
// home.
fn Picture.band_of_action(self, scene: Scene, tops: [Point]) -> Band? {
  spot = if scene.hand is none { scene.focus else scene.trail.last() } else { scene.focus }
  slot = try (spot?.slot else scene.hand?.slot else scene.home())
  foot = match spot {
    some(at) if @is_chained => @point_of(at, tops).y + token_height
    else => tops[slot].y + @cell_height()
  }

  Band { top: tops[slot].y - lane_height, bottom: foot + overhang }
}

fn Picture.point_of(self, spot: Spot, tops: [Point]) -> Point {
  drop = if @is_chained {
    @cell_height() + (spot.link + 1) * link_pitch
  } else {
    @cell_height() - 6
  }

  Point { x: tops[spot.slot].x, y: tops[spot.slot].y + drop - token_height }
}
