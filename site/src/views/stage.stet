// The drawing of the table.
import unicode
import ../rules/picture {
  Cell, Picture, Point, Token, cell_width, link_pitch, pitch, token_height, token_width,
}
import ../rules/scene { Scene }
import ./fitting { DrawingBox }

// Distances from this one up share a color.
pub const hottest = 4

pub view Stage(shown: Scene, is_chained: Bool) {
  live drawing = Picture(shown, is_chained, fitting.columns)
  live home = shown.home()

  <DrawingBox drawing={@drawing} label={describe(shown)}>
    view parts(near_cells) {
      for caption in @drawing.captions {
        <text class="caption" x="20" y={caption.y + 14}>{caption.text}</text>
      }
      // A table fades in as a whole, so that a slot doesn't when it's scrolled to.
      for table_id in @drawing.table_ids {
        <g class="cells">
          for cell in near_cells.filter(near => near.table_id == table_id) {
            <SlotCell
              cell={cell}
              height={@drawing.cell_height()}
              is_home={not cell.is_old and @home == cell.slot}
            />
          }
        </g>
      }
      if not is_chained { <Hops trail={@drawing.trail}/> }
      if @drawing.focus is some(at) {
        <g class="focus" style.translate="{at.x}px {at.y}px">
          <rect
            x={-token_width / 2 - 3}
            y="-3"
            width={token_width + 6}
            height={token_height + 6}
            rx="10"
          />
        </g>
      }
      for token in @drawing.tokens { <WordToken token={token} is_chained={is_chained}/> }
    }
  </DrawingBox>
}

view SlotCell(cell: Cell, height: Int, is_home: Bool) {
  <g
    class="cell"
    class.old={cell.is_old}
    class.home={is_home}
    style.translate="{cell.at.x}px {cell.at.y}px"
  >
    <rect x={-cell_width / 2} width={cell_width} height={height} rx="10"/>
    <text class="index" x={9 - cell_width / 2} y="18">"{cell.slot}"</text>
    if is_home {
      <text class="home-tag" x={cell_width / 2 - 9} y="18">"home"</text>
    }
    if cell.has_marker {
      <g class="marker">
        <rect x={-token_width / 2} y="24" width={token_width} height={token_height} rx="7"/>
        <text y="46">"† marker"</text>
      </g>
    }
  </g>
}

view WordToken(token: Token, is_chained: Bool) {
  // A long word is set in smaller letters, so that it fits.
  font_size = min(16, 136 / max(unicode.display_width(token.word), 1))

  <g
    class="token heat-{min(token.distance else 0, hottest)}"
    class.in-hand={token.distance is none}
    class.old={token.is_old}
    style.translate="{token.at.x}px {token.at.y}px"
  >
    if token.distance is none {
      <path class="pointer" d="M -7 {token_height - 1} h 14 l -7 9 z"/>
    } else if is_chained {
      <path class="link" d="M 0 {token_height - link_pitch} V -2 m -4 -5 l 4 5 l 4 -5"/>
    }
    <rect x={-token_width / 2} width={token_width} height={token_height} rx="7"/>
    <text class="word" y="22" font-size={font_size}>{token.word}</text>
    if token.distance is some(distance) and distance > 0 {
      <g class="distance">
        <rect x={token_width / 2 - 22} y={token_height - 8} width="28" height="17" rx="8"/>
        <text x={token_width / 2 - 8} y={token_height + 5}>"+{distance}"</text>
      </g>
    }
  </g>
}

// An arrow from each slot that was probed to the next. It's in two halves, since the next slot may
// be on another row.
view Hops(trail: List<Point>) {
  for index in 1..trail.size {
    (from, to, drop) = (trail[index - 1], trail[index], token_height + 8)
    leaving = "M {from.x} {from.y + drop} q 14 14 {pitch / 2} 14"
    arriving = "M {to.x - pitch / 2} {to.y + drop + 14} q 32 0 44 -13"
    <path class="hop" d="{leaving} {arriving} m -8 2 l 8 -2 l -1 8"/>
  }
}

// What a screen reader says in place of the drawing.
fn describe(shown: Scene) -> Text {
  entries = shown.table.entries.sorted_by(entry => (entry.spot.slot, entry.spot.link))
  parts = entries.map(entry => "{entry.word} in {entry.spot.slot}")
    + shown.table.markers.sorted().map(slot => "a marker in {slot}")
  "{shown.table.slot_count} slots: {if parts.is_empty() { "all empty" } else { parts.join(", ") }}"
}
