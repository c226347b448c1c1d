// Fits the drawing to the screen: how many slots go in a row, which part of it is scrolled into
// view, and which slots are near enough to draw. Its height is settled in fitting.css.
import browser
import ../rules/picture { Cell, Picture }
import ./scrolling { keep_in_view, middle_of_view }

// In a window that's narrower than this, a row of eight slots would be too small to read.
// fitting.css stacks the panel's other parts at the same width, so change the two together.
const width_for_eight = 700

// A tall drawing shrinks no further than this, at which a word's 16-pixel letters are about 11.
const least_scale_percent = 70

// The slots that are drawn go on at least this far out of view, so that they're ahead of a scroll.
const spare_height = 400

// Such a window has room below the masthead for the table's panel at its tallest. From 75rem across
// the masthead is one row, and 47rem is the 26rem and the 21rem of --tallest-box in fitting.css.
// A touch screen's larger buttons would take that room.
const roomy_window = "(min-width: 75rem) and (min-height: 47rem) and (pointer: fine)"

var window_size = Window.size()

pub live columns = if @window_size.0 < width_for_eight { 4 } else { 8 }

task follow_window {
  loop {
    await Window.wait_for(["resize"])
    @window_size = Window.size()
  }
}

// The panel may grow to the screen's height, so it goes to the top unless it has room where it is.
pub fn show_board() {
  if Window.matches_media(roomy_window) {
    Window.scroll_into_view("board")
  } else {
    Window.scroll_to("board")
  }
}

// The drawing's box, which scrolls to follow the search. `parts` draws what's in the drawing, and
// is given the slots to draw.
pub view DrawingBox(drawing: Picture, label: Text, parts: view(List<Cell>)) {
  // On a small screen the box has what the narration leaves, which varies from step to step.
  var box_height = 0

  // The height in the drawing that has been scrolled to.
  var middle_y = 0

  live band = drawing.action_band

  // Thousands of slots take seconds to draw, so those that are far out of view are left out. The
  // ones around the action are ready before the box scrolls there.
  live near_cells = drawing.cells_near([@middle_y, @band.bottom], @window_size.1 + spare_height)

  // A step that changes none of these leaves the drawing where a person has scrolled it.
  task follow_action {
    restart on @band, drawing.height, @window_size, @box_height

    await next_draw()
    height = F64(drawing.height)
    keep_in_view("stage", F64(@band.top) / height, F64(@band.bottom) / height)

    // A change of scale brings other slots into view, even with no scrolling.
    note_scroll()
  }

  fn note_scroll() {
    fraction = middle_of_view("stage") else return
    @middle_y = (fraction * F64(drawing.height)).to_int_clamped(0, drawing.height)
  }

  <div
    id="stage"
    class="stage"
    on.mount={ResizeObserver(_ => @box_height = element.client_height).observe(element)}
    on.scroll={note_scroll()}
  >
    <svg
      key={drawing.columns}
      style.--least-height="{drawing.height * least_scale_percent / 100}px"
      viewBox="0 0 {drawing.width()} {drawing.height}"
      role="img"
      aria-label={label}
    >
      parts(@near_cells)
    </svg>
  </div>
}
