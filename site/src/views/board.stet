// The dark panel that has the table and all that explains the current step.
import browser
import widgets/tabs
import ../rules/slots { Strategy }
import ../session/playback
import ./readouts { Fullness, HashStrip, Narration }
import ./stage { Stage }
import ./transport { Control, Transport, press }

pub view BoardPanel() {
  <section
    id="board"
    class="board dark"
    aria-label="The table"
    style.--glide="{playback.speed.glide_ms}ms"
  >
    <header on.mount={element.on_keydown(key => skip_on_shift_arrow(key), capture: true)}>
      <tabs.Tabs
        id="strategy"
        aria-label="Strategy"
        items={Strategy.all}
        selected={playback.strategy}
        on.select={playback.choose_strategy(value)}
      >
        view label(strategy) { {strategy.label} }
      </tabs.Tabs>
      <Fullness/>
    </header>
    <tabs.Panel id="strategy">
      // The drawing's height varies, so it comes last, and the buttons stay under the pointer.
      <Transport/>
      <div class="commentary">
        <Narration/>
        <HashStrip/>
      </div>
      <Stage shown={playback.shown_scene} is_chained={playback.strategy is :chaining}/>
    </tabs.Panel>
  </section>
}

// The panel may grow to the screen's height, so it goes to the top. A large window has room for it
// below the masthead, unless a touch screen's larger buttons take that room.
pub fn show_board() {
  if Window.matches_media("(min-width: 75rem) and (min-height: 47rem) and (pointer: fine)") {
    Window.scroll_into_view("board")
  } else {
    Window.scroll_to("board")
  }
}

// The tabs take an arrow even with Shift held, so this has to hear it before they do.
fn skip_on_shift_arrow(key: KeyboardEvent) {
  if not key.shift_key or key.alt_key or key.ctrl_key or key.meta_key { return }
  control: Control = match key.key {
    "ArrowLeft" => :skip_back
    "ArrowRight" => :skip_forward
    else => return
  }

  key.stop_propagation()
  key.prevent_default()
  press(control)
}
