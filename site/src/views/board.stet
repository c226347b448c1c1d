// The dark panel that has the table and all that explains the current step.
import browser
import widgets/tabs
import ../rules/slots { Strategy }
import ../session/playback
import ./keys { take_before_tabs }
import ./readouts { Fullness, HashStrip, Narration }
import ./stage { Stage }
import ./transport { Transport }

pub view BoardPanel() {
  <section
    id="board"
    class="board dark"
    aria-label="The table"
    style.--glide="{playback.speed.glide_ms}ms"
  >
    <header on.mount={take_before_tabs(element)}>
      <tabs.Tabs
        id="strategy"
        aria-label="Strategy"
        items={Strategy.all}
        selected={playback.strategy}
        on.select={playback.choose_strategy(value)}
      >
        view label(strategy) { {strategy.label} }
      </tabs.Tabs>
      <Fullness/>
    </header>
    <tabs.Panel id="strategy">
      // The drawing's height varies, so it comes last, and the buttons stay under the pointer.
      <Transport/>
      <div class="commentary">
        <Narration/>
        <HashStrip/>
      </div>
      <Stage shown={playback.shown_scene} is_chained={playback.strategy is :chaining}/>
    </tabs.Panel>
  </section>
}
