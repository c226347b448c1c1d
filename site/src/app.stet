import widgets/tabs
import ./rules/slots { Strategy }
import ./session
import ./views/readouts { Fullness, HashStrip, Narration }
import ./views/stage { Stage }

view Page() {
  <div class="page">
    <header class="masthead">
      <h1>"Inside a Hash Table"</h1>
      <p>"Follow each insert, lookup and deletion, one slot at a time."</p>
    </header>
    <main>
      <section class="board dark" aria-label="The table">
        <tabs.Tabs
          id="strategy"
          aria-label="Strategy"
          items={Strategy.all}
          selected={session.strategy}
          on.select={session.choose_strategy(value)}
        >
          view label(strategy) { {strategy.label} }
        </tabs.Tabs>
        <Fullness/>
        <tabs.Panel id="strategy">
          <HashStrip/>
          <Stage shown={session.shown_scene} is_chained={session.strategy is :chaining}/>
          <Narration/>
        </tabs.Panel>
        <button disabled={session.is_at_start} on.click={session.step_back()}>
          "Previous step"
        </button>
        <button disabled={session.is_at_end} on.click={session.step_forward()}>"Next step"</button>
      </section>
    </main>
  </div>
}
