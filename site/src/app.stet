import widgets/shortcuts
import widgets/tooltips
import ./views/board { BoardPanel }
import ./views/code { CodePanel }
import ./views/comparison { Comparison }
import ./views/composer { Composer }
import ./views/histogram { DistancePanel }
import ./views/lesson_bar { LessonButtons, Question }
import ./views/sequence { Sequence }
import ./views/settings { Settings }
import ./views/transport

view Page() {
  var listener = shortcuts.Listener()

  <div
    class="page"
    on.keydown={
      if @listener.press(event, transport.commands) is some(control) { transport.press(control) }
    }
  >
    <header class="masthead">
      <h1>"Inside a Hash Table"</h1>
      <LessonButtons/>
    </header>
    <main class="workbench">
      <div class="showpiece">
        <Question/>
        <BoardPanel/>
      </div>
      <div class="sidebar">
        <Composer/>
        <Sequence/>
        <Settings/>
      </div>
      <div class="details">
        <DistancePanel/>
        <CodePanel/>
        <Comparison/>
      </div>
    </main>
    <tooltips.Tooltips/>
  </div>
}
