import browser
import icons { Icon }
import widgets/toasts
import widgets/tooltips
import ./session/browser_history
import ./views/board { BoardPanel }
import ./views/code { CodePanel }
import ./views/comparison { Comparison }
import ./views/composer { Composer }
import ./views/histogram { DistancePanel }
import ./views/keys
import ./views/lesson_bar { LessonButtons, Question }
import ./views/sequence { Sequence }
import ./views/settings { Settings }

action copy_link() {
  skip if running

  browser_history.save_address()
  if await Clipboard.write("{window.origin}{Window.address()}") {
    toasts.show("Copied a link to this operation.", kind: :success)
  } else {
    toasts.show("This browser wouldn’t copy it. The link is in the address bar.", kind: :warning)
  }
}

view Page() {
  <div class="page" on.keydown={keys.hear_on_page(event)}>
    <header class="masthead">
      <h1>"Inside a Hash Table"</h1>
      <LessonButtons/>
      <button class="ghost small share" on.click={copy_link()}>
        <Icon name={icons.link}/>"Copy link"
      </button>
    </header>
    <main class="workbench">
      <div class="showpiece">
        <Question/>
        <BoardPanel/>
      </div>
      <div class="sidebar">
        <Composer/>
        <Sequence/>
        <Settings/>
      </div>
      <div class="details">
        <DistancePanel/>
        <CodePanel/>
        <Comparison/>
      </div>
    </main>
    <tooltips.Tooltips/>
    <toasts.ToastList/>
  </div>
}
