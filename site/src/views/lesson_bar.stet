import ../rules/lessons
import ../session/changes
import ../session/playback

// A lesson stays open while its settings are played with, but not once its words have changed.
live open_lesson = lessons.all.first_where(
  lesson => lesson.start.saved_plan.operations == playback.open_plan.operations
)

pub view LessonButtons() {
  <nav aria-label="Lessons">
    <span class="muted">"Lessons"</span>
    for lesson in lessons.all {
      <button
        class="small ghost"
        aria-pressed={@open_lesson?.title == lesson.title}
        on.click={changes.open(lesson.start)}
      >
        {lesson.title}
      </button>
    }
  </nav>
}

pub view Question() {
  if @open_lesson is some(lesson) {
    <details key={lesson.title} class="question">
      <summary><b>{lesson.question}</b><span>"Answer"</span></summary>
      <p>{lesson.answer}</p>
    </details>
  }
}
