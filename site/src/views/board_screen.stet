import locale
import ../state
import ./lesson_card { LessonCard }
import ./timeline { Timeline }

pub view BoardScreen() {
  <div class="stack">
    <h1>{locale.date(state.date, style: :full)}</h1>
    <div class="board">
      <section class="stack" aria-label="Lessons">
        for id in state.board.day.timetable() { <LessonCard board={state.board} id={id}/> }
      </section>
      <div class="beside"><Timeline board={state.board}/></div>
    </div>
  </div>
}
