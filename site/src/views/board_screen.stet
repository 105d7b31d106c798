import locale
import ../rules/day { Seat }
import ../state
import ./horse_picker { HorsePicker }
import ./lesson_card { LessonCard }
import ./timeline { Timeline }

type OpenDialog = picker(Seat)

pub view BoardScreen() {
  var open: OpenDialog? = none

  <div class="stack">
    <h1>{locale.date(state.date, style: :full)}</h1>
    <div class="board">
      <section class="stack" aria-label="Lessons">
        for id in state.board.day.timetable() {
          <LessonCard board={state.board} id={id} on.pick={@open = :picker(value)}/>
        }
      </section>
      <div class="beside">
        <Timeline board={state.board} on.pick={@open = :picker(value)}/>
      </div>
    </div>
  </div>
  match @open {
    // Another tab may take the rider out of the lesson while this is open.
    some(:picker(seat)) => if state.board.day.has_seat(seat) {
      <HorsePicker board={state.board} seat={seat} on.close={@open = none}/>
    }
    none => {}
  }
}
