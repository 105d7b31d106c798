// One lesson on the board. It shows no weights, since riders can often see the office screen.
import icons { Icon }
import ../rules/board { Board }
import ../rules/day { Day, Seat }
import ../rules/lesson { LessonId }
import ../rules/yard { HorseId }
import ../state
import ../state/commands
import ./portrait { Portrait }
import ./reasons { what_went_wrong }

pub view LessonCard(board: Board, id: LessonId, on.pick: Seat, on.open) {
  live waiting = board.waiting()

  lesson = board.day.lessons.get(id) else return

  <article class="lesson" data-activity={lesson.activity}>
    <header>
      <h3><time>{lesson.hours()}</time>" {lesson.title}"</h3>
      <span class="effort">"{lesson.activity.label} · {lesson.points()} pts"</span>
      <button
        class="ghost icon small"
        aria-label="Edit {lesson.title}"
        data-tip="Edit the lesson and its riders"
        on.click={on.open()}
      >
        <Icon name={icons.pencil}/>
      </button>
    </header>
    match board.day.phase(id) {
      :to_come => {}
      :under_way => <p class="phase under-way">"Under way"</p>
      :over => <p class="phase">"Over"</p>
    }
    <ul>
      for seat in board.day.seats_shown_in(id) key seat.rider {
        <SeatRow board={board} seat={seat} is_waiting={@waiting.has(seat)} on.pick={on.pick(seat)}/>
      }
      for horse in board.left(id) key horse { <LeftRow day={board.day} lesson={id} horse={horse}/> }
    </ul>
    if lesson.riders.is_empty() {
      <p><button class="link" on.click={on.open()}>"Add riders"</button></p>
    }
  </article>
}

view SeatRow(board: Board, seat: Seat, is_waiting: Bool, on.pick) {
  day = board.day
  level = day.yard.riders.get(seat.rider)?.level.label else "Removed"

  <li>
    <button class="plain seat" aria-haspopup="dialog" on.click={on.pick()}>
      <span class="rider">{day.rider_name(seat.rider)}<small>{level}</small></span>
      if board.ride_of(seat) is some(ride) {
        <Portrait coat={day.yard.horses.get(ride.horse)?.coat}/>
        <span class="mount">
          <b>{day.horse_name(ride.horse)}</b><small>{day.saddle_name(ride.saddle)}</small>
        </span>
      } else if not is_waiting {
        <span class="vacancy closed" aria-hidden="true"></span>
        <span class="mount muted">
          if day.record.did_not_ride.has(seat) { "Didn't ride" } else { "No horse" }
        </span>
      } else {
        <span class="vacancy" aria-hidden="true">"?"</span>
        <span class="mount">
          <b class="warning">"Needs a horse"</b>
          if what_went_wrong(board, state.chosen_or_held, seat) is some(reason) {
            <small>{reason}</small>
          }
        </span>
      }
      <Icon name={icons.chevron_right} class="muted"/>
    </button>
  </li>
}

view LeftRow(day: Day, lesson: LessonId, horse: HorseId) {
  name = day.horse_name(horse)

  // The second half of a double click would land on the next horse's button.
  <li class="left">
    <Portrait coat={day.yard.horses.get(horse)?.coat}/>
    <span>
      <b>{name}</b><small>"Left, and still counts {day.lessons[lesson].points()} pts"</small>
    </span>
    <button
      class="small"
      aria-label="Didn't ride {name} in {day.lessons[lesson].title}"
      on.click={if event.click_count < 2 { commands.did_not_ride(lesson, horse) }}
    >
      "Didn't ride"
    </button>
  </li>
}
