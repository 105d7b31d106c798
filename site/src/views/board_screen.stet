import ../rules/day { Seat }
import ../rules/lesson { LessonId }
import ../rules/yard { HorseId }
import ../state
import ../state/commands
import ./day_heading { DayHeading }
import ./day_status { DayStatus }
import ./empty_day { EmptyDay }
import ./form_parts { new_id }
import ./horse_picker { HorsePicker }
import ./lesson_card { LessonCard }
import ./lesson_form { LessonForm }
import ./replacements { Replacements }
import ./ridden_ride { RiddenRide }
import ./timeline { Timeline }

type OpenDialog = picker(Seat) | lesson(LessonId) | replacements(HorseId, List<Seat>)

pub view BoardScreen() {
  var open: OpenDialog? = none

  // Another tab may take a rider out of their lesson while their picker is open.
  task close_stale_picker {
    run while @open is some(:picker(seat))
      and not state.board.day.has_seat(seat)
      and state.board.day.ridden_in(seat) is none

    @open = none
  }

  fn mark_lame(horse: HorseId) {
    seats = state.board.in_order().filter(ride => ride.horse == horse).map(ride => ride.seat)
    commands.mark_lame(horse)
    @open = :replacements(horse, seats)
  }

  <div class="stack">
    <DayHeading/>
    <DayStatus
      board={state.board}
      on.pick={@open = :picker(value)}
      on.add_lesson={@open = :lesson(LessonId(new_id()))}
    />
    <div class="board">
      <section class="stack" aria-label="Lessons">
        for id in state.board.day.timetable() {
          <LessonCard
            board={state.board}
            id={id}
            on.pick={@open = :picker(value)}
            on.open={@open = :lesson(id)}
          />
        }
        if state.board.day.lessons.is_empty() { <EmptyDay/> }
      </section>
      <div class="beside">
        <Timeline board={state.board} on.pick={@open = :picker(value)}>
          view horse_button(id, horse) {
            <LameButton id={id} name={horse.name} on.lame={mark_lame(id)}/>
          }
        </Timeline>
      </div>
    </div>
  </div>
  match @open {
    some(:picker(seat)) => if state.board.day.ridden_in(seat) is some(ride) {
      <RiddenRide day={state.board.day} ride={ride} on.close={@open = none}/>
    } else if state.board.day.has_seat(seat) {
      <HorsePicker board={state.board} seat={seat} on.close={@open = none}/>
    }
    some(:replacements(horse, seats)) => <Replacements
      board={state.board}
      horse={horse}
      seats={seats}
      on.close={@open = none}
    />
    some(:lesson(id)) => <LessonForm id={id} on.close={@open = none}/>
    none => {}
  }
}

view LameButton(id: HorseId, name: Str, on.lame) {
  live is_lame = state.board.day.is_lame(id)
  live mark = if @is_lame { "sound" } else { "lame" }

  fn toggle() {
    if @is_lame { commands.mark_sound(id) } else { on.lame() }
  }

  // The second half of a double click would take the mark straight back.
  <button
    class="small"
    aria-label="Mark {name} {@mark}"
    on.click={if event.click_count < 2 { toggle() }}
  >
    "Mark {@mark}"
  </button>
}
