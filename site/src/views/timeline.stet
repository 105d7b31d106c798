// Each horse's day: when it works, when it rests, and how much of its allowance that uses.
import ../rules/board { Board }
import ../rules/day { Day, Ride, Seat }
import ../rules/lesson { Activity }
import ../rules/yard { Horse, HorseId }
import ../state
import ./portrait { Portrait }

// The whole hours that the timeline spans.
type Scale { first_hour: Int, last_hour: Int }

fn scale_for(day: Day) -> Scale {
  lessons = day.lessons.values()
  first_hour = lessons.map(lesson => lesson.start / 60).min() else 9
  last_hour = lessons.map(lesson => lesson.end() / 60 + 1).max() else 17
  Scale { first_hour, last_hour }
}

fn Scale.width(self, minutes: Int) -> F64 {
  F64(minutes * 100) / F64((@last_hour - @first_hour) * 60)
}

fn Scale.position(self, minute: Int) -> F64 { @width(minute - @first_hour * 60) }

pub view Timeline(board: Board, on.pick: Seat, horse_button: view(HorseId, Horse)) {
  live scale = scale_for(board.day)

  <section class="timeline" aria-label="The horses' day">
    <div class="line axis">
      <h2>"The horses"</h2>
      <div class="hours" aria-hidden="true">
        for hour in @scale.first_hour..@scale.last_hour { <span>{hour.zero_pad(2)}</span> }
      </div>
      <small class="used">"Allowance used"</small>
    </div>
    <ul>
      for (id, horse) in state.horses_by_name key id {
        <HorseLine board={board} id={id} horse={horse} scale={@scale} on.pick={on.pick(value)}>
          horse_button(id, horse)
        </HorseLine>
      }
    </ul>
    <Legend/>
  </section>
}

view HorseLine(
  board: Board,
  id: HorseId,
  horse: Horse,
  scale: Scale,
  on.pick: Seat,
  children: view(),
) {
  live rides = board.in_order().filter(ride => ride.horse == id)
  live is_lame = board.day.is_lame(id)

  <li class="line">
    <div class="horse">
      <Portrait coat={horse.coat}/>
      <span><b>{horse.name}</b><small>{horse.temperament.label}</small></span>
    </div>
    <div class="track" style.background-size="{scale.width(60)}% 100%">
      if @is_lame {
        <span class="out lame">"Lame"</span>
      } else if board.day.is_day_off(horse) {
        <span class="out">"Day off"</span>
      }
      for ride in @rides {
        <RideBar day={board.day} ride={ride} scale={scale} on.pick={on.pick(ride.seat)}/>
      }
    </div>
    <div class="used">
      <div class="gauge" aria-hidden="true">
        for ride in @rides {
          lesson = board.day.lesson(ride)
          percent = F64(lesson.points() * 100) / F64(horse.allowance)
          <span data-activity={lesson.activity} style.width="{percent}%"></span>
        }
      </div>
      <small>"{board.work(id)} of {horse.allowance} pts"</small>
    </div>
    children()
  </li>
}

view RideBar(day: Day, ride: Ride, scale: Scale, on.pick) {
  lesson = day.lesson(ride)
  summary = "{day.rider(ride).name} on {day.horse(ride).name}, {lesson.hours()}"

  <button
    class="plain ride"
    aria-label={summary}
    data-tip={summary}
    on.click={on.pick()}
    data-activity={lesson.activity}
    style.left="{scale.position(lesson.start)}%"
    style.width="{scale.width(lesson.minutes)}%"
  >
    {day.rider(ride).name.cut(' ').0}
  </button>
  <span
    class="rest"
    style.left="{scale.position(lesson.end())}%"
    style.width="{scale.width(day.horse(ride).rest_minutes)}%"
  ></span>
}

view Legend() {
  <p class="legend">
    "Points a minute:"
    for activity in Activity.all {
      <span><i data-activity={activity}></i>"{activity.label} {activity.points_a_minute}"</span>
    }
    <span><i class="rest"></i>"Rest"</span>
  </p>
}
