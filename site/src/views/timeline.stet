// Each horse's day: when it works, when it rests, and how much of its allowance that uses.
import ../rules/board { Board, Stint }
import ../rules/day { Day, Seat }
import ../rules/lesson { Activity }
import ../rules/yard { Horse, HorseId }
import ../state
import ./portrait { Portrait }
import ./seven_day_figure { SevenDayFigure }

// The whole hours that the timeline spans.
type Scale { first_hour: Int, last_hour: Int }

fn scale_for(day: Day) -> Scale {
  lessons = day.lessons.values()
  first_hour = lessons.map(lesson => lesson.start / 60).min() else 9
  last_hour = lessons.map(lesson => lesson.end() / 60 + 1).max() else 17
  Scale { first_hour, last_hour }
}

fn Scale.width(self, minutes: Int) -> F64 {
  F64(minutes * 100) / F64((@last_hour - @first_hour) * 60)
}

fn Scale.position(self, minute: Int) -> F64 { @width(minute - @first_hour * 60) }

pub view Timeline(board: Board, on.pick: Seat, horse_button: view(HorseId, Horse)) {
  live scale = scale_for(board.day)

  <section class="timeline" aria-label="The horses' day">
    <div class="line axis">
      <h2>"The horses"</h2>
      <div class="hours" aria-hidden="true">
        for hour in @scale.first_hour..@scale.last_hour { <span>{hour.zero_pad(2)}</span> }
      </div>
      <small class="used">"Allowance used"</small>
    </div>
    <ul>
      for (id, horse) in state.horses_by_name key id {
        <HorseLine board={board} id={id} horse={horse} scale={@scale} on.pick={on.pick(value)}>
          horse_button(id, horse)
        </HorseLine>
      }
    </ul>
    <Legend/>
  </section>
}

view HorseLine(
  board: Board,
  id: HorseId,
  horse: Horse,
  scale: Scale,
  on.pick: Seat,
  children: view(),
) {
  live stints = board.stints(id)
  live points = board.work(id)
  live is_lame = board.day.is_lame(id)
  live why_out: Text? = if @is_lame {
    "Lame"
  } else if board.day.is_day_off(horse) {
    "Day off"
  } else {
    none
  }

  // Its bars would hide any words on the track.
  has_worked = not @stints.is_empty()

  <li class="line">
    <div class="horse">
      <Portrait coat={horse.coat}/>
      <span>
        <b>{horse.name}</b>
        <small>{horse.temperament.label}</small>
        if @why_out is some(reason) and has_worked {
          <small class.danger={@is_lame}>{reason}</small>
        }
      </span>
    </div>
    <div class="track" style.background-size="{scale.width(60)}% 100%">
      if @why_out is some(reason) {
        <span class="out" class.lame={@is_lame}>
          if not has_worked { {reason} }
        </span>
      }
      for stint in @stints {
        <StintBar
          day={board.day}
          horse={horse.name}
          stint={stint}
          scale={scale}
          on.pick={on.pick(value)}
        />
      }
    </div>
    <div class="used">
      <div class="gauge" aria-hidden="true">
        for stint in @stints {
          lesson = board.day.lessons[stint.lesson]
          percent = F64(lesson.points() * 100) / F64(horse.allowance)
          <span data-activity={lesson.activity} style.width="{percent}%"></span>
        }
      </div>
      <small class.danger={@points > horse.allowance}>"{@points} of {horse.allowance} pts"</small>
      if board.day.seven_days.get(id) is some(seven) {
        <small><SevenDayFigure seven={seven} points={@points}/></small>
      }
    </div>
    children()
  </li>
}

view StintBar(day: Day, horse: Str, stint: Stint, scale: Scale, on.pick: Seat) {
  lesson = day.lessons[stint.lesson]
  (left, width) = (scale.position(lesson.start), scale.width(lesson.minutes))

  if stint.rider is some(rider) {
    name = day.rider_name(rider)
    summary = "{name} on {horse}, {lesson.hours()}"
    <button
      class="plain ride"
      aria-label={summary}
      data-tip={summary}
      on.click={on.pick(Seat { lesson: stint.lesson, rider })}
      data-activity={lesson.activity}
      style.left="{left}%"
      style.width="{width}%"
    >
      {name.cut(' ').0}
    </button>
  } else {
    <span class="ride" data-activity={lesson.activity} style.left="{left}%" style.width="{width}%">
      <i>"Left"</i>
    </span>
  }
  <span
    class="rest"
    style.left="{scale.position(lesson.end())}%"
    style.width="{scale.width(stint.rest)}%"
  ></span>
}

view Legend() {
  <p class="legend">
    "Points a minute:"
    for activity in Activity.all {
      <span><i data-activity={activity}></i>"{activity.label} {activity.points_a_minute}"</span>
    }
    <span><i class="rest"></i>"Rest"</span>
  </p>
}
