// The date that's on show, and the week around it.
import icons { Icon }
import locale
import time { Date }
import ../rules/week { week_of }
import ../state/calendar
import ../state/store

pub view DayHeading() {
  live week = week_of(calendar.date)

  <header>
    <h1>{locale.date(calendar.date, style: :full)}</h1>
    if calendar.date == calendar.today {
      <span class="badge">"Today"</span>
    } else {
      <button class="small" on.click={calendar.show_day(calendar.today)}>"Back to today"</button>
    }
    <nav aria-label="Days">
      <WeekArrows>
        for date in @week key date.day_number() { <DayButton date={date}/> }
      </WeekArrows>
    </nav>
  </header>
}

pub view WeekArrows(children: view()) {
  <button class="ghost icon" aria-label="Previous week" on.click={move_by(-7)}>
    <Icon name={icons.chevron_left}/>
  </button>
  children()
  <button class="ghost icon" aria-label="Next week" on.click={move_by(7)}>
    <Icon name={icons.chevron_right}/>
  </button>
}

fn move_by(days: Int) { calendar.show_day(calendar.date.plus_days(days) else return) }

table Progress | label: Str {
  blank        | "no lessons"
  waiting      | "riders need horses"
  ready        | "ready"
}

view DayButton(date: Date) {
  live minute = calendar.now.minute_of(date)
  live board = store.school.board_at(date, @minute)
  live progress: Progress = if @board.day.lessons.is_empty() {
    :blank
  } else if @board.waiting().is_empty() {
    :ready
  } else {
    :waiting
  }

  <button
    class="plain day"
    aria-label="{locale.date(date, style: :weekday)} {date.day}, {@progress.label}"
    aria-current={if date == calendar.date { "date" }}
    on.click={calendar.show_day(date)}
  >
    <small>{locale.date(date, style: :short_weekday)}</small>
    <b>"{date.day}"</b>
    <i data-progress={@progress}></i>
  </button>
}
