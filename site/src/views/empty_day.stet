import icons { Icon }
import locale
import time { Date }
import ../state

pub view EmptyDay() {
  <div class="empty card">
    <Icon name={icons.calendar_days}/>
    <h2>"No lessons on this day"</h2>
    for source in state.school.days_to_copy(state.date) key source.day_number() {
      <button on.click={copy_from(source)}>"Copy {locale.date(source, style: :full)}"</button>
    }
  </div>
}

fn copy_from(source: Date) { state.change_day((it, day) => it.copy_day(source, day)) }
