import icons { Icon }
import locale
import ../state/calendar
import ../state/commands
import ../state/store

pub view EmptyDay() {
  <div class="empty card">
    <Icon name={icons.calendar_days}/>
    <h2>"No lessons on this day"</h2>
    for source in store.school.days_to_copy(calendar.date) key source.day_number() {
      <button on.click={commands.copy_from(source)}>
        "Copy {locale.date(source, style: :full)}"
      </button>
    }
  </div>
}
