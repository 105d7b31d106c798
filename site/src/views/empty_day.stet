import icons { Icon }
import locale
import ../state

pub view EmptyDay() {
  <div class="empty card">
    <Icon name={icons.calendar_days}/>
    <h2>"No lessons on this day"</h2>
    for source in state.school.days_to_copy(state.date) key source.day_number() {
      <button on.click={state.copy_from(source)}>"Copy {locale.date(source, style: :full)}"</button>
    }
  </div>
}
