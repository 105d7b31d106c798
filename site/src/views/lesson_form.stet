import calls
import time { TimeOfDay }
import ../rules/lesson { Activity, Length, Lesson, LessonId, Start, clock }
import ../rules/plan { Refusal }
import ../rules/yard { Name, RiderId }
import ../state
import ../state/commands
import ./form_parts { FormButtons, FormDialog, NamePicker, check_unchanged }

// Edits the lesson that has this id, or adds it if there's none.
pub view LessonForm(id: LessonId, on.close) {
  var saved: Lesson? = state.board.day.lessons.get(id)
  var riders = (@saved?.riders else []).map(rider => Int(rider))
  var why_not_removed: Text? = none

  fn save(title: Name, starts: TimeOfDay, minutes: Length, activity: Activity) {
    @why_not_removed = none
    check_unchanged(@saved, () => state.board.day.lessons.get(id))
    start = Start.of(starts.hour * 60 + starts.minute)
      else fail calls.invalid("Enter a time from 05:00 to 21:00.", field: "starts")
    lesson = Lesson {
      title: title.trim(),
      start,
      minutes,
      activity,
      riders: @riders.map(rider => RiderId(rider)),
    }

    if state.board.day.double_booking(id, lesson) is some((rider, other)) {
      fail calls.invalid("{rider.name} is already in {other.title}, {other.hours()}.")
    }

    commands.put_lesson(id, lesson) catch refusal { fail calls.invalid(explain(refusal)) }
    on.close()
  }

  fn remove() {
    commands.remove_lesson(id) catch refusal {
      @why_not_removed = explain(refusal)
      return
    }

    on.close()
  }

  <FormDialog
    title={if @saved is none { "New lesson" } else { "Edit lesson" }}
    on.close={on.close()}
  >
    // allow(unchecked-edit): `save` refuses if the record has changed since the form opened.
    <form on.submit={save(form)}>
      <label>"Name" <input name="title" value={@saved?.title else ""} autocomplete="off"/></label>
      <div class="pair">
        <label>
          "Starts" <input name="starts" type="time" value={clock(@saved?.start else 600)}/>
        </label>
        <label>
          "Minutes" <input name="minutes" inputmode="numeric" value={@saved?.minutes else 60}/>
        </label>
      </div>
      <label>
        "Work"
        <select name="activity" value={@saved?.activity else :flatwork}>
          for activity in Activity.all {
            <option value={activity.name}>
              "{activity.label}, {activity.points_a_minute.with_noun("point", "points")} a minute"
            </option>
          }
        </select>
      </label>
      <NamePicker
        label="Riders in this lesson"
        names={state.yard.riders.map((key, rider) => (Int(key), rider.name))}
        picked={edit @riders}
      />
      if @why_not_removed is some(reason) { <p class="alert danger" role="alert">{reason}</p> }
      <FormButtons can_remove={@saved is not none} on.remove={remove()} on.cancel={on.close()}/>
    </form>
  </FormDialog>
}

fn explain(refusal: Refusal) -> Text {
  match refusal {
    :has_work => "Horses have worked in this lesson, so you can't remove it, or change its time, length or activity. If it didn't happen, first choose Didn't ride for each horse."
    :has_ridden(rider) => "{state.board.day.rider_name(rider)} has ridden in this lesson, and so stays booked. If that's wrong, first choose Didn't ride."
  }
}
