// Each change that the manager can make.
import time { Date }
import ../rules/day { Ride, Seat }
import ../rules/lesson { Lesson, LessonId }
import ../rules/old_days { DaysToKeep }
import ../rules/school { Changed, NoLongerPossible, School, Scope }
import ../rules/yard { Horse, HorseId, Rider, RiderId, Saddle, SaddleId }
import ./calendar
import ./history
import ./messages
import ./store

// Every change but Undo and Redo goes through here.
fn change<R: Owned, E>(scope: Scope, make_edit: pure fn(edit School) -> R fails E) -> R fails E {
  calendar.read_clock()
  now = calendar.now
  Changed { outcome, undo_to, losses } = store.save(it => it.change(now, scope, make_edit))
  if undo_to is some(before) { history.record(before) }
  if not losses.is_empty() { messages.warn_of_losses(losses, store.school.yard) }
  outcome
}

// The same, for a change to the plan of the day that's on show.
fn change_day<R: Owned, E>(make_edit: pure fn(edit School, Date) -> R fails E) -> R fails E {
  shown = calendar.date
  change(:day(shown), it => make_edit(edit it, shown))
}

pub fn make_moves(moves: [Ride]) {
  change_day((it, day) => it.make_moves(day, moves)) catch NoLongerPossible(_) {
    messages.warn_that_the_board_changed()
  }
}

// The search runs on the newest saved board, since another tab may have just mounted someone.
pub fn find_horses() -> List<Ride> { change_day((it, day) => it.find_horses(day)) }

pub fn dismount(seat: Seat) { change_day((it, day) => it.dismount(day, seat)) }

pub fn did_not_ride(lesson: LessonId, horse: HorseId) {
  change_day((it, day) => it.did_not_ride(day, lesson, horse))
}

pub fn mark_lame(horse: HorseId) {
  shown = calendar.date
  change(:whole_school, it => it.yard.mark_lame(horse, shown))
}

pub fn mark_sound(horse: HorseId) {
  shown = calendar.date
  change(:whole_school, it => it.yard.mark_sound(horse, shown))
}

pub fn put_lesson(id: LessonId, lesson: Lesson) {
  change_day((it, day) => it.put_lesson(day, id, lesson))
}

pub fn remove_lesson(id: LessonId) { change_day((it, day) => it.remove_lesson(day, id)) }

pub fn copy_from(source: Date) { change_day((it, day) => it.copy_day(source, day)) }

pub fn put_horse(id: HorseId, horse: Horse, saddles: [SaddleId]) {
  change(:yard_edit, it => it.put_horse(id, horse, saddles))
}

pub fn remove_horse(id: HorseId) { change(:yard_edit, it => it.remove_horse(id)) }

pub fn put_rider(id: RiderId, rider: Rider) {
  change(:yard_edit, it => it.yard.riders[id] = copy rider)
}

pub fn remove_rider(id: RiderId) { change(:yard_edit, it => it.remove_rider(id)) }

pub fn put_saddle(id: SaddleId, saddle: Saddle) {
  change(:yard_edit, it => it.yard.saddles[id] = copy saddle)
}

pub fn remove_saddle(id: SaddleId) { change(:yard_edit, it => it.remove_saddle(id)) }

pub fn set_fit(id: SaddleId, horse: HorseId, does_fit: Bool) {
  change(:yard_edit, it => {
    if edit it.yard.saddles.get(id) is some(saddle) { saddle.set_fit(horse, does_fit) }
  })
}

pub fn replace_school(replacement: School) { change(:whole_school, it => it = copy replacement) }

pub fn forget_old_days(keep: DaysToKeep, days: Set<Date>) {
  calendar.read_clock()
  today = calendar.today
  change(
    :whole_school,
    it => old_days.forget_old_days(edit it, today, keep, days),
  ) catch NoLongerPossible(_) {
    messages.warn_that_the_old_days_changed()
  }
}
