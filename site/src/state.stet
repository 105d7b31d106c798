// The saved school, and the day that's on show.
import browser
import json
import locale
import page
import storage
import time { Date }
import extra/undo
import widgets/toasts
import ./rules/chains { Chain, suggest }
import ./rules/day { Ride, Seat }
import ./rules/lesson { Lesson, LessonId }
import ./rules/losses { Loss }
import ./rules/old_days { DaysToKeep }
import ./rules/record { Now }
import ./rules/sample { sample_school }
import ./rules/school { Changed, NoLongerPossible, School, Scope }
import ./rules/seven_days
import ./rules/yard { Horse, HorseId, Rider, RiderId, Saddle, SaddleId, Yard }
import ./rules/yard_list { sheet_for }

fn local_now() -> Now {
  moment = Clock.now()
  Now {
    date: locale.local_date(moment) else time.date(moment),
    minute: ((moment.ms() / 60_000) + Window.utc_offset_minutes()).floor_mod(24 * 60),
  }
}

var opened_on = local_now().date
pub var now = local_now()
pub live today = @now.date
pub var date = local_now().date

// This is true from when the day on show stops being today, until the page has turned.
var is_behind = false

fn read_clock() {
  latest = local_now()
  if latest.date != @today and @date == @today { @is_behind = true }
  @now = latest
}

task follow_the_clock {
  loop {
    await sleep(Duration.from_ms(60_000 - Clock.now().ms().floor_mod(60_000)))
    read_clock()
  }
}

// Timers stop while a device sleeps, and the list may be printed before the next one is due.
task notice_waking {
  loop {
    await Window.wait_for(["focus", "visibilitychange", "beforeprint"])
    read_clock()
    catch_up()
  }
}

// An open dialog is about the day on show, so that stays until it closes.
task turn_to_today {
  run while @is_behind

  await next_draw()
  while page.exists("dialog[open]") { await Window.wait_for_match("dialog[open]") }
  (@date, @is_behind) = (@today, false)
}

pub fn show_day(day: Date) { @date = day }

// The day that was on show for the latest change that hasn't been undone.
var changed_on = local_now().date

pub type Snapshot { school: School, changed_on: Date }

pub var history = undo.History<Snapshot>.new(max_steps: 50)

const storage_key = "school"

// Undo would erase another tab's work, so a change from there clears the history.
live saved = storage.slot(
  storage_key,
  sample_school(@opened_on),
  shows_notice: false,
  on.outside_change: @history.clear(),
)

pub live has_save_failed = @saved.has_failed

// What was stored when this tab last looked, with no unsaved changes of its own.
var last_read: Text? = none

// Once another tab has saved while this one couldn't, this tab's school is here, and is never
// saved. The slot won't do, since it takes the other tab's as soon as Undo takes back what's
// unsaved.
var out_of_date: School? = none
pub live is_out_of_date = @out_of_date is not none

// After a failed save, it's the changes that are at risk, and the damaged text stays where it is.
pub live is_unreadable = @saved.is_unreadable and not @has_save_failed

live other_tabs = storage.watch(storage_key, on.outside_change: catch_up())

pub live school = @out_of_date else @saved.value
pub live yard = @school.yard
pub live horses_by_name = sorted_horses(@yard)
live minute = @now.minute_of(@date)
pub live board = @school.board_at(@date, @minute)
pub live workloads = seven_days.workloads_around(@school, @date)
pub live sheet = sheet_for(@board)
pub live chosen_or_held = @school.plan_on(@date).chosen_or_held()

// A tab that was frozen may have missed another's save. So whatever writes out what it has read,
// other than inside `save`, calls this first.
pub fn catch_up() {
  if @is_out_of_date { return }

  @saved.read_again()
  stored = Storage.get(:local, storage_key)
  if not @has_save_failed {
    @last_read = stored
  } else if stored != @last_read {
    @out_of_date = @saved.value
  }
}

// Edits the newest saved school, or this tab's own if it has changes that couldn't be saved.
fn save<R: Owned, E>(make_change: pure fn(edit School) -> R fails E) -> R fails E {
  catch_up()
  var own = copy @out_of_date else return @saved.change(make_change)
  outcome = make_change(edit own)
  @out_of_date = own
  outcome
}

// Drops this tab's unsaved changes. The slot only lets go of those by saving, so it's given just
// what's there already. If this page can't write that, as when it's damaged, it starts afresh.
pub fn use_saved_school() {
  stored = Storage.get(:local, storage_key) else ""
  theirs = json.try_decode<School>(stored) else return window.location.reload()
  if json.encode(theirs) != stored { return window.location.reload() }

  @saved.set(theirs)
  @out_of_date = none
  @history.clear()
}

// Returns what's saved, if it can't be read.
pub fn damaged_text() -> Text? {
  if @is_unreadable { Storage.get(:local, storage_key) } else { none }
}

fn sorted_horses(yard: Yard) -> List<(HorseId, Horse)> {
  var horses = yard.horses.map((id, horse) => (id, horse))
  locale.sort_by(edit horses, entry => entry.1.name)
  horses
}

// These undo no work that has already been done.
pub fn suggestions(seat: Seat, wanted: Size) -> List<Chain> {
  suggest(@board, seat, wanted, now: @minute, workloads: @workloads)
}

// Every change but Undo and Redo goes through here.
fn change<R: Owned, E>(scope: Scope, make_edit: pure fn(edit School) -> R fails E) -> R fails E {
  read_clock()
  present = @now
  Changed { outcome, undo_to, losses } = save(it => it.change(present, scope, make_edit))
  if undo_to is some(before) {
    @history.record(Snapshot { school: before, changed_on: @changed_on })
    @changed_on = @date
  }

  if not losses.is_empty() { warn_of_losses(losses) }
  outcome
}

// The same, for a change to the plan of the day that's on show.
fn change_day<R: Owned, E>(make_edit: pure fn(edit School, Date) -> R fails E) -> R fails E {
  shown = @date
  change(:day(shown), it => make_edit(edit it, shown))
}

fn warn_of_losses(losses: [Loss]) {
  var days_of = Map<RiderId, Set<Date>>()
  for loss in losses { days_of.get_or_insert(loss.rider, Set()).add(loss.date) }

  sentences = days_of.map((rider, days) => {
    names = days.map(
      day => "{locale.date(day, style: :weekday)} {locale.date(day, style: :month_and_day)}"
    )
    "{@yard.riders[rider].name} will need another horse on {locale.list(names)}."
  })

  // A long list takes longer to read.
  toasts.show(sentences.join(" "), kind: :warning, duration: 10s + 1s * losses.size)
}

pub fn make_moves(moves: [Ride]) {
  change_day((it, day) => it.make_moves(day, moves)) catch NoLongerPossible(_) {
    toasts.show("The board has changed, and that's no longer possible.", kind: :warning)
  }
}

// The search runs on the newest saved board, since another tab may have just mounted someone.
pub fn find_horses() -> List<Ride> { change_day((it, day) => it.find_horses(day)) }

pub fn dismount(seat: Seat) { change_day((it, day) => it.dismount(day, seat)) }

pub fn did_not_ride(lesson: LessonId, horse: HorseId) {
  change_day((it, day) => it.did_not_ride(day, lesson, horse))
}

pub fn mark_lame(horse: HorseId) {
  shown = @date
  change(:whole_school, it => it.yard.mark_lame(horse, shown))
}

pub fn mark_sound(horse: HorseId) {
  shown = @date
  change(:whole_school, it => it.yard.mark_sound(horse, shown))
}

pub fn put_lesson(id: LessonId, lesson: Lesson) {
  change_day((it, day) => it.put_lesson(day, id, lesson))
}

pub fn remove_lesson(id: LessonId) { change_day((it, day) => it.remove_lesson(day, id)) }

pub fn copy_from(source: Date) { change_day((it, day) => it.copy_day(source, day)) }

pub fn put_horse(id: HorseId, horse: Horse, saddles: [SaddleId]) {
  change(:yard_edit, it => it.put_horse(id, horse, saddles))
}

pub fn remove_horse(id: HorseId) { change(:yard_edit, it => it.remove_horse(id)) }

pub fn put_rider(id: RiderId, rider: Rider) {
  change(:yard_edit, it => it.yard.riders[id] = copy rider)
}

pub fn remove_rider(id: RiderId) { change(:yard_edit, it => it.remove_rider(id)) }

pub fn put_saddle(id: SaddleId, saddle: Saddle) {
  change(:yard_edit, it => it.yard.saddles[id] = copy saddle)
}

pub fn remove_saddle(id: SaddleId) { change(:yard_edit, it => it.remove_saddle(id)) }

pub fn set_fit(id: SaddleId, horse: HorseId, does_fit: Bool) {
  change(:yard_edit, it => {
    if edit it.yard.saddles.get(id) is some(saddle) { saddle.set_fit(horse, does_fit) }
  })
}

pub fn replace_school(replacement: School) { change(:whole_school, it => it = copy replacement) }

pub fn forget_old_days(keep: DaysToKeep, days: Set<Date>) {
  read_clock()
  present = @today
  change(
    :whole_school,
    it => old_days.forget_old_days(edit it, present, keep, days),
  ) catch NoLongerPossible(_) {
    toasts.show("The old days have changed, so nothing was forgotten.", kind: :warning)
  }
}

pub type Direction = back | forward

// Undoes or redoes one change, and goes to its day so that it doesn't happen unseen.
pub fn step(direction: Direction) {
  catch_up()
  var restored = Snapshot { school: @school, changed_on: @changed_on }
  has_moved = match direction {
    :back => @history.undo(edit restored)
    :forward => @history.redo(edit restored)
  }

  if not has_moved { return }
  save(it => it = copy restored.school)
  @date = if direction == :back { @changed_on } else { restored.changed_on }
  @changed_on = restored.changed_on
}
