// All that the page saves: the yard, and what has been planned for each day.
import json { Json }
import time { Date }
import ./board { Board, unmoved }
import ./day { Day, Ride, Seat }
import ./fill { fill }
import ./kept {
  a_safe_plan_is_kept_whole, kept, later_rides_push_none_off, only_a_broken_rule_leaves_a_ride_off,
  reads_back_in_any_order, refused_rides_change_nothing,
}
import ./lesson { Lesson, LessonId }
import ./other_days {
  a_day_that_fits_spares_the_others, day_fits, figures_stay, a_day_with_its_board_first_fits,
  is_day_of, kept_alike, kept_in, spares_other_days,
}
import ./passing_time { time_alone_makes_no_room, unfinished }
import ./plan { Plan, Refusal }
import ./record { Now, Record }
import ./returns {
  a_whole_board_counts_truly, all_recalled, distant_days_stay_recalled, could_return_alike,
  counts_truly, is_recalled, makes_no_room, more_work_makes_no_room,
}
import ./safety { can_join, is_safe }
import ./school_specs {
  changes_only_plan, changes_only_rides, forgets_no_ride, is_full, is_still_planned,
  keeps_other_plans, keeps_recorded_work, rewrites_work, shows, takes_no_ride_off,
}
import ./seven_days { has_figures, reach, seven_days_around, workloads_around }
import ./yard { Horse, HorseId, RiderId, SaddleId, Yard }

pub data School { yard: Yard, plans: Map<Date, Plan>, is_sample: Bool = false }
pub School is Json

pub fn School.new() -> School { School { yard: Yard {}, plans: Map() } }

pub fn School.plan_on(self, date: Date) -> Plan { @plans.get(date) else Plan {} }

// This knows nothing of the other days, and so of any seven-day limit.
pub fn School.day_alone(self, date: Date) -> Day {
  plan = @plan_on(date)
  Day { date, yard: @yard, lessons: plan.lessons, record: plan.record }
}

fn School.day_on(self, date: Date) -> Day {
  claim result.date == date and is_day_of(self, result)

  Day { ..@day_alone(date), seven_days: seven_days_around(self, date) }
}

// The unfinished rides that are on a date's board, whenever it's read.
pub spec fn School.rides_on(self, date: Date) -> [Ride] {
  kept_in(self, date, @plan_on(date).chosen)
}

// Returns the board as it was when the day's work was last recorded.
pub fn School.board_on(self, date: Date) -> Board {
  claim result.day.date == date and identical(result.day.yard, @yard)
  claim if @plans.get(date) is some(plan) { identical(result.day.lessons, plan.lessons) }
  claim if not @plans.has(date) { result.day.lessons.is_empty() }
  claim identical(result.day.record, @plan_on(date).record)
  claim is_day_of(self, result.day)
  claim result.rides == @rides_on(date)

  day = @day_on(date)
  proof kept_alike(self, day, @plan_on(date).chosen)
  Board(day, @plan_on(date).chosen)
}

// Returns the board as it is at this minute of its day.
pub fn School.board_at(self, date: Date, minute: Int) -> Board {
  claim result.day.date == date and identical(result.day.yard, @yard)
  claim identical(result.day.lessons, @plan_on(date).lessons)
  claim has_figures(self, date, result.day.seven_days)
  claim identical(result.day.record, @board_on(date).record_at(minute))
  claim every ride in result.rides { is_still_planned(@plan_on(date), ride, minute) }
  claim every ride: Ride {
    if is_still_planned(@plan_on(date), ride, minute) {
      result.rides.has(ride) or not can_join(result.day, result.rides, ride)
    }
  }

  claim if is_recalled(self, date, minute) and @plan_on(date).record.has_no_repeats() {
    every ride in @plan_on(date).held {
      @plan_on(date).is_over(ride.seat.lesson, minute)
        or not can_join(result.day, result.rides, ride)
    }
  }

  var plan = @plan_on(date)
  recorded = @board_on(date)
  plan.record_work(recorded, minute)
  prove every ride: Ride {
    plan.chosen.has(ride) == is_still_planned(@plan_on(date), ride, minute)
  }

  spec chosen = plan.chosen
  proof if recorded.day.record.has_no_repeats() {
    prove chosen == unfinished(recorded.day, @plan_on(date).chosen, minute)
    kept_alike(self, recorded.day, @plan_on(date).chosen)
    time_alone_makes_no_room(recorded.day, @plan_on(date).chosen, plan.record)
    could_return_alike(self, recorded.day)
  }

  board = Board(Day { ..recorded.day, record: plan.record }, plan.chosen)
  prove board.rides == kept(board.day, chosen)
  proof only_a_broken_rule_leaves_a_ride_off(board.day, chosen, board.rides)
  board
}

// Moves what has happened by this minute out of the reach of any later change. A board stays the
// same until something is changed, so it's enough to do this just before, and no page need be open
// as a lesson ends.
pub fn School.record_work(edit self, date: Date, minute: Int) {
  claim if (old @plans).has(date) {
    identical(@plan_on(date).record, (old self).board_on(date).record_at(minute))
  }

  claim changes_only_plan(old self, self, date)
  claim identical(@plan_on(date).lessons, (old self).plan_on(date).lessons)

  // No ride is left that could return to a lesson that's over.
  claim every ride: Ride {
    @plan_on(date).chosen.has(ride) == is_still_planned((old self).plan_on(date), ride, minute)
  }

  claim every ride in @plan_on(date).held { not @plan_on(date).is_over(ride.seat.lesson, minute) }

  board = @board_on(date)
  if edit @plans.get(date) is some(plan) { plan.record_work(board, minute) }
}

// Makes these the day's chosen rides, ahead of any that are remembered.
fn School.set_board(edit self, board: Board) {
  proved require is_day_of(self, board.day)
  claim shows(old self, self, board.day.date, board.rides)
  claim changes_only_rides(old self, self, board.day.date)
  claim spares_other_days(old self, self, board.day.date)
  claim counts_truly(self, board.day.date) and forgets_no_ride(old self, self)
  claim every ride in @plan_on(board.day.date).held {
    (old self).plan_on(board.day.date).has_saved(ride) and not board.rides.has(ride)
  }

  claim if is_full(board, (old self).plan_on(board.day.date).chosen) {
    @rides_on(board.day.date) == board.rides
  }

  spec date = board.day.date
  spec remembered = unmoved(@plan_on(date).chosen, board.rides)
    .filter(ride => not @yard.has_seven_day_limit(ride.horse))
  proof if is_full(board, @plan_on(date).chosen) {
    refused_rides_change_nothing(board.day, board.rides, remembered)
  }

  @plans.get_or_insert(board.day.date, Plan {}).put_first(board.rides, @yard)
  prove @plans[board.day.date].chosen == board.rides + remembered
  proof figures_stay(old self, self, board.day)
  prove @rides_on(board.day.date) == kept(board.day, board.rides + remembered)
  proof a_safe_plan_is_kept_whole(board.day, board.rides)
  proof later_rides_push_none_off(board.day, board.rides, remembered)
  proof a_day_with_its_board_first_fits(self, board.day, board.rides, remembered)
  proof a_day_that_fits_spares_the_others(old self, self, date)
}

// A ride that has returned to the board may still be behind remembered ones. This puts it ahead of
// them, so that the next change can't bring one of them back in its place. It also puts the board's
// rides in order of time, so that if a horse's limits are cut, it's the later ride that gives way.
pub fn School.put_board_first(edit self, date: Date) {
  spec rides = (old self).rides_on(date)
  claim is_permutation(@rides_on(date), rides)
  claim if @plans.get(date) is some(plan) {
    rides.size <= plan.chosen.size and plan.chosen[..rides.size] == @rides_on(date)
  }

  claim changes_only_rides(old self, self, date)

  board = @board_on(date)
  edit plan = @plans.get(date) else return
  in_order = board.in_order()
  spec remembered =
    unmoved(plan.chosen, in_order).filter(ride => not @yard.has_seven_day_limit(ride.horse))
  proof reads_back_in_any_order(board.day, plan.chosen, in_order, remembered)
  plan.put_first(in_order, @yard)
  prove @plans[date].chosen == in_order + remembered
  proof figures_stay(old self, self, board.day)
}

// Comes before a change. `only_on` is the day whose plan will be changed, if nothing else will.
// There may be a year of days, so this makes no board that it can do without.
pub fn School.record_up_to(edit self, now: Now, only_on: Date?) {
  claim if only_on is some(changed) { changes_only_plan(old self, self, changed) }

  for date in @plans.keys() {
    if only_on is some(changed) and changed != date { continue }
    if not @has_board_first(date) { @put_board_first(date) }
    if not @plans[date].is_recorded(now.minute_of(date)) { @record_work(date, now.minute_of(date)) }
  }
}

// This can leave out the seven days, which are slow to count, since the last change held any ride
// that didn't fit them.
fn School.has_board_first(self, date: Date) -> Bool {
  plan = @plan_on(date)
  var reordered = copy plan
  reordered.put_first(Board(@day_alone(date), plan.chosen).in_order(), @yard)
  reordered.chosen == plan.chosen
}

// Brings back the held rides that have room, unless their lessons are over by this minute.
fn School.recall(edit self, date: Date, minute: Int) {
  claim takes_no_ride_off(old self, self) and forgets_no_ride(old self, self)
  claim changes_only_rides(old self, self, date)
  claim every ride in @rides_on(date) {
    (old self).plan_on(date).chosen.has(ride)
      or not @plan_on(date).is_over(ride.seat.lesson, minute)
  }

  claim if counts_truly(old self, date) {
    is_recalled(self, date, minute) and makes_no_room(old self, self, date)
  }

  plan = @plan_on(date)
  due = plan.due(minute)
  if due.is_empty() { return }

  day = @day_on(date)
  proof kept_alike(self, day, plan.chosen)
  proof later_rides_push_none_off(day, plan.chosen, due)
  spec wanted = plan.chosen + due
  board = Board(day, plan.chosen + due)
  proof only_a_broken_rule_leaves_a_ride_off(board.day, wanted, board.rides)
  @set_board(board)
  prove @rides_on(date) == board.rides
  proof figures_stay(old self, self, board.day)
  proof could_return_alike(self, board.day)
  prove every ride in @plan_on(date).held {
    @plan_on(date).is_over(ride.seat.lesson, minute) or wanted.has(ride)
  }

  prove is_recalled(self, date, minute)
  proof if counts_truly(old self, date) { more_work_makes_no_room(old self, self, date) }
}

// Follows a change, by giving any room that it made to the held rides, earliest day first.
// `only_on` is the day whose plan was changed, if nothing else was.
pub fn School.recall_rides(edit self, now: Now, only_on: Date?) {
  claim takes_no_ride_off(old self, self) and keeps_recorded_work(old self, self)
  claim forgets_no_ride(old self, self)
  claim every date: Date {
    if is_affected(date, only_on) { is_recalled(self, date, now.minute_of(date)) }
  }

  // The days beyond a change's reach need no look, if the change before left them recalled.
  claim every earlier: School {
    if only_on is some(changed)
        and changes_only_plan(earlier, old self, changed)
        and all_recalled(earlier, now) {
      all_recalled(self, now)
    }
  } by {
    if only_on is some(changed) and changes_only_plan(earlier, old self, changed) {
      distant_days_stay_recalled(earlier, old self, changed)
    }
  }

  var dates = @plans.keys().filter(date => is_affected(date, only_on))

  // Holding a lost ride makes room a further six days away, and so calls for a look at every day.
  if only_on is none or dates.any(date => @has_lost_rides(date)) {
    dates = @plans.keys()
    @hold_all_lost_rides(dates)
  }

  @recall_days(dates.sorted(), now)
}

fn School.hold_all_lost_rides(edit self, dates: [Date]) {
  claim takes_no_ride_off(old self, self) and keeps_recorded_work(old self, self)
  claim forgets_no_ride(old self, self)
  claim every date in dates { counts_truly(self, date) }
  claim keeps_other_plans(old self, self, dates)

  for at, date in dates {
    invariant takes_no_ride_off(old self, self) and keeps_recorded_work(old self, self)
    invariant forgets_no_ride(old self, self)
    invariant every done in dates[..at] { counts_truly(self, done) }
    invariant keeps_other_plans(old self, self, dates)

    @hold_lost_rides(date)
  }
}

// Each day's returns only use room up, so one pass is enough.
fn School.recall_days(edit self, dates: [Date], now: Now) {
  proved require every date in dates { counts_truly(self, date) }
  claim takes_no_ride_off(old self, self) and keeps_recorded_work(old self, self)
  claim forgets_no_ride(old self, self)
  claim every date: Date {
    if dates.has(date)
        or not (old @plans).has(date)
        or is_recalled(old self, date, now.minute_of(date)) {
      is_recalled(self, date, now.minute_of(date))
    }
  }

  for at, date in dates {
    invariant takes_no_ride_off(old self, self) and keeps_recorded_work(old self, self)
    invariant forgets_no_ride(old self, self)
    invariant every other in dates { counts_truly(self, other) }
    invariant every other: Date {
      if dates[..at].has(other)
          or not (old @plans).has(other)
          or is_recalled(old self, other, now.minute_of(other)) {
        is_recalled(self, other, now.minute_of(other))
      }
    }

    @recall(date, now.minute_of(date))
  }
}

pub fn is_affected(date: Date, only_on: Date?) -> Bool {
  changed = only_on else return true
  (date.day_number() - changed.day_number()).abs() <= reach
}

// Returns the rides whose horses have seven-day limits.
pub fn School.limited(self, rides: [Ride]) -> List<Ride> {
  rides.filter(ride => @yard.has_seven_day_limit(ride.horse))
}

// Returns whether a ride that's off the board still counts on other days.
fn School.has_lost_rides(self, date: Date) -> Bool {
  claim result or counts_truly(self, date)

  limited = @limited(@plan_on(date).chosen)
  if limited.is_empty() { return false }

  board = @board_on(date)
  proof if limited == @limited(board.rides) { a_whole_board_counts_truly(self, board.day) }
  limited != @limited(board.rides)
}

// Stops the rides that are no longer on a board from counting on other days.
fn School.hold_lost_rides(edit self, date: Date) {
  claim takes_no_ride_off(old self, self) and counts_truly(self, date)
  claim spares_other_days(old self, self, date) and forgets_no_ride(old self, self)
  claim changes_only_rides(old self, self, date)

  if @plan_on(date).chosen.any(ride => @yard.has_seven_day_limit(ride.horse)) {
    @set_board(@board_on(date))
  }
}

// The school has changed since this was offered, as it can in another tab.
pub data NoLongerPossible {}

pub fn School.make_moves(edit self, date: Date, moves: [Ride]) {
  spec before = (old self).board_on(date)
  spec wanted = unmoved(before.rides, moves) + moves
  claim succeeds == is_safe(before.day, wanted)
  claim if fails { identical(self, old self) }
  claim if succeeds { shows(old self, self, date, wanted) }
  claim if succeeds { spares_other_days(old self, self, date) }
  claim changes_only_rides(old self, self, date)

  @set_board(@board_on(date).after(moves) else fail NoLongerPossible {})
}

// Mounts as many waiting riders as it can, and returns their rides.
pub fn School.find_horses(edit self, date: Date) -> List<Ride> {
  claim shows(old self, self, date, (old self).rides_on(date) + result)
  claim spares_other_days(old self, self, date)
  claim changes_only_rides(old self, self, date)

  // A day with no plan isn't given an empty one, which would then be offered to copy.
  if not @plans.has(date) { return [] }

  board = @board_on(date)
  rides = fill(board, workloads: workloads_around(self, date))
  prove unmoved(board.rides, rides) == board.rides
  @set_board(board.after(rides) else panic("`fill` is proved to give safe rides"))
  rides
}

pub fn School.dismount(edit self, date: Date, seat: Seat) {
  claim keeps_recorded_work(old self, self)
  claim changes_only_plan(old self, self, date)

  if edit @plans.get(date) is some(plan) { plan.dismount(seat) }
}

// Takes back a horse's work in a lesson. Any rider who's on it comes off, and doesn't want another.
pub fn School.did_not_ride(edit self, date: Date, lesson: LessonId, horse: HorseId) {
  claim @plan_on(date).record.work == (old self).plan_on(date).record.work
    .filter(work => work.lesson != lesson or work.horse != horse)
  claim changes_only_plan(old self, self, date)

  rides = @board_on(date).all_rides()
  edit plan = @plans.get(date) else return
  work =
    copy plan.record.work.first_where(it => it.lesson == lesson and it.horse == horse) else return
  plan.record.work.retain(other => not other.is_same(work))
  seat = rides.first_where(ride => work.covers(ride))?.seat else return
  plan.forget(ride => ride.seat == seat)
  plan.record.did_not_ride.push(seat)
}

// Adds or replaces a lesson. If it now clashes with another, or takes a horse over its seven-day
// limit, it's this one's riders who give way.
pub fn School.put_lesson(edit self, date: Date, id: LessonId, lesson: Lesson) {
  claim keeps_recorded_work(old self, self)
  claim changes_only_plan(old self, self, date)
  claim if fails { identical(self, old self) }
  claim fails == rewrites_work((old self).plan_on(date), id, lesson)

  // Only a backup that was edited by hand has work for a lesson that isn't there yet.
  spec before = (old self).plan_on(date)
  claim if succeeds and (before.lessons.has(id) or not before.record.has_work_in(id)) {
    spares_other_days(old self, self, date)
  }

  @plan_on(date).check_change(id, lesson)

  rides = @board_on(date).rides
  @plans.get_or_insert(date, Plan {}).put_lesson(id, lesson, rides, @yard)
  @hold_lost_rides(date)
  prove if before.lessons.has(id) or not before.record.has_work_in(id) {
    spares_other_days(old self, self, date)
  } by {
    a_day_that_fits_spares_the_others(old self, self, date)
  }
}

pub fn School.remove_lesson(edit self, date: Date, id: LessonId) {
  claim fails == any work in (old self).plan_on(date).record.work { work.lesson == id }
  claim if fails { identical(self, old self) }
  claim changes_only_plan(old self, self, date)

  edit plan = @plans.get(date) else return
  if plan.record.has_work_in(id) { fail Refusal.has_work }

  plan.lessons.retain((other, _) => other != id)
  plan.forget(ride => ride.seat.lesson == id)
  if plan.lessons.is_empty() { @plans.swap_remove(date) }
}

// Fills an empty day with another's lessons, riders and horses, as a plan with nothing yet done.
pub fn School.copy_day(edit self, from: Date, to: Date) {
  claim identical(self, old self) or spares_other_days(old self, self, to)
  claim changes_only_plan(old self, self, to)

  if not @plan_on(to).lessons.is_empty() { return }

  source = @plan_on(from)
  wanted = source.rides_to_copy(@board_on(from))

  // Where two clash, the one that was on the board stays. Only then do the seven-day limits take
  // their turn, and those keep the earlier ride.
  allowed = Board(Day { date: to, yard: @yard, lessons: source.lessons }, wanted).in_order()
  @plans[to] = Plan {
    lessons: source.lessons,
    chosen: allowed + unmoved(wanted, allowed),
    held: [],
    lapsed: [],
    record: Record {},
  }

  @hold_lost_rides(to)
  proof a_day_that_fits_spares_the_others(old self, self, to)
}

// Returns the days that are worth copying to this one: the last on the same weekday, since most
// lessons are weekly, and the last of all.
pub fn School.days_to_copy(self, to: Date) -> List<Date> {
  earlier = @plans.keys().filter(date => date < to)
  same_weekday = earlier.filter(date => date.weekday() == to.weekday())
  Set.of([same_weekday.max(), earlier.max()].filter_map(date => date)).keys()
}

pub fn School.days_booked_after(self, horse: HorseId, after: Date) -> List<Date> {
  @plans.keys()
    .filter(date => date > after and @plans[date].chosen_or_held().any(ride => ride.horse == horse))
    .sorted()
}

// Adds or replaces a horse. If that sets or cuts its seven-day limit, its unfinished rides are
// taken by date and time, and each stays if it fits.
pub fn School.put_horse(edit self, id: HorseId, horse: Horse, saddles: [SaddleId]) {
  claim keeps_recorded_work(old self, self)

  was = @yard.horses.get(id)?.seven_day_limit
  is_cut = horse.seven_day_limit is some(limit) and not (was is some(looser) and looser <= limit)
  dates = @plans.keys().filter(date => is_cut and @plans[date].chosen.any(ride => ride.horse == id))
  before = dates.sorted().map(date => (date, @board_on(date).in_order()))
  @yard.put_horse(id, horse, saddles)

  // All of its rides are held at first, so that a later one can't count against an earlier.
  for (date, rides) in before {
    @plans[date].put_first(rides.filter(ride => ride.horse != id), @yard)
  }

  for (date, rides) in before { @set_board(Board(@day_on(date), rides)) }
}

pub fn School.remove_horse(edit self, id: HorseId) {
  claim keeps_recorded_work(old self, self)

  name = @yard.horses.get(id)?.name else return
  @yard.remove_horse(id)
  for _, edit plan in @plans {
    plan.forget(ride => ride.horse == id)
    if plan.record.work.any(work => work.horse == id) { plan.record.removed.horses[id] = name }
  }
}

pub fn School.remove_saddle(edit self, id: SaddleId) {
  claim keeps_recorded_work(old self, self)

  name = @yard.saddles.get(id)?.name else return
  @yard.saddles.retain((other, _) => other != id)
  for _, edit plan in @plans {
    plan.forget(ride => ride.saddle == id)
    if plan.record.work.any(work => work.ride()?.saddle == id) {
      plan.record.removed.saddles[id] = name
    }
  }
}

pub fn School.remove_rider(edit self, id: RiderId) {
  claim keeps_recorded_work(old self, self)

  name = @yard.riders.get(id)?.name else return
  @yard.riders.retain((other, _) => other != id)
  for _, edit plan in @plans {
    plan.forget(ride => ride.seat.rider == id)
    for _, edit lesson in plan.lessons { lesson.riders.retain(other => other != id) }
    if plan.record.work.any(work => work.ride()?.seat.rider == id) {
      plan.record.removed.riders[id] = name
    }
  }
}
