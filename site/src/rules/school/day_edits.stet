// The manager's edits to one day's plan.
part of school

pub fn School.make_moves(edit self, date: Date, moves: [Ride]) {
  spec before = (old self).board_on(date)
  spec wanted = unmoved(before.rides, moves) + moves
  claim succeeds == is_safe(before.day, wanted)
  claim if fails { identical(self, old self) }
  claim if succeeds { shows(old self, self, date, wanted) }
  claim if succeeds { spares_other_days(old self, self, date) }
  claim changes_only_rides(old self, self, date)

  @set_board(@board_on(date).after(moves) else fail NoLongerPossible {})
}

// Mounts as many waiting riders as it can, and returns their rides.
pub fn School.find_horses(edit self, date: Date) -> List<Ride> {
  claim shows(old self, self, date, (old self).rides_on(date) + result)
  claim spares_other_days(old self, self, date)
  claim changes_only_rides(old self, self, date)

  // A day with no plan isn't given an empty one, which would then be offered to copy.
  if not @plans.has(date) { return [] }

  board = @board_on(date)
  rides = fill(board, workloads: workloads_around(self, date))
  prove unmoved(board.rides, rides) == board.rides
  @set_board(board.after(rides) else panic("`fill` is proved to give safe rides"))
  rides
}

pub fn School.dismount(edit self, date: Date, seat: Seat) {
  claim keeps_recorded_work(old self, self)
  claim changes_only_plan(old self, self, date)

  if edit @plans.get(date) is some(plan) { plan.dismount(seat) }
}

// Takes back a horse's work in a lesson. Any rider who's on it comes off, and doesn't want another.
pub fn School.did_not_ride(edit self, date: Date, lesson: LessonId, horse: HorseId) {
  claim @plan_on(date).record.work == (old self).plan_on(date).record.work
    .filter(work => work.lesson != lesson or work.horse != horse)
  claim changes_only_plan(old self, self, date)

  rides = @board_on(date).all_rides()
  edit plan = @plans.get(date) else return
  work =
    copy plan.record.work.first_where(it => it.lesson == lesson and it.horse == horse) else return
  plan.record.work.retain(other => not other.is_same(work))
  seat = rides.first_where(ride => work.covers(ride))?.seat else return
  plan.forget(ride => ride.seat == seat)
  plan.record.did_not_ride.push(seat)
}

// Adds or replaces a lesson. If it now clashes with another, or takes a horse over its seven-day
// limit, it's this one's riders who give way.
pub fn School.put_lesson(edit self, date: Date, id: LessonId, lesson: Lesson) {
  claim keeps_recorded_work(old self, self)
  claim changes_only_plan(old self, self, date)
  claim if fails { identical(self, old self) }
  claim fails == rewrites_work((old self).plan_on(date), id, lesson)

  // Only a backup that was edited by hand has work for a lesson that isn't there yet.
  spec before = (old self).plan_on(date)
  claim if succeeds and (before.lessons.has(id) or not before.record.has_work_in(id)) {
    spares_other_days(old self, self, date)
  }

  @plan_on(date).check_change(id, lesson)

  rides = @board_on(date).rides
  @plans.get_or_insert(date, Plan {}).put_lesson(id, lesson, rides, @yard)
  @hold_lost_rides(date)
  prove if before.lessons.has(id) or not before.record.has_work_in(id) {
    spares_other_days(old self, self, date)
  } by {
    a_day_that_fits_spares_the_others(old self, self, date)
  }
}

pub fn School.remove_lesson(edit self, date: Date, id: LessonId) {
  claim fails == any work in (old self).plan_on(date).record.work { work.lesson == id }
  claim if fails { identical(self, old self) }
  claim changes_only_plan(old self, self, date)

  edit plan = @plans.get(date) else return
  if plan.record.has_work_in(id) { fail Refusal.has_work }

  plan.lessons.retain((other, _) => other != id)
  plan.forget(ride => ride.seat.lesson == id)
  if plan.lessons.is_empty() { @plans.swap_remove(date) }
}

// Fills an empty day with another's lessons, riders and horses, as a plan with nothing yet done.
pub fn School.copy_day(edit self, from: Date, to: Date) {
  claim identical(self, old self) or spares_other_days(old self, self, to)
  claim changes_only_plan(old self, self, to)

  if not @plan_on(to).lessons.is_empty() { return }

  source = @plan_on(from)
  wanted = source.rides_to_copy(@board_on(from))

  // Where two clash, the one that was on the board stays. Only then do the seven-day limits take
  // their turn, and those keep the earlier ride.
  allowed = Board(Day { date: to, yard: @yard, lessons: source.lessons }, wanted).in_order()
  @plans[to] = Plan {
    lessons: source.lessons,
    chosen: allowed + unmoved(wanted, allowed),
    held: [],
    lapsed: [],
    record: Record {},
  }

  @hold_lost_rides(to)
  proof a_day_that_fits_spares_the_others(old self, self, to)
}

// Returns the days that are worth copying to this one: the last on the same weekday, since most
// lessons are weekly, and the last of all.
pub fn School.days_to_copy(self, to: Date) -> List<Date> {
  earlier = @plans.keys().filter(date => date < to)
  same_weekday = earlier.filter(date => date.weekday() == to.weekday())
  Set.of([same_weekday.max(), earlier.max()].filter_map(date => date)).keys()
}
