// What follows a change: holding the rides that it took off a board, and bringing back the held
// ones that now have room.
part of school

// Gives any room that a change made to the held rides, earliest day first.
// `only_on` is the day whose plan was changed, if nothing else was.
fn School.recall_rides(edit self, now: Now, only_on: Date?) {
  claim takes_no_ride_off(old self, self) and keeps_recorded_work(old self, self)
  claim forgets_no_ride(old self, self)
  claim every date: Date {
    if is_affected(date, only_on) { is_recalled(self, date, now.minute_of(date)) }
  }

  // The days beyond a change's reach need no look, if the change before left them recalled.
  claim every earlier: School {
    if only_on is some(changed)
        and changes_only_plan(earlier, old self, changed)
        and all_recalled(earlier, now) {
      all_recalled(self, now)
    }
  } by {
    if only_on is some(changed) and changes_only_plan(earlier, old self, changed) {
      distant_days_stay_recalled(earlier, old self, changed)
    }
  }

  var dates = @plans.keys().filter(date => is_affected(date, only_on))

  // Holding a lost ride makes room a further six days away, and so calls for a look at every day.
  if only_on is none or dates.any(date => @has_lost_rides(date)) {
    dates = @plans.keys()
    @hold_all_lost_rides(dates)
    prove every date: Date { dates.has(date) or not @plans.has(date) }
  }

  @recall_days(dates.sorted(), now)
}

pub fn is_affected(date: Date, only_on: Date?) -> Bool {
  changed = only_on else return true
  (date.day_number() - changed.day_number()).abs() <= reach
}

// Returns whether a ride that's off the board still counts on other days.
fn School.has_lost_rides(self, date: Date) -> Bool {
  claim result or counts_truly(self, date)

  limited = @limited(@plan_on(date).chosen)
  if limited.is_empty() { return false }

  board = @board_on(date)
  proof if limited == @limited(board.rides) { a_whole_board_counts_truly(self, board.day) }
  limited != @limited(board.rides)
}

// Returns the rides whose horses have seven-day limits.
pub fn School.limited(self, rides: [Ride]) -> List<Ride> {
  rides.filter(ride => @yard.has_seven_day_limit(ride.horse))
}

fn School.hold_all_lost_rides(edit self, dates: [Date]) {
  claim takes_no_ride_off(old self, self) and keeps_recorded_work(old self, self)
  claim forgets_no_ride(old self, self)
  claim every date in dates { counts_truly(self, date) }
  claim keeps_other_plans(old self, self, dates)

  for at, date in dates {
    invariant takes_no_ride_off(old self, self) and keeps_recorded_work(old self, self)
    invariant forgets_no_ride(old self, self)
    invariant every done in dates[..at] { counts_truly(self, done) }
    invariant keeps_other_plans(old self, self, dates)

    @hold_lost_rides(date)
  }
}

// Stops the rides that are no longer on a board from counting on other days.
fn School.hold_lost_rides(edit self, date: Date) {
  claim takes_no_ride_off(old self, self) and counts_truly(self, date)
  claim spares_other_days(old self, self, date) and forgets_no_ride(old self, self)
  claim changes_only_rides(old self, self, date)

  if @plan_on(date).chosen.any(ride => @yard.has_seven_day_limit(ride.horse)) {
    @set_board(@board_on(date))
  }
}

// Each day's returns only use room up, so one pass is enough.
fn School.recall_days(edit self, dates: [Date], now: Now) {
  proved require every date in dates { counts_truly(self, date) }
  claim takes_no_ride_off(old self, self) and keeps_recorded_work(old self, self)
  claim forgets_no_ride(old self, self)
  claim every date: Date {
    if dates.has(date)
        or not (old @plans).has(date)
        or is_recalled(old self, date, now.minute_of(date)) {
      is_recalled(self, date, now.minute_of(date))
    }
  }

  for at, date in dates {
    invariant takes_no_ride_off(old self, self) and keeps_recorded_work(old self, self)
    invariant forgets_no_ride(old self, self)
    invariant every other in dates { counts_truly(self, other) }
    invariant every other: Date {
      if dates[..at].has(other)
          or not (old @plans).has(other)
          or is_recalled(old self, other, now.minute_of(other)) {
        is_recalled(self, other, now.minute_of(other))
      }
    }

    @recall(date, now.minute_of(date))
  }
}

// Brings back the held rides that have room, unless their lessons are over by this minute.
fn School.recall(edit self, date: Date, minute: Int) {
  claim takes_no_ride_off(old self, self) and forgets_no_ride(old self, self)
  claim changes_only_rides(old self, self, date)
  claim every ride in @rides_on(date) {
    (old self).plan_on(date).chosen.has(ride)
      or not @plan_on(date).is_over(ride.seat.lesson, minute)
  }

  claim if counts_truly(old self, date) {
    is_recalled(self, date, minute) and makes_no_room(old self, self, date)
  }

  plan = @plan_on(date)
  due = plan.due(minute)
  if due.is_empty() { return }

  day = @day_on(date)
  proof kept_alike(self, day, plan.chosen)
  proof later_rides_push_none_off(day, plan.chosen, due)
  spec wanted = plan.chosen + due
  board = Board(day, plan.chosen + due)
  proof only_a_broken_rule_leaves_a_ride_off(board.day, wanted, board.rides)
  @set_board(board)
  prove @rides_on(date) == board.rides
  proof figures_stay(old self, self, board.day)
  proof could_return_alike(self, board.day)
  prove every ride in @plan_on(date).held {
    @plan_on(date).is_over(ride.seat.lesson, minute) or wanted.has(ride)
  }

  prove is_recalled(self, date, minute)
  proof if counts_truly(old self, date) { more_work_makes_no_room(old self, self, date) }
}
