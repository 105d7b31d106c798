// What comes before a change: recording the work that has been done by then.
part of school

// Makes each day's plan say what its board shows now. `only_on` is the day whose plan will be
// changed, if nothing else will. There may be a year of days, so this makes no board that it can do
// without.
fn School.record_up_to(edit self, now: Now, only_on: Date?) {
  claim if only_on is some(changed) { changes_only_plan(old self, self, changed) }

  for date in @plans.keys() {
    if only_on is some(changed) and changed != date { continue }
    if not @has_board_first(date) { @put_board_first(date) }
    if not @plans[date].is_recorded(now.minute_of(date)) { @record_work(date, now.minute_of(date)) }
  }
}

// Moves what has happened by this minute out of the reach of any later change. A board stays the
// same until something is changed, so it's enough to do this just before, and no page need be open
// as a lesson ends.
pub fn School.record_work(edit self, date: Date, minute: Int) {
  claim if (old @plans).has(date) {
    identical(@plan_on(date).record, (old self).board_on(date).record_at(minute))
  }

  claim changes_only_plan(old self, self, date)
  claim identical(@plan_on(date).lessons, (old self).plan_on(date).lessons)

  // No ride is left that could return to a lesson that's over.
  claim every ride: Ride {
    @plan_on(date).chosen.has(ride) == is_still_planned((old self).plan_on(date), ride, minute)
  }

  claim every ride in @plan_on(date).held { not @plan_on(date).is_over(ride.seat.lesson, minute) }

  board = @board_on(date)
  if edit @plans.get(date) is some(plan) { plan.record_work(board, minute) }
}

// A ride that has returned to the board may still be behind remembered ones. This puts it ahead of
// them, so that the next change can't bring one of them back in its place. It also puts the board's
// rides in order of time, so that if a horse's limits are cut, it's the later ride that gives way.
fn School.put_board_first(edit self, date: Date) {
  spec rides = (old self).rides_on(date)
  claim is_permutation(@rides_on(date), rides)
  claim if @plans.get(date) is some(plan) {
    rides.size <= plan.chosen.size and plan.chosen[..rides.size] == @rides_on(date)
  }

  claim changes_only_rides(old self, self, date)

  board = @board_on(date)
  edit plan = @plans.get(date) else return
  in_order = board.in_order()
  spec remembered =
    unmoved(plan.chosen, in_order).filter(ride => not @yard.has_seven_day_limit(ride.horse))
  proof reads_back_in_any_order(board.day, plan.chosen, in_order, remembered)
  plan.put_first(in_order, @yard)
  prove @plans[date].chosen == in_order + remembered
  proof figures_stay(old self, self, board.day)
}

// This can leave out the seven days, which are slow to count, since the last change held any ride
// that didn't fit them.
fn School.has_board_first(self, date: Date) -> Bool {
  plan = @plan_on(date)
  var reordered = copy plan
  reordered.put_first(Board(@day_alone(date), plan.chosen).in_order(), @yard)
  reordered.chosen == plan.chosen
}
