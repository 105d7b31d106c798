// The edits to the yard that have to change the days' plans too.
part of school

// Adds or replaces a horse. If that sets or cuts its seven-day limit, its unfinished rides are
// taken by date and time, and each stays if it fits.
pub fn School.put_horse(edit self, id: HorseId, horse: Horse, saddles: [SaddleId]) {
  claim keeps_recorded_work(old self, self)

  was = @yard.horses.get(id)?.seven_day_limit
  is_cut = horse.seven_day_limit is some(limit) and not (was is some(looser) and looser <= limit)
  dates = @plans.keys().filter(date => is_cut and @plans[date].chosen.any(ride => ride.horse == id))
  before = dates.sorted().map(date => (date, @board_on(date).in_order()))
  @yard.put_horse(id, horse, saddles)

  // All of its rides are held at first, so that a later one can't count against an earlier.
  for (date, rides) in before {
    invariant keeps_recorded_work(old self, self)

    @plans[date].put_first(rides.filter(ride => ride.horse != id), @yard)
  }

  for (date, rides) in before {
    invariant keeps_recorded_work(old self, self)

    @set_board(Board(@day_on(date), rides))
  }
}

pub fn School.remove_horse(edit self, id: HorseId) {
  claim keeps_recorded_work(old self, self)

  name = @yard.horses.get(id)?.name else return
  @yard.remove_horse(id)
  for _, edit plan in @plans {
    plan.forget(ride => ride.horse == id)
    if plan.record.work.any(work => work.horse == id) { plan.record.removed.horses[id] = name }
  }
}

pub fn School.remove_saddle(edit self, id: SaddleId) {
  claim keeps_recorded_work(old self, self)

  name = @yard.saddles.get(id)?.name else return
  @yard.saddles.retain((other, _) => other != id)
  for _, edit plan in @plans {
    plan.forget(ride => ride.saddle == id)
    if plan.record.work.any(work => work.ride()?.saddle == id) {
      plan.record.removed.saddles[id] = name
    }
  }
}

pub fn School.remove_rider(edit self, id: RiderId) {
  claim keeps_recorded_work(old self, self)

  name = @yard.riders.get(id)?.name else return
  @yard.riders.retain((other, _) => other != id)
  for _, edit plan in @plans {
    plan.forget(ride => ride.seat.rider == id)
    for _, edit lesson in plan.lessons { lesson.riders.retain(other => other != id) }
    if plan.record.work.any(work => work.ride()?.seat.rider == id) {
      plan.record.removed.riders[id] = name
    }
  }
}
