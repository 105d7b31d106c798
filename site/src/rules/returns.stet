// That a held ride is back on its board unless it would break a rule. This is only for the prover.
import time { Date }
import ./day { Day, Ride }
import ./other_days {
  counted_on, day_fits, has_room, is_day_of, joins_alike, kept_in, others_count_the_same, points_on,
  spares_other_days,
}
import ./record { Now }
import ./safety { can_join, is_safe }
import ./school { School, is_affected }
import ./school_specs { changes_only_plan }
import ./seven_days { counted, counted_elsewhere }
import ./yard { HorseId }

pub spec fn could_return(school: School, date: Date, ride: Ride) -> Bool {
  can_join(school.day_alone(date), school.rides_on(date), ride)
    and has_room(school, date, school.rides_on(date) + [ride], ride.horse)
}

pub proof fn could_return_alike(school: School, day: Day) {
  require is_day_of(school, day)
  claim every ride: Ride {
    could_return(school, day.date, ride) == can_join(day, school.rides_on(day.date), ride)
  } by {
    joins_alike(school, day, school.rides_on(day.date), ride)
  }
}

// The day's chosen rides have room, and each held one is either too late or would break a rule.
pub spec fn is_recalled(school: School, date: Date, minute: Int) -> Bool {
  plan = school.plan_on(date)
  day_fits(school, date) and every ride in plan.held {
    plan.is_over(ride.seat.lesson, minute) or not could_return(school, date, ride)
  }
}

pub spec fn all_recalled(school: School, now: Now) -> Bool {
  every date: Date { is_recalled(school, date, now.minute_of(date)) }
}

// The day counts no more toward any limit than its board has, so setting it again makes no room.
pub spec fn counts_truly(school: School, date: Date) -> Bool {
  day_fits(school, date) and every horse: HorseId {
    if school.yard.has_seven_day_limit(horse) {
      points_on(school, date, school.plan_on(date).chosen, horse)
        <= points_on(school, date, school.rides_on(date), horse)
    }
  }
}

proof fn only_limited_rides_count(school: School, date: Date, rides: [Ride], horse: HorseId) {
  claim if school.yard.has_seven_day_limit(horse) {
    points_on(school, date, school.limited(rides), horse) == points_on(school, date, rides, horse)
  }
}

pub proof fn a_whole_board_counts_truly(school: School, day: Day) {
  spec chosen = school.plan_on(day.date).chosen
  spec rides = school.rides_on(day.date)

  require is_day_of(school, day) and is_safe(day, rides)
  require school.limited(chosen) == school.limited(rides)

  claim counts_truly(school, day.date)

  prove every horse: HorseId {
    if school.yard.has_seven_day_limit(horse) {
      points_on(school, day.date, chosen, horse) == points_on(school, day.date, rides, horse)
    }
  } by {
    // Both lists count what their limited rides do, and those are the same.
    only_limited_rides_count(school, day.date, chosen, horse)
    only_limited_rides_count(school, day.date, rides, horse)
  }

  prove every ride in rides { has_room(school, day.date, rides, ride.horse) }
  prove every ride in school.limited(chosen) { rides.has(ride) }
}

// A change to this date leaves every day counting truly that did, and no other day with more to
// recall.
pub spec fn makes_no_room(before: School, after: School, date: Date) -> Bool {
  (every other: Date {
    if counts_truly(before, other) { counts_truly(after, other) }
  })
    and every other: Date {
      every minute: Int {
        if other != date and is_recalled(before, other, minute) {
          is_recalled(after, other, minute)
        }
      }
    }
}

proof fn a_recalled_day_stays_so(
  before: School,
  after: School,
  date: Date,
  other: Date,
  minute: Int,
) {
  require changes_only_plan(before, after, date) and spares_other_days(before, after, date)
  require every horse: HorseId {
    if before.yard.has_seven_day_limit(horse) {
      counted(before, date.day_number(), horse) <= counted(after, date.day_number(), horse)
    }
  }

  require other != date and is_recalled(before, other, minute)
  claim is_recalled(after, other, minute)

  prove every horse: HorseId {
    if before.yard.has_seven_day_limit(horse) {
      counted_elsewhere(before, other.day_number(), horse)
        <= counted_elsewhere(after, other.day_number(), horse)
    }
  } by {
    others_count_the_same(before, after, date, horse)
  }
}

pub proof fn more_work_makes_no_room(before: School, after: School, date: Date) {
  require changes_only_plan(before, after, date) and spares_other_days(before, after, date)
  require counts_truly(before, date) and counts_truly(after, date)
  require every horse: HorseId {
    points_on(before, date, before.rides_on(date), horse)
      <= points_on(after, date, after.rides_on(date), horse)
  }

  claim makes_no_room(before, after, date)

  prove every horse: HorseId {
    if before.yard.has_seven_day_limit(horse) {
      counted(before, date.day_number(), horse) <= counted(after, date.day_number(), horse)
    }
  } by {
    counted_on(before, date, horse)
    counted_on(after, date, horse)
  }

  prove every other: Date {
    every minute: Int {
      if other != date and is_recalled(before, other, minute) { is_recalled(after, other, minute) }
    }
  } by {
    if other != date and is_recalled(before, other, minute) {
      a_recalled_day_stays_so(before, after, date, other, minute)
    }
  }
}

proof fn same_figures_keep_the_same_rides(
  before: School,
  after: School,
  date: Date,
  chosen: [Ride],
) {
  require identical(after.day_alone(date), before.day_alone(date))
  require every horse: HorseId {
    counted_elsewhere(after, date.day_number(), horse)
      == counted_elsewhere(before, date.day_number(), horse)
  }

  claim kept_in(after, date, chosen) == kept_in(before, date, chosen)

  if not chosen.is_empty() {
    same_figures_keep_the_same_rides(before, after, date, chosen[..chosen.size - 1])
  }
}

proof fn a_distant_day_stays_recalled(
  before: School,
  after: School,
  changed: Date,
  date: Date,
  minute: Int,
) {
  require changes_only_plan(before, after, changed) and not is_affected(date, changed)
  require is_recalled(before, date, minute)
  claim is_recalled(after, date, minute)

  prove every horse: HorseId {
    counted_elsewhere(after, date.day_number(), horse)
      == counted_elsewhere(before, date.day_number(), horse)
  } by {
    others_count_the_same(before, after, changed, horse)
  }

  same_figures_keep_the_same_rides(before, after, date, before.plan_on(date).chosen)
}

pub proof fn distant_days_stay_recalled(before: School, after: School, changed: Date) {
  require changes_only_plan(before, after, changed)
  claim every date: Date {
    every minute: Int {
      if not is_affected(date, changed) and is_recalled(before, date, minute) {
        is_recalled(after, date, minute)
      }
    }
  } by {
    if not is_affected(date, changed) and is_recalled(before, date, minute) {
      a_distant_day_stays_recalled(before, after, changed, date, minute)
    }
  }
}

// Time alone only makes it too late for more of them.
pub proof fn days_stay_recalled_as_time_passes(school: School, now: Now, later: Now) {
  require all_recalled(school, now) and 0 <= now.minute <= 24 * 60 and 0 <= later.minute
  require now.date < later.date or (now.date == later.date and now.minute <= later.minute)
  claim all_recalled(school, later)
}

// So it is with a new school, and with any that was saved before there were limits.
pub proof fn a_school_with_no_limits_is_recalled(school: School, now: Now) {
  require every horse: HorseId { not school.yard.has_seven_day_limit(horse) }
  require every _, plan in school.plans { plan.held.is_empty() }
  claim all_recalled(school, now)
}
