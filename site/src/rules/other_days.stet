// How the days' boards bear on each other. This is only for the prover.
import time { Date }
import ./day { Day, Ride }
import ./kept { kept }
import ./safety { can_join, is_safe, points_in }
import ./school { School }
import ./school_specs { changes_only_plan }
import ./seven_days { counted, counted_elsewhere, has_figures }
import ./yard { HorseId }

pub spec fn points_on(school: School, date: Date, rides: [Ride], horse: HorseId) -> Int {
  points_in(school.plan_on(date).lessons, school.plan_on(date).record, rides, horse)
}

pub spec fn has_room(school: School, date: Date, rides: [Ride], horse: HorseId) -> Bool {
  limit = school.yard.horses.get(horse)?.seven_day_limit else return true
  counted_elsewhere(school, date.day_number(), horse) + points_on(school, date, rides, horse)
    <= limit
}

// This is `kept`, with the other days' work read from the school.
pub spec fn kept_in(school: School, date: Date, chosen: [Ride]) -> [Ride] {
  claim every ride in result { chosen.has(ride) and school.day_alone(date).knows(ride) }
  claim every horse: HorseId {
    points_on(school, date, result, horse) <= points_on(school, date, chosen, horse)
  }

  last = chosen.last() else return []
  earlier = kept_in(school, date, chosen[..chosen.size - 1])
  fits = can_join(school.day_alone(date), earlier, last)
    and has_room(school, date, earlier + [last], last.horse)
  if fits { earlier + [last] } else { earlier }
}

pub spec fn is_day_of(school: School, day: Day) -> Bool {
  identical(Day { ..day, seven_days: Map() }, school.day_alone(day.date))
    and has_figures(school, day.date, day.seven_days)
}

pub proof fn joins_alike(school: School, day: Day, rides: [Ride], ride: Ride) {
  require is_day_of(school, day)
  claim can_join(day, rides, ride)
    == (can_join(school.day_alone(day.date), rides, ride)
      and has_room(school, day.date, rides + [ride], ride.horse))
}

pub proof fn kept_alike(school: School, day: Day, chosen: [Ride]) {
  require is_day_of(school, day)
  claim kept_in(school, day.date, chosen) == kept(day, chosen)

  if chosen.last() is some(last) {
    kept_alike(school, day, chosen[..chosen.size - 1])
    joins_alike(school, day, kept(day, chosen[..chosen.size - 1]), last)
  }
}

proof fn a_day_with_room_stands_alone(school: School, date: Date, chosen: [Ride]) {
  require every ride in chosen { has_room(school, date, chosen, ride.horse) }
  claim kept_in(school, date, chosen) == kept(school.day_alone(date), chosen)

  if chosen.last() is some(last) {
    earlier = chosen[..chosen.size - 1]
    prove every horse: HorseId {
      points_on(school, date, earlier, horse) <= points_on(school, date, chosen, horse)
    }

    a_day_with_room_stands_alone(school, date, earlier)
    prove has_room(school, date, kept_in(school, date, earlier) + [last], last.horse)
  }
}

// There's room for every ride that's chosen on this date. Only a save that was edited by hand lacks
// it.
pub spec fn day_fits(school: School, date: Date) -> Bool {
  chosen = school.plan_on(date).chosen
  every ride in chosen { has_room(school, date, chosen, ride.horse) }
}

// The changed day fits. Any other that fitted still does, and has just the rides that it had.
pub spec fn spares_other_days(before: School, after: School, date: Date) -> Bool {
  day_fits(after, date) and every other: Date {
    if other != date and day_fits(before, other) {
      day_fits(after, other) and after.rides_on(other) == before.rides_on(other)
    }
  }
}

pub proof fn counted_on(school: School, date: Date, horse: HorseId) {
  claim counted(school, date.day_number(), horse)
    == points_on(school, date, school.plan_on(date).chosen, horse)
}

pub proof fn others_count_the_same(before: School, after: School, date: Date, horse: HorseId) {
  require changes_only_plan(before, after, date)
  claim every day: Int {
    day == date.day_number() or counted(after, day, horse) == counted(before, day, horse)
  }
}

proof fn elsewhere_stays(before: School, after: School, date: Date, horse: HorseId) {
  require changes_only_plan(before, after, date)
  claim counted_elsewhere(after, date.day_number(), horse)
    == counted_elsewhere(before, date.day_number(), horse)

  others_count_the_same(before, after, date, horse)
}

// A day's own plan has no part in its figures for the other days.
pub proof fn figures_stay(before: School, after: School, day: Day) {
  require changes_only_plan(before, after, day.date) and is_day_of(before, day)
  require identical(after.day_alone(day.date), before.day_alone(day.date))
  claim is_day_of(after, day)
  claim after.rides_on(day.date) == kept(day, after.plan_on(day.date).chosen)

  prove every horse: HorseId {
    counted_elsewhere(after, day.date.day_number(), horse)
      == counted_elsewhere(before, day.date.day_number(), horse)
  } by {
    elsewhere_stays(before, after, day.date, horse)
  }

  kept_alike(after, day, after.plan_on(day.date).chosen)
}

pub proof fn a_day_with_its_board_first_fits(
  school: School,
  day: Day,
  rides: [Ride],
  remembered: [Ride],
) {
  require is_day_of(school, day) and is_safe(day, rides)
  require school.plan_on(day.date).chosen == rides + remembered
  require every ride in remembered { not school.yard.has_seven_day_limit(ride.horse) }
  claim every horse: HorseId {
    if school.yard.has_seven_day_limit(horse) {
      points_on(school, day.date, rides + remembered, horse)
        == points_on(school, day.date, rides, horse)
    }
  }

  claim day_fits(school, day.date)

  prove every ride in rides { has_room(school, day.date, rides, ride.horse) }
}

// Any seven days either miss the changed day, or have gained nothing on it, or were checked from
// it.
proof fn room_stays(before: School, after: School, date: Date, other: Date, horse: HorseId) {
  require changes_only_plan(before, after, date) and day_fits(after, date)
  require points_on(after, date, [], horse) <= points_on(before, date, [], horse)
  require has_room(before, other, before.plan_on(other).chosen, horse)
  claim has_room(after, other, after.plan_on(other).chosen, horse)

  others_count_the_same(before, after, date, horse)
  counted_on(before, date, horse)
  counted_on(after, date, horse)
  counted_on(before, other, horse)
  counted_on(after, other, horse)
  prove has_room(after, date, after.plan_on(date).chosen, horse)
    or counted(after, date.day_number(), horse) <= counted(before, date.day_number(), horse)
}

proof fn day_is_spared(before: School, after: School, date: Date, other: Date) {
  require changes_only_plan(before, after, date) and day_fits(after, date)
  require every horse: HorseId {
    points_on(after, date, [], horse) <= points_on(before, date, [], horse)
  }

  require other != date and day_fits(before, other)
  claim day_fits(after, other) and after.rides_on(other) == before.rides_on(other)

  chosen = before.plan_on(other).chosen
  prove every ride in chosen { has_room(after, other, chosen, ride.horse) } by {
    room_stays(before, after, date, other, ride.horse)
  }

  a_day_with_room_stands_alone(before, other, chosen)
  a_day_with_room_stands_alone(after, other, chosen)
}

pub proof fn a_day_that_fits_spares_the_others(before: School, after: School, date: Date) {
  require changes_only_plan(before, after, date) and day_fits(after, date)
  require every horse: HorseId {
    points_on(after, date, [], horse) <= points_on(before, date, [], horse)
  }

  claim spares_other_days(before, after, date)

  prove every other: Date {
    if other != date and day_fits(before, other) {
      day_fits(after, other) and after.rides_on(other) == before.rides_on(other)
    }
  } by {
    if other != date and day_fits(before, other) { day_is_spared(before, after, date, other) }
  }
}
