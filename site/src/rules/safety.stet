// What makes a day's rides safe, and the check that decides whether one more can join them. The
// spec functions state the rules for the prover. The check is written apart from them, so that a
// slip in either one fails the proof.
import ./day { Day, Ride, Seat }
import ./lesson { Lesson, LessonId }
import ./record { Record, Work }
import ./yard { HorseId, weekday_of }

// It takes this long to saddle a horse, so a saddle needs this long to change backs, and a back to
// change saddles.
pub const saddling_minutes = 10

// These are the unfinished rides. What's in the day's record can't be helped, and is only counted.
pub spec fn is_safe(day: Day, rides: [Ride]) -> Bool {
  (every ride in rides {
    day.knows(ride) and is_suitable(day, ride) and fits_record(day, ride)
  })
    and (every i in 0..rides.size {
      every j in 0..rides.size { i == j or can_both_happen(day, rides[i], rides[j]) }
    })
    and (every ride in rides {
      is_within_limits(day, ride.horse, points_used(day, rides, ride.horse))
    })
}

pub spec fn can_join(day: Day, rides: [Ride], ride: Ride) -> Bool {
  day.knows(ride)
    and is_suitable(day, ride)
    and fits_record(day, ride)
    and (every other in rides { can_both_happen(day, ride, other) })
    and is_within_limits(day, ride.horse, points_used(day, rides + [ride], ride.horse))
}

spec fn is_within_limits(day: Day, horse: HorseId, points: Int) -> Bool {
  points <= day.yard.horses[horse].allowance
    and if day.seven_days.get(horse) is some(seven) {
      seven.counted_elsewhere + points <= seven.limit
    }
}

pub spec fn is_suitable(day: Day, ride: Ride) -> Bool {
  horse = day.horse(ride)
  day.saddle(ride).fits.has(ride.horse)
    and day.rider(ride).weight + day.saddle(ride).weight <= horse.carrying_limit
    and horse.temperament.needs.rank <= day.rider(ride).level.rank
    and (horse.jumps or day.lesson(ride).activity != :jumping)
    and not day.yard.is_lame(ride.horse, day.date)
    and horse.day_off != weekday_of(day.date)
}

pub spec fn can_both_happen(day: Day, a: Ride, b: Ride) -> Bool {
  (first, second) = (day.lesson(a), day.lesson(b))
  (a.seat.rider != b.seat.rider or are_apart(first, second, 0))
    and (a.horse != b.horse or are_apart(first, second, day.horse(a).rest_minutes))
    and ((a.saddle == b.saddle) == (a.horse == b.horse)
      or are_apart(first, second, saddling_minutes))
}

pub spec fn fits_record(day: Day, ride: Ride) -> Bool {
  every work in day.record.work { fits_around(day, ride, work) }
}

spec fn fits_around(day: Day, ride: Ride, work: Work) -> Bool {
  done = day.lessons.get(work.lesson) else return true
  (lesson, rest) = (day.lesson(ride), day.horse(ride).rest_minutes)
  (if work.ride() is some(ridden) { can_both_happen(day, ride, ridden) })
    and (work.horse != ride.horse
      or work.lesson == ride.seat.lesson
      or lesson.start + lesson.minutes + rest <= done.start
      or done.start + done.minutes + max(rest, work.rest) <= lesson.start)
}

pub spec fn are_apart(a: Lesson, b: Lesson, minutes: Int) -> Bool {
  a.start + a.minutes + minutes <= b.start or b.start + b.minutes + minutes <= a.start
}

pub spec fn points_used(day: Day, rides: [Ride], horse: HorseId) -> Int {
  points_in(day.lessons, day.record, rides, horse)
}

pub spec fn points_in(
  lessons: Map<LessonId, Lesson>,
  record: Record,
  rides: [Ride],
  horse: HorseId,
) -> Int {
  points_done(lessons, record.work, horse)
    + rides.sum(ride => if ride.horse == horse { points_to_come(lessons, record, ride) } else { 0 })
}

pub spec fn points_done(lessons: Map<LessonId, Lesson>, done: [Work], horse: HorseId) -> Int {
  done.sum(work => if work.horse == horse { points_for(lessons, work.lesson) } else { 0 })
}

spec fn points_to_come(lessons: Map<LessonId, Lesson>, record: Record, ride: Ride) -> Int {
  is_counted = any work in record.work {
    work.horse == ride.horse and work.lesson == ride.seat.lesson
  }

  if is_counted { 0 } else { points_for(lessons, ride.seat.lesson) }
}

pub spec fn points_for(lessons: Map<LessonId, Lesson>, id: LessonId) -> Int {
  lesson = lessons.get(id) else return 0
  lesson.minutes * lesson.activity.points_a_minute
}

// Why a ride can't happen. A case that holds a ride names the one that's in the way.
pub type Obstacle =
  | unknown
  | lame
  | day_off
  | above_level
  | does_not_jump
  | no_fitting_saddle
  | too_heavy
  | rider_busy(Ride)
  | horse_busy(Ride)
  | horse_resting(Ride)
  | saddle_busy(Ride)
  | in_another_saddle(Ride)
  | has_worked(Work)
  | overworked
  | over_seven_day_limit

// Returns what stops a ride from joining the others. It refuses nothing that the rules allow.
pub fn obstacle(day: Day, rides: [Ride], ride: Ride) -> Obstacle? {
  claim if rides.all(other => day.knows(other)) { (result is none) == can_join(day, rides, ride) }

  if mismatch(day, ride) is some(reason) { return reason }
  if clash(day, rides, ride) is some(reason) { return reason }
  if clash_with_record(day, ride) is some(reason) { return reason }
  work = day.work(rides, ride.horse) + day.points_added(ride)
  if work > day.horse(ride).allowance { return :overworked }
  seven = try day.seven_days.get(ride.horse)
  if seven.counted_elsewhere + work > seven.limit { :over_seven_day_limit } else { none }
}

// Returns what would stop a ride even if it were the only one that day.
pub fn mismatch(day: Day, ride: Ride) -> Obstacle? {
  if not day.knows(ride) { return :unknown }
  if horse_mismatch(day, ride.seat, ride.horse) is some(reason) { return reason }
  if not day.saddle(ride).fits.has(ride.horse) { return :no_fitting_saddle }
  if day.load(ride) > day.horse(ride).carrying_limit { return :too_heavy }
  none
}

// Returns what rules a horse out for a seat, whichever saddle it wears.
pub fn horse_mismatch(day: Day, seat: Seat, id: HorseId) -> Obstacle? {
  horse = day.yard.horses[id]
  if day.is_lame(id) { return :lame }
  if day.is_day_off(horse) { return :day_off }
  if day.yard.riders[seat.rider].level.rank < horse.temperament.needs.rank { return :above_level }
  if day.lessons[seat.lesson].activity == :jumping and not horse.jumps { return :does_not_jump }
  none
}

fn clash(day: Day, rides: [Ride], ride: Ride) -> Obstacle? {
  claim if day.knows(ride) and rides.all(other => day.knows(other)) {
    (result is none) == every other in rides { can_both_happen(day, ride, other) }
  }

  for other in rides {
    if clash_between(day, ride, other) is some(reason) { return reason }
  }

  none
}

fn clash_with_record(day: Day, ride: Ride) -> Obstacle? {
  claim if day.knows(ride) { (result is none) == fits_record(day, ride) }

  for work in day.record.work {
    if clash_with_work(day, ride, work) is some(reason) { return reason }
  }

  none
}

fn clash_with_work(day: Day, ride: Ride, work: Work) -> Obstacle? {
  claim if day.knows(ride) { (result is none) == fits_around(day, ride, work) }

  done = try day.lessons.get(work.lesson)
  if work.ride() is some(ridden) and clash_between(day, ride, ridden) is some(reason) {
    return reason
  }

  if work.horse != ride.horse or work.lesson == ride.seat.lesson { return none }

  lesson = day.lesson(ride)
  rest = if lesson.start < done.start { day.horse(ride).rest_minutes } else { day.rest_after(work) }
  if lesson.gap_to(done) < rest { :has_worked(work) } else { none }
}

fn clash_between(day: Day, ride: Ride, other: Ride) -> Obstacle? {
  claim if day.knows(ride) and day.lessons.has(other.seat.lesson) {
    (result is none) == can_both_happen(day, ride, other)
  }

  // Most pairs share nothing, and a search spends its time here, so they skip the lookups.
  if other.horse != ride.horse
      and other.saddle != ride.saddle
      and other.seat.rider != ride.seat.rider {
    return none
  }

  gap = day.lesson(ride).gap_to(day.lesson(other))
  if other.seat.rider == ride.seat.rider and gap < 0 { return :rider_busy(other) }
  if other.horse == ride.horse {
    if gap < 0 { return :horse_busy(other) }
    if gap < day.horse(ride).rest_minutes { return :horse_resting(other) }
    if other.saddle != ride.saddle and gap < saddling_minutes { return :in_another_saddle(other) }
  } else if other.saddle == ride.saddle and gap < saddling_minutes {
    return :saddle_busy(other)
  }

  none
}
