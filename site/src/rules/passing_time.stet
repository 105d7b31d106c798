// Recording a day's work changes nothing about which rides can still join its board. This is only
// for the prover.
import ./board { is_record_at }
import ./day { Day, Ride }
import ./kept { kept }
import ./lesson { Lesson, LessonId }
import ./record { Record }
import ./safety { can_both_happen, can_join, fits_record, is_safe, points_for, points_in }
import ./yard { HorseId }

pub spec fn unfinished(day: Day, rides: [Ride], minute: Int) -> [Ride] {
  rides.filter(ride => not is_over(day, ride, minute))
}

spec fn is_over(day: Day, ride: Ride, minute: Int) -> Bool {
  day.lessons.get(ride.seat.lesson) is some(lesson) and lesson.start + lesson.minutes <= minute
}

spec fn lessons_of(record: Record, rides: [Ride], horse: HorseId) -> [LessonId] {
  record.work.filter(work => work.horse == horse).map(work => work.lesson)
    + rides
      .filter(ride => ride.horse == horse and not record.counts(ride))
      .map(ride => ride.seat.lesson)
}

spec fn works_in(record: Record, rides: [Ride], horse: HorseId, id: LessonId) -> Bool {
  (any work in record.work { work.horse == horse and work.lesson == id })
    or any ride in rides { ride.horse == horse and ride.seat.lesson == id }
}

spec fn has_no_repeats(rides: [Ride]) -> Bool {
  rides.all_distinct(ride => (ride.horse, ride.seat.lesson))
}

proof fn points_go_by_lessons(
  lessons: Map<LessonId, Lesson>,
  record: Record,
  rides: [Ride],
  horse: HorseId,
) {
  spec ids = lessons_of(record, rides, horse)
  claim points_in(lessons, record, rides, horse) == ids.sum(id => points_for(lessons, id))
  claim every id: LessonId { ids.has(id) == works_in(record, rides, horse, id) }
  claim if record.has_no_repeats() and has_no_repeats(rides) { ids.all_distinct(id => id) }

  if record.has_no_repeats() and has_no_repeats(rides) {
    done = record.work.filter(work => work.horse == horse)
    to_come = rides.filter(ride => ride.horse == horse and not record.counts(ride))
    prove done.all_distinct(work => (work.horse, work.lesson)) and has_no_repeats(to_come)
    prove done.map(work => work.lesson).all_distinct(id => id)
    prove to_come.map(ride => ride.seat.lesson).all_distinct(id => id)
  }
}

proof fn some_lessons_have_no_more_points(
  lessons: Map<LessonId, Lesson>,
  part: [LessonId],
  whole: [LessonId],
) {
  require part.all_distinct(id => id) and every id in part { whole.has(id) }
  claim part.sum(id => points_for(lessons, id)) <= whole.sum(id => points_for(lessons, id))

  if part.last() is some(last) and whole.find(last) is some(at) {
    some_lessons_have_no_more_points(lessons, part[..part.size - 1], whole.without(at))
  }
}

proof fn no_more_points(
  lessons: Map<LessonId, Lesson>,
  record: Record,
  rides: [Ride],
  other_record: Record,
  other_rides: [Ride],
  horse: HorseId,
) {
  require record.has_no_repeats() and has_no_repeats(rides)
  require every id: LessonId {
    if works_in(record, rides, horse, id) { works_in(other_record, other_rides, horse, id) }
  }

  claim points_in(lessons, record, rides, horse)
    <= points_in(lessons, other_record, other_rides, horse)

  points_go_by_lessons(lessons, record, rides, horse)
  points_go_by_lessons(lessons, other_record, other_rides, horse)
  some_lessons_have_no_more_points(
    lessons,
    lessons_of(record, rides, horse),
    lessons_of(other_record, other_rides, horse),
  )
}

// `earlier` stands for the rides that `ride` comes after, which are some of the board's `rides`.
proof fn a_refused_ride_stays_refused(
  day: Day,
  rides: [Ride],
  record: Record,
  earlier: [Ride],
  ride: Ride,
) {
  spec later = Day { ..day, record }
  spec left = unfinished(day, earlier, record.minute)

  require is_safe(day, rides) and is_record_at(day, rides, record) and day.record.has_no_repeats()
  require has_no_repeats(earlier) and every other in earlier { rides.has(other) }
  require can_join(later, left, ride)

  claim can_join(day, earlier, ride)

  prove fits_record(day, ride)
  prove every other in earlier { can_both_happen(day, ride, other) }
  prove has_no_repeats(earlier + [ride])
  no_more_points(day.lessons, day.record, earlier + [ride], record, left + [ride], ride.horse)
}

proof fn a_kept_ride_stays_kept(
  day: Day,
  rides: [Ride],
  record: Record,
  earlier: [Ride],
  ride: Ride,
) {
  spec later = Day { ..day, record }
  spec left = unfinished(day, earlier, record.minute)

  require is_safe(day, rides) and is_record_at(day, rides, record) and record.has_no_repeats()
  require has_no_repeats(earlier) and every other in earlier { rides.has(other) }
  require can_join(day, earlier, ride) and rides.has(ride) and not is_over(day, ride, record.minute)

  claim can_join(later, left, ride)

  prove every other in rides { other == ride or can_both_happen(day, ride, other) }
  prove fits_record(later, ride)
  prove every other in left { can_both_happen(later, ride, other) }
  prove has_no_repeats(left + [ride])
  no_more_points(day.lessons, record, left + [ride], day.record, rides, ride.horse)
}

proof fn kept_rides_have_no_repeats(day: Day, chosen: [Ride]) {
  claim has_no_repeats(kept(day, chosen))

  if not chosen.is_empty() { kept_rides_have_no_repeats(day, chosen[..chosen.size - 1]) }
}

proof fn one_more_is_kept_if_it_can_join(day: Day, chosen: [Ride], ride: Ride) {
  spec rides = kept(day, chosen)
  claim kept(day, chosen + [ride])
    == if can_join(day, rides, ride) { rides + [ride] } else { rides }
}

proof fn the_same_rides_are_kept(day: Day, rides: [Ride], record: Record, chosen: [Ride]) {
  require is_safe(day, rides) and is_record_at(day, rides, record)
  require day.record.has_no_repeats() and record.has_no_repeats()
  require every ride in kept(day, chosen) { rides.has(ride) }
  claim kept(Day { ..day, record }, unfinished(day, chosen, record.minute))
    == unfinished(day, kept(day, chosen), record.minute)

  if chosen.last() is some(last) {
    start = chosen[..chosen.size - 1]
    earlier = kept(day, start)
    the_same_rides_are_kept(day, rides, record, start)
    kept_rides_have_no_repeats(day, start)
    if not is_over(day, last, record.minute) {
      prove unfinished(day, chosen, record.minute) == unfinished(day, start, record.minute) + [last]
      one_more_is_kept_if_it_can_join(
        Day { ..day, record },
        unfinished(day, start, record.minute),
        last,
      )
      if can_join(day, earlier, last) {
        a_kept_ride_stays_kept(day, rides, record, earlier, last)
      } else if can_join(Day { ..day, record }, unfinished(day, earlier, record.minute), last) {
        a_refused_ride_stays_refused(day, rides, record, earlier, last)
      }
    }
  }
}

pub proof fn time_alone_makes_no_room(day: Day, chosen: [Ride], record: Record) {
  spec later = Day { ..day, record }
  spec rides = kept(day, chosen)
  spec left = kept(later, unfinished(day, chosen, record.minute))

  require is_safe(day, rides) and is_record_at(day, rides, record)
  require day.record.has_no_repeats() and record.has_no_repeats()

  claim every ride: Ride {
    if can_join(later, left, ride) { can_join(day, rides, ride) }
  }

  the_same_rides_are_kept(day, rides, record, chosen)
  kept_rides_have_no_repeats(day, chosen)
  prove every ride: Ride {
    if can_join(later, left, ride) { can_join(day, rides, ride) }
  } by {
    if can_join(later, left, ride) {
      a_refused_ride_stays_refused(day, rides, record, rides, ride)
    }
  }
}
