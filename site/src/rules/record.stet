// What has already happened on a day. The rules don't judge this, as they do a plan. They count it.
import time { Date }
import ./day { Ride, Seat }
import ./lesson { Lesson, LessonId }
import ./yard { HorseId, Name, RestMinutes, RiderId, SaddleId }

pub data Now { date: Date, minute: Int }

// Returns how far a day has got. An earlier one is all over, and a later one hasn't started.
pub fn Now.minute_of(self, date: Date) -> Int {
  if date < @date { 24 * 60 } else if date == @date { @minute } else { 0 }
}

// One horse's part in a lesson that has begun. It counts in full, even if the horse left early.
pub data Work {
  lesson: LessonId,
  horse: HorseId,
  rest: RestMinutes,                    // It has earned this, even if its rest is then shortened.
  ridden: (RiderId, SaddleId)? = none,  // These were on it when the lesson ended.
}

pub fn Work.ride(self) -> Ride? {
  (rider, saddle) = try @ridden
  Ride { seat: Seat { lesson: @lesson, rider }, horse: @horse, saddle }
}

// Returns whether the ride is this same work, whoever the rider is.
pub fn Work.covers(self, ride: Ride) -> Bool {
  @horse == ride.horse and @lesson == ride.seat.lesson
}

pub fn Work.is_same(self, other: Work) -> Bool { @horse == other.horse and @lesson == other.lesson }

// The last names of those in a day's work that have since been removed from the yard.
pub data Removed {
  horses: Map<HorseId, Name> = Map(),
  riders: Map<RiderId, Name> = Map(),
  saddles: Map<SaddleId, Name> = Map(),
}

// Only a backup that was edited by hand can lack a name.
pub fn Removed.horse(self, id: HorseId) -> Name { @horses.get(id) else "Unknown horse" }
pub fn Removed.rider(self, id: RiderId) -> Name { @riders.get(id) else "Unknown rider" }
pub fn Removed.saddle(self, id: SaddleId) -> Name { @saddles.get(id) else "Unknown saddle" }

// This has all that had happened by `minute`.
pub data Record {
  minute: Int = 0,
  work: List<Work> = [],
  did_not_ride: List<Seat> = [],
  removed: Removed = Removed {},
}

// Only a backup that was edited by hand has a horse's work in a lesson twice.
pub spec fn Record.has_no_repeats(self) -> Bool {
  @work.all_distinct(work => (work.horse, work.lesson))
}

pub fn Record.has_work_in(self, lesson: LessonId) -> Bool {
  @work.any(work => work.lesson == lesson)
}

pub fn Record.counts(self, ride: Ride) -> Bool { @work.any(work => work.covers(ride)) }

// Returns whether a rider in this lesson would be waiting, if they had no horse.
pub fn Record.wants_horse(self, seat: Seat, lesson: Lesson) -> Bool {
  lesson.phase_at(@minute) != :over and not @did_not_ride.has(seat)
}
