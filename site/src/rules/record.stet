// What has already happened on a day. The rules don't judge this, as they do a plan. They count it.
import ./day { Ride, Seat }
import ./lesson { LessonId }
import ./yard { HorseId, RestMinutes, RiderId, SaddleId }

// One horse's part in a lesson that has begun. It counts in full, even if the horse left early.
pub data Work {
  lesson: LessonId,
  horse: HorseId,
  rest: RestMinutes,                    // It has earned this, even if its rest is then shortened.
  ridden: (RiderId, SaddleId)? = none,  // These were on it when the lesson ended.
}

pub fn Work.ride(self) -> Ride? {
  (rider, saddle) = try @ridden
  Ride { seat: Seat { lesson: @lesson, rider }, horse: @horse, saddle }
}

// Returns whether the ride is this same work, whoever the rider is.
pub fn Work.covers(self, ride: Ride) -> Bool {
  @horse == ride.horse and @lesson == ride.seat.lesson
}

pub data Record { work: List<Work> = [] }

pub fn Record.counts(self, ride: Ride) -> Bool { @work.any(work => work.covers(ride)) }
