// The facts of one day, and the rides that could be planned for it.
import time { Date }
import ./lesson { Lesson, LessonId, Phase }
import ./record { Record, Work }
import ./safety { points_used }
import ./seven_days { SevenDays }
import ./yard {
  Horse, HorseId, Kilos, Name, RestMinutes, Rider, RiderId, Saddle, SaddleId, Yard, weekday_of,
}

pub data Day {
  date: Date,
  yard: Yard,
  lessons: Map<LessonId, Lesson>,
  record: Record = Record {},
  seven_days: Map<HorseId, SevenDays> = Map(),  // This has just the horses with a limit.
}

// One rider's place in one lesson.
pub data Seat { lesson: LessonId, rider: RiderId }

pub data Ride { key seat: Seat, horse: HorseId, saddle: SaddleId }

pub fn Day.has_seat(self, seat: Seat) -> Bool {
  @yard.riders.has(seat.rider)
    and @lessons.has(seat.lesson)
    and @lessons[seat.lesson].riders.has(seat.rider)
}

// A ride that was saved earlier may name something that has since been removed.
pub fn Day.knows(self, ride: Ride) -> Bool {
  @has_seat(ride.seat) and @yard.horses.has(ride.horse) and @yard.saddles.has(ride.saddle)
}

// These four are only for a ride that the day knows.
pub fn Day.lesson(self, ride: Ride) -> read Lesson { @lessons[ride.seat.lesson] }
pub fn Day.rider(self, ride: Ride) -> read Rider { @yard.riders[ride.seat.rider] }
pub fn Day.horse(self, ride: Ride) -> read Horse { @yard.horses[ride.horse] }
pub fn Day.saddle(self, ride: Ride) -> read Saddle { @yard.saddles[ride.saddle] }

// These three are for the record's too.
pub fn Day.horse_name(self, id: HorseId) -> Name {
  @yard.horses.get(id)?.name else @record.removed.horse(id)
}

pub fn Day.rider_name(self, id: RiderId) -> Name {
  @yard.riders.get(id)?.name else @record.removed.rider(id)
}

pub fn Day.saddle_name(self, id: SaddleId) -> Name {
  @yard.saddles.get(id)?.name else @record.removed.saddle(id)
}

pub fn Day.load(self, ride: Ride) -> Kilos { @rider(ride).weight + @saddle(ride).weight }

pub fn Day.phase(self, lesson: LessonId) -> Phase { @lessons[lesson].phase_at(@record.minute) }

// Only a backup that was edited by hand can have work for a lesson that isn't there.
pub fn Day.work_done(self) -> List<Work> { @record.work.filter(work => @lessons.has(work.lesson)) }

pub fn Day.ridden(self) -> List<Ride> {
  claim every ride: Ride {
    result.has(ride) == any work in @work_done() { work.ride() == ride }
  }

  @work_done().filter_map(work => work.ride())
}

pub fn Day.ridden_in(self, seat: Seat) -> Ride? { @ridden().first_where(ride => ride.seat == seat) }

pub fn Day.is_lame(self, horse: HorseId) -> Bool { @yard.is_lame(horse, @date) }

pub fn Day.is_day_off(self, horse: Horse) -> Bool { horse.day_off == weekday_of(@date) }

// Returns the points that a horse has earned, along with those that these rides would add.
pub fn Day.work(self, rides: [Ride], horse: HorseId) -> Int {
  claim result == points_used(self, rides, horse)

  var points = 0
  for work in @record.work {
    if work.horse == horse and @lessons.get(work.lesson) is some(lesson) {
      points += lesson.points()
    }
  }

  for ride in rides {
    if ride.horse == horse { points += @points_added(ride) }
  }

  points
}

// A lesson counts once, however often a horse leaves it and comes back.
pub fn Day.points_added(self, ride: Ride) -> Int {
  if @record.counts(ride) { 0 } else { @lesson(ride).points() }
}

// A rest that has been earned can be lengthened, but not shortened.
pub fn Day.rest_after(self, work: Work) -> RestMinutes {
  max(work.rest, @yard.horses.get(work.horse)?.rest_minutes else return work.rest)
}

pub fn Day.timetable(self) -> List<LessonId> { @lessons.keys().sorted_by(id => @lessons[id].start) }

pub fn Day.seats_in(self, lesson: LessonId) -> List<Seat> {
  claim every seat: Seat {
    result.has(seat) == (seat.lesson == lesson and @has_seat(seat))
  }

  Set.of(@lessons[lesson].riders)
    .map(rider => Seat { lesson, rider })
    .filter(seat => @has_seat(seat))
}

// The same, with any rider who rode in the lesson and has since been removed.
pub fn Day.seats_shown_in(self, lesson: LessonId) -> List<Seat> {
  ridden = @ridden().map(ride => ride.seat)
  @seats_in(lesson) + ridden.filter(seat => seat.lesson == lesson and not @has_seat(seat))
}

pub fn Day.seats(self) -> List<Seat> {
  claim every seat: Seat { result.has(seat) == @has_seat(seat) }

  @timetable().flat_map(lesson => @seats_in(lesson))
}

// Returns one of a lesson's riders who's due elsewhere at the same time, and the other lesson.
pub fn Day.double_booking(self, id: LessonId, lesson: Lesson) -> (Rider, Lesson)? {
  for other_id, other in @lessons {
    if other_id == id or lesson.gap_to(other) >= 0 { continue }
    rider = lesson.riders.first_where(rider => other.riders.has(rider)) else continue
    return (@yard.riders.get(rider) else continue, other)
  }

  none
}
