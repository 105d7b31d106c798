// A day's board. Everything that the page shows, suggests or prints is read from one of these, and
// there's no way to make one that breaks a rule.
import ./day { Day, Ride, Seat }
import ./kept { kept, next_can_join }
import ./lesson { LessonId }
import ./record { Record, Work }
import ./safety { Obstacle, can_join, is_safe, obstacle }
import ./yard { HorseId, RiderId }

// `rides` are the unfinished ones. Those that have been ridden are in the day's record.
pub type Board { pub readonly day: Day, pub readonly rides: List<Ride> }
  claim is_safe(@day, @rides)

// Makes a board from the rides that were chosen, leaving out any that the rules no longer allow,
// as when a horse has gone lame or a lesson has moved. Of two that clash, the first one stays.
pub fn Board.new(take day: Day, chosen: [Ride]) -> Board {
  claim identical(result.day, day)
  claim every ride in result.rides { chosen.has(ride) }
  claim result.rides == kept(day, chosen)

  var board = Board { day, rides: [] }
  for at, ride in chosen {
    invariant board.rides == kept(board.day, chosen[..at])

    _ = board.add(ride)
  }

  board
}

fn Board.add(edit self, ride: Ride) -> Bool {
  claim identical(@day, old @day)
  claim result == can_join(@day, old @rides, ride)
  claim @rides == if result { old @rides + [ride] } else { old @rides }

  if obstacle(@day, @rides, ride) is not none { return false }
  @rides.push(ride)
  true
}

// Returns the board with all of these moves made at once, or none if that would break a rule.
pub fn Board.after(self, moves: [Ride]) -> Board? {
  claim if result is some(board) { identical(board.day, @day) }
  claim if result is some(board) { board.rides == unmoved(@rides, moves) + moves }
  claim (result is not none) == is_safe(@day, unmoved(@rides, moves) + moves)

  var board = Board { day: copy @day, rides: [] }
  wanted = unmoved(@rides, moves) + moves
  for at, ride in wanted {
    invariant board.rides == wanted[..at]

    proof next_can_join(@day, wanted, at)
    if not board.add(ride) { return none }
  }

  board
}

// Returns the rides of everyone whom the moves leave alone.
pub fn unmoved(rides: [Ride], moves: [Ride]) -> List<Ride> {
  claim every ride: Ride {
    result.has(ride) == (rides.has(ride) and every move in moves { move.seat != ride.seat })
  }

  rides.filter(ride => moves.all(move => move.seat != ride.seat))
}

pub fn Board.all_rides(self) -> List<Ride> { @day.ridden() + @rides }

pub fn Board.ride_of(self, seat: Seat) -> Ride? {
  @all_rides().first_where(ride => ride.seat == seat)
}

// Returns the seats that still need a horse, in the order of the day.
pub fn Board.waiting(self) -> List<Seat> {
  claim every seat: Seat {
    result.has(seat)
      == (@day.has_seat(seat)
        and @day.phase(seat.lesson) != :over
        and not @day.record.did_not_ride.has(seat)
        and every ride in @all_rides() { ride.seat != seat })
  }

  rides = @all_rides()
  @day.seats()
    .filter(seat => @day.record.wants_horse(seat, @day.lessons[seat.lesson]))
    .filter(seat => rides.all(ride => ride.seat != seat))
}

// Returns the day's record as it will be at this minute, if nothing is changed before then.
pub fn Board.record_at(self, minute: Int) -> Record {
  claim result.minute == minute and identical(result.removed, @day.record.removed)
  claim is_record_at(@day, @rides, result)
  claim if @day.record.has_no_repeats() { result.has_no_repeats() }

  added = @work_begun(minute)
  prove every work in @day.record.work {
    every new in added {
      not work.is_same(new) or (work.ridden is none and work.rest <= new.rest)
    }
  }

  earlier = @day.record.work.filter(work => not added.any(new => work.is_same(new)))
  Record {
    ..@day.record,
    minute,
    work: earlier + added,
    did_not_ride: @day.record.did_not_ride.filter(seat => @rides.all(ride => ride.seat != seat)),
  }
}

fn Board.work_begun(self, minute: Int) -> List<Work> {
  claim every ride in @rides {
    minute < @day.lesson(ride).start or any work in result { records(@day, work, ride, minute) }
  }

  claim every work in result {
    any ride in @rides { records(@day, work, ride, minute) }
  }

  claim result.all_distinct(work => (work.horse, work.lesson))

  var begun = List<Work>()
  for ride in @rides {
    if @day.lesson(ride).phase_at(minute) != :to_come { begun.push(work_by(@day, ride, minute)) }
  }

  begun
}

// `record` is the day's record at a later minute, given the unfinished rides on its board.
pub spec fn is_record_at(day: Day, rides: [Ride], record: Record) -> Bool {
  loses_no_work(day.record, record) and adds_just_the_work_begun(day, rides, record)
}

spec fn loses_no_work(before: Record, after: Record) -> Bool {
  (every work in before.work {
    any now in after.work {
      now.lesson == work.lesson and now.horse == work.horse and now.rest >= work.rest
    }
  }) and every work in before.work { work.ridden is none or after.work.has(work) }
}

// Each ride counts from its lesson's start, and is ridden from its end. Nothing else is added.
spec fn adds_just_the_work_begun(day: Day, rides: [Ride], record: Record) -> Bool {
  (every ride in rides {
    record.minute < day.lesson(ride).start
      or any work in record.work { records(day, work, ride, record.minute) }
  })
    and every work in record.work {
      day.record.work.has(work) or any ride in rides { records(day, work, ride, record.minute) }
    }
}

spec fn records(day: Day, work: Work, ride: Ride, minute: Int) -> Bool {
  lesson = day.lesson(ride)
  lesson.start <= minute
    and work.lesson == ride.seat.lesson
    and work.horse == ride.horse
    and work.rest >= day.horse(ride).rest_minutes
    and (every earlier in day.record.work { not earlier.covers(ride) or work.rest >= earlier.rest })
    and (work.rest == day.horse(ride).rest_minutes
      or any earlier in day.record.work { earlier.covers(ride) and work.rest == earlier.rest })
    and if lesson.start + lesson.minutes <= minute {
      work.ride() == ride
    } else {
      work.ridden is none
    }
}

fn work_by(day: Day, ride: Ride, minute: Int) -> Work {
  claim if day.lesson(ride).start <= minute { records(day, result, ride, minute) }

  var rest = day.horse(ride).rest_minutes
  for work in day.record.work {
    if work.covers(ride) { rest = max(rest, work.rest) }
  }

  Work {
    lesson: ride.seat.lesson,
    horse: ride.horse,
    rest,
    ridden: if day.lesson(ride).phase_at(minute) == :over {
      (ride.seat.rider, ride.saddle)
    } else {
      none
    },
  }
}

pub fn Board.work(self, horse: HorseId) -> Int { @day.work(@rides, horse) }

pub fn Board.in_order(self) -> List<Ride> { @rides.sorted_by(ride => @day.lesson(ride).start) }

// Returns the rides of the other lessons that have begun by this minute. That work has been done,
// so a chain for this seat can't win back a horse's allowance or rest by moving it to another.
pub fn Board.begun_in_other_lessons(self, seat: Seat, minute: Int) -> List<Ride> {
  claim every ride in @rides {
    result.has(ride) == (ride.seat.lesson != seat.lesson and @day.lesson(ride).start <= minute)
  }

  @rides.filter(ride => ride.seat.lesson != seat.lesson and @day.lesson(ride).start <= minute)
}

// Returns the rides that have begun by this minute, in any lesson, apart from this seat's own.
pub fn Board.all_begun_except(self, seat: Seat, minute: Int) -> List<Ride> {
  claim every ride in @rides {
    result.has(ride) == (ride.seat != seat and @day.lesson(ride).start <= minute)
  }

  @rides.filter(ride => ride.seat != seat and @day.lesson(ride).start <= minute)
}

// Returns the horses that left a lesson after it had begun.
pub fn Board.left(self, lesson: LessonId) -> List<HorseId> {
  @day.record.work
    .filter(
      work => work.lesson == lesson
        and work.ridden is none
        and not @rides.any(ride => work.covers(ride))
    )
    .map(work => work.horse)
}

// A lesson that counts toward a horse's day, and the rest after it. It has no rider if the horse
// left.
pub data Stint { key lesson: LessonId, rest: Int, rider: RiderId? }

pub fn Board.stints(self, horse: HorseId) -> List<Stint> {
  rides = @all_rides().filter(ride => ride.horse == horse)
  done = @day.record.work.filter(work => work.horse == horse)
  @day.timetable().filter_map(lesson => {
    ride = rides.first_where(it => it.seat.lesson == lesson)
    rest = match done.first_where(it => it.lesson == lesson) {
      some(work) => @day.rest_after(work)
      none => @day.horse(try ride).rest_minutes
    }

    some(Stint { lesson, rest, rider: ride?.seat.rider })
  })
}
