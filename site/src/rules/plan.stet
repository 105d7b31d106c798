// One day's lessons and rides, and each way in which a ride moves between the plan's lists.
//
// A ride that the rules no longer allow is off the board, but is remembered, so that the page can
// say what went wrong, and so that it returns once that's put right. This is its life:
//
// 1. It starts in `chosen`. The board is those of `chosen` that the rules allow, taken in order, so
//    a remembered ride that's still there returns by itself.
// 2. Other days count all of `chosen` toward a seven-day limit. So if its horse has one,
//    `put_first` moves it to `held`, where it counts nothing. After each change, the school offers
//    the board the rides that are `due`, and `put_first` moves back any that it takes.
// 3. When its lesson ends, `record_work` moves it to the record if it's on the board, and otherwise
//    to `lapsed`. From there it returns only by `put_lesson`, if the lesson is moved so that it's
//    no longer over. It's still among the `rides_to_copy`.
// 4. It's forgotten once its rider has another horse in that lesson, by `put_first` or
//    `record_work`. The manager's edits drop it by `dismount` and `forget`.
import ./board { Board, unmoved }
import ./day { Ride, Seat }
import ./lesson { Lesson, LessonId }
import ./record { Record }
import ./school_specs { rewrites_work }
import ./yard { RiderId, Yard }

pub data Plan {
  lessons: Map<LessonId, Lesson> = Map(),
  chosen: List<Ride> = [],
  held: List<Ride> = [],
  lapsed: List<Ride> = [],
  record: Record = Record {},
}

pub fn Plan.chosen_or_held(self) -> List<Ride> { @chosen + @held }

pub spec fn Plan.has_saved(self, ride: Ride) -> Bool { @chosen.has(ride) or @held.has(ride) }

pub fn Plan.is_over(self, lesson: LessonId, minute: Int) -> Bool {
  @lessons.get(lesson) is some(found) and found.phase_at(minute) == :over
}

// The first of two rides that clash is the one that stays. So with the board's rides put first, a
// remembered ride can't return by pushing one of them off.
pub fn Plan.put_first(edit self, rides: [Ride], yard: Yard) {
  remembered = unmoved(@chosen, rides)
  @chosen = rides + remembered.filter(ride => not yard.has_seven_day_limit(ride.horse))
  @held = remembered.filter(ride => yard.has_seven_day_limit(ride.horse)) + unmoved(@held, rides)
}

// Returns the held rides that it isn't yet too late for.
pub fn Plan.due(self, minute: Int) -> List<Ride> {
  @held.filter(ride => not @is_over(ride.seat.lesson, minute))
}

// `board` is this plan's own.
pub fn Plan.record_work(edit self, board: Board, minute: Int) {
  @record = board.record_at(minute)
  ended = @chosen_or_held().filter(ride => @is_over(ride.seat.lesson, minute))
  @lapsed = unmoved(@lapsed + ended, board.rides)
  @chosen = @chosen.filter(ride => not @is_over(ride.seat.lesson, minute))
  @held = @due(minute)
}

pub fn Plan.is_recorded(self, minute: Int) -> Bool {
  @record.minute == minute and (minute == 0 or @chosen_or_held().is_empty())
}

// Returns the board's rides, and then the remembered ones. `board` is this plan's own, since
// `chosen` doesn't say what's on it: a ride that has just returned keeps its place.
pub fn Plan.rides_to_copy(self, board: Board) -> List<Ride> {
  day = board.day
  ridden = day.ridden().filter(ride => day.knows(ride)).sorted_by(ride => day.lesson(ride).start)
  on_board = ridden + board.rides
  rides = on_board + unmoved(@chosen_or_held(), on_board)
  rides + unmoved(@lapsed, rides)
}

pub fn Plan.dismount(edit self, seat: Seat) {
  @chosen.retain(ride => ride.seat != seat)
  @held.retain(ride => ride.seat != seat)
}

pub fn Plan.forget(edit self, is_gone: fn(Ride) -> Bool) {
  @chosen.retain(ride => not is_gone(ride))
  @held.retain(ride => not is_gone(ride))
  @lapsed.retain(ride => not is_gone(ride))
}

// `on_board` are this plan's rides before the change. The lesson's own go last, and so give way.
pub fn Plan.put_lesson(edit self, id: LessonId, lesson: Lesson, on_board: [Ride], yard: Yard) {
  @lessons[id] = lesson
  @put_first(on_board.sorted_by(ride => ride.seat.lesson == id), yard)
  @forget(ride => ride.seat.lesson == id and not lesson.riders.has(ride.seat.rider))

  has_begun = lesson.phase_at(@record.minute) != :to_come
  @record.did_not_ride.retain(
    seat => seat.lesson != id or (has_begun and lesson.riders.has(seat.rider))
  )
  if @is_over(id, @record.minute) {
    // It's being moved into the past, where its held rides will never be due.
    @chosen += @held.filter(ride => ride.seat.lesson == id)
    @held.retain(ride => ride.seat.lesson != id)
  } else {
    @chosen += @lapsed.filter(ride => ride.seat.lesson == id)
    @lapsed.retain(ride => ride.seat.lesson != id)
  }
}

// Why a lesson can't be changed or removed.
pub type Refusal = has_work | has_ridden(RiderId)

pub fn Plan.check_change(self, id: LessonId, lesson: Lesson) {
  claim fails == rewrites_work(self, id, lesson)

  was = @lessons.get(id) else return
  is_same_work =
    (lesson.start, lesson.minutes, lesson.activity) == (was.start, was.minutes, was.activity)
  if @record.has_work_in(id) and not is_same_work { fail Refusal.has_work }

  for work in @record.work {
    (rider, _) = work.ridden else continue
    if work.lesson == id and was.riders.has(rider) and not lesson.riders.has(rider) {
      fail Refusal.has_ridden(rider)
    }
  }
}
