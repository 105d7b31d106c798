// What must never happen in the yard, as a horse or a groom would put it. These go by the clock and
// by names, and not by the gaps and ranks that the rules use, so they don't share the rules' slips.
import time { Date, DayNumber }
import ./board { Board, unmoved }
import ./chains { suggest }
import ./day { Ride, Seat }
import ./lesson { Lesson }
import ./other_days { points_on }
import ./record { Now, Work }
import ./returns { all_recalled }
import ./safety { can_join, points_used, saddling_minutes }
import ./school { School }
import ./seven_days { Workloads, counted, has_figures }
import ./yard { Horse, HorseId, Yard }
import ./yard_list { yard_list }

spec fn is_under_way(board: Board, ride: Ride, minute: Int) -> Bool {
  lesson = board.day.lesson(ride)
  lesson.start <= minute < lesson.start + lesson.minutes
}

pub proof fn nothing_is_in_two_places_at_once(board: Board, i: Size, j: Size, minute: Int) {
  require i < board.rides.size and j < board.rides.size and i != j
  require is_under_way(board, board.rides[i], minute)
    and is_under_way(board, board.rides[j], minute)
  claim board.rides[i].saddle != board.rides[j].saddle
  claim board.rides[i].horse != board.rides[j].horse
  claim board.rides[i].seat.rider != board.rides[j].seat.rider
}

pub proof fn no_horse_is_ridden_while_it_rests(
  board: Board,
  earlier: Ride,
  ride: Ride,
  minute: Int,
) {
  require board.rides.has(earlier) and board.rides.has(ride) and earlier.horse == ride.horse
  require 0 <= minute - board.day.lesson(earlier).end() < board.day.horse(ride).rest_minutes
  claim not is_under_way(board, ride, minute)
}

// This holds for a horse that left the lesson too, and for one whose rest has since been shortened.
pub proof fn no_ride_cuts_into_an_earned_rest(board: Board, work: Work, ride: Ride, minute: Int) {
  require board.day.work_done().has(work) and board.rides.has(ride)
  require ride.horse == work.horse and ride.seat.lesson != work.lesson
  require board.day.lessons[work.lesson].start
    <= minute
    < board.day.lessons[work.lesson].end() + work.rest
  claim not is_under_way(board, ride, minute)
}

// `yard` stands for any edits, lameness and removals at all, and `later` for any time.
pub proof fn no_change_to_the_yard_undoes_work(
  school: School,
  yard: Yard,
  date: Date,
  later: Int,
  work: Work,
) {
  require school.board_on(date).day.work_done().has(work)
  require School { ..school, yard }.board_at(date, later) returns _

  spec board = School { ..school, yard }.board_at(date, later)
  claim if board.all_rides() returns rides {
    if work.ride() is some(ride) { rides.has(ride) }
  }

  claim any now in board.day.work_done() {
    now.lesson == work.lesson and now.horse == work.horse and now.rest >= work.rest
  }

  edited = School { ..school, yard }.board_on(date)
  prove edited.day.record.work.has(work) and board.day.lessons.has(work.lesson)
  prove any now in board.day.record.work {
    now.lesson == work.lesson and now.horse == work.horse and now.rest >= work.rest
  }

  prove work.ridden is none or board.day.work_done().has(work)
}

// The yard list has a saddle put on in the ten minutes before its lesson, unless it's on already.
pub proof fn horse_and_saddle_are_free_for_saddling(
  board: Board,
  ride: Ride,
  other: Ride,
  minute: Int,
) {
  require board.rides.has(ride) and board.rides.has(other)
  require 0 < board.day.lesson(ride).start - minute <= 10 and is_under_way(board, other, minute)
  claim (other.horse == ride.horse) == (other.saddle == ride.saddle)
}

// Each day's rests are checked alone, which is only enough while this holds. It allows for the
// night on which the clocks go forward.
pub proof fn a_rest_ends_before_the_next_day(horse: Horse, tonight: Lesson, tomorrow: Lesson) {
  spec shortest_day = 23 * 60
  claim tonight.start + tonight.minutes + horse.rest_minutes <= shortest_day + tomorrow.start
  claim tonight.start + tonight.minutes + saddling_minutes <= shortest_day + tomorrow.start
}

// A horse's work on the board of the day with this number, done and planned.
spec fn work_on(school: School, day: Int, horse: HorseId) -> Int {
  number = DayNumber.of(day) else return 0
  date = Date.from_day_number(number)
  points_on(school, date, school.rides_on(date), horse)
}

proof fn a_board_has_no_more_than_is_counted(school: School, day: Int, horse: HorseId) {
  claim work_on(school, day, horse) <= counted(school, day, horse)
}

// Adds up a horse's work on seven days in a row, one of which is this board's.
spec fn seven_days_of_work(school: School, board: Board, first: Int, horse: HorseId) -> Int {
  days = range_list(first, first + 7).map(day => {
    if day == board.day.date.day_number() {
      points_used(board.day, board.rides, horse)
    } else {
      work_on(school, day, horse)
    }
  })

  days[0] + days[1] + days[2] + days[3] + days[4] + days[5] + days[6]
}

// `school` is any at all, and `board` is any of its boards, as `board_on` and `board_at` claim.
pub proof fn no_ride_falls_in_seven_days_of_too_much_work(
  school: School,
  board: Board,
  ride: Ride,
  first: Int,
) {
  require has_figures(school, board.day.date, board.day.seven_days) and board.rides.has(ride)
  require first <= board.day.date.day_number() < first + 7
  claim if school.yard.horses.get(ride.horse)?.seven_day_limit is some(limit) {
    seven_days_of_work(school, board, first, ride.horse) <= limit
  }

  prove every day: Int {
    work_on(school, day, ride.horse) <= counted(school, day, ride.horse)
  } by {
    a_board_has_no_more_than_is_counted(school, day, ride.horse)
  }
}

// `school` is as any change leaves it, which `recall_rides` claims. This reads the board that the
// page draws, and it's the same whether the ride is chosen or held.
pub proof fn nobody_waits_for_a_saved_ride_that_could_happen(
  school: School,
  now: Now,
  date: Date,
  ride: Ride,
) {
  spec plan = school.plan_on(date)

  require all_recalled(school, now) and plan.record.has_no_repeats()
  require plan.chosen.has(ride) or plan.held.has(ride)
  require plan.lessons.get(ride.seat.lesson) is some(lesson) and now.minute_of(date) < lesson.end()

  claim if school.board_at(date, now.minute_of(date)) returns board {
    board.rides.has(ride) or not can_join(board.day, board.rides, ride)
  }
}

// Otherwise it could run into a day on which its horse is lame or off.
pub proof fn a_lesson_ends_by_midnight(lesson: Lesson) {
  claim lesson.start + lesson.minutes <= 24 * 60
}

pub proof fn no_saddle_counts_as_weightless(board: Board, ride: Ride) {
  require board.rides.has(ride)
  claim board.day.rider(ride).weight < board.day.horse(ride).carrying_limit
}

pub proof fn nobody_is_overhorsed(board: Board, ride: Ride) {
  require board.rides.has(ride)
  claim match board.day.horse(ride).temperament {
    :steady => true
    :willing => board.day.rider(ride).level != :beginner
    :forward => board.day.rider(ride).level is :intermediate | :advanced
    :sharp => board.day.rider(ride).level == :advanced
  }
}

pub proof fn a_move_leaves_nobody_on_foot(board: Board, moves: [Ride], ride: Ride) {
  require board.rides.has(ride)
  claim if board.after(moves) is some(changed) {
    any now in changed.rides { now.seat == ride.seat }
  }
}

// This reads the suggestion itself, beside any ride that it doesn't mention.
pub proof fn a_suggestion_respects_levels_and_rest(
  board: Board,
  seat: Seat,
  wanted: Size,
  pinned: [Ride],
  now: Int,
  workloads: Workloads,
) {
  require board.day.has_seat(seat)

  spec day = board.day
  claim every chain in suggest(
    board,
    seat,
    wanted,
    pinned: pinned,
    now: now,
    workloads: workloads,
  ) {
    every move in chain {
      day.horse(move).temperament.needs.rank <= day.rider(move).level.rank
    }
  }

  claim every chain in suggest(
    board,
    seat,
    wanted,
    pinned: pinned,
    now: now,
    workloads: workloads,
  ) {
    every move in chain {
      every other in board.rides {
        if other.horse == move.horse and chain.all(it => it.seat != other.seat) {
          day.lesson(move).gap_to(day.lesson(other)) >= day.horse(move).rest_minutes
        }
      }
    }
  }
}

pub proof fn a_suggestion_undoes_no_work(
  board: Board,
  seat: Seat,
  wanted: Size,
  now: Int,
  workloads: Workloads,
  ride: Ride,
) {
  require board.day.has_seat(seat) and board.rides.has(ride)
  require ride.seat.lesson != seat.lesson and board.day.lesson(ride).start <= now
  claim every chain in suggest(board, seat, wanted, now: now, workloads: workloads) {
    every move in chain { move.seat != ride.seat }
  }
}

// A horse that has been ridden has earned its rest, whoever a chain then says is on it.
pub proof fn a_ridden_horse_keeps_its_work(
  board: Board,
  seat: Seat,
  wanted: Size,
  now: Int,
  workloads: Workloads,
  ride: Ride,
) {
  require board.day.has_seat(seat) and board.rides.has(ride)
  require ride.seat != seat and board.day.lesson(ride).start <= now
  claim every chain in suggest(board, seat, wanted, now: now, workloads: workloads) {
    any other in unmoved(board.rides, chain) + chain {
      other.horse == ride.horse and other.seat.lesson == ride.seat.lesson
    }
  }
}

pub proof fn no_rider_finds_their_horse_unsaddled(board: Board, ride: Ride) {
  require board.rides.has(ride)
  require yard_list(board) returns _
  claim any round in yard_list(board) {
    round.lesson == ride.seat.lesson and any job in round.jobs {
      job.horse == board.day.horse(ride).name and job.saddle == board.day.saddle(ride).name
    }
  }

  list = yard_list(board)
  lessons = list.map(round => round.lesson)
  rides = board.all_rides().filter(other => other.seat.lesson == ride.seat.lesson)
  prove lessons.has(ride.seat.lesson) and rides.has(ride)
  if lessons.find(ride.seat.lesson) is some(at) and rides.find(ride) is some(line) {
    prove list[at].lesson == ride.seat.lesson
    prove list[at].jobs.size == rides.size
    prove list[at].jobs[line].horse == board.day.horse(ride).name
  }
}
