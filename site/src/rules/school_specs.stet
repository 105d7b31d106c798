// The terms in which claims say what a change does to a school. This is only for the prover.
import time { Date }
import ./board { Board }
import ./day { Ride }
import ./lesson { Lesson, LessonId }
import ./other_days { day_fits }
import ./plan { Plan }
import ./safety { can_join }
import ./school { School }

pub spec fn keeps_plan(before: School, after: School, date: Date) -> Bool {
  identical(after.plans.get(date), before.plans.get(date))
}

pub spec fn keeps_other_plans(before: School, after: School, dates: [Date]) -> Bool {
  every other: Date { dates.has(other) or keeps_plan(before, after, other) }
}

// The two schools differ in nothing but this date's plan.
pub spec fn changes_only_plan(before: School, after: School, date: Date) -> Bool {
  identical(after.yard, before.yard) and keeps_other_plans(before, after, [date])
}

// They differ in nothing but the rides that are chosen or remembered for this date.
pub spec fn changes_only_rides(before: School, after: School, date: Date) -> Bool {
  changes_only_plan(before, after, date)
    and identical(after.plan_on(date).lessons, before.plan_on(date).lessons)
    and identical(after.plan_on(date).record, before.plan_on(date).record)
}

// Every day has the same work, rests and ridden rides in both schools.
pub spec fn keeps_recorded_work(before: School, after: School) -> Bool {
  every date: Date {
    after.plan_on(date).record.work == before.plan_on(date).record.work
  }
}

// The board has all of these rides. Any other is one that was remembered for a rider who would
// otherwise be waiting.
pub spec fn shows(before: School, after: School, date: Date, rides: [Ride]) -> Bool {
  (every ride in rides { after.rides_on(date).has(ride) }) and every ride in after.rides_on(date) {
    rides.has(ride)
      or (before.plan_on(date).chosen.has(ride)
        and every other in rides { other.seat != ride.seat })
  }
}

// Each day that fitted still does, and its board has the rides that it had.
pub spec fn takes_no_ride_off(before: School, after: School) -> Bool {
  every date: Date {
    if day_fits(before, date) {
      day_fits(after, date)
        and every ride in before.rides_on(date) { after.rides_on(date).has(ride) }
    }
  }
}

// A saved ride is forgotten only if its rider has a ride on the board in that lesson.
pub spec fn forgets_no_ride(before: School, after: School) -> Bool {
  every date: Date {
    every ride: Ride {
      if before.plan_on(date).has_saved(ride) and not after.plan_on(date).has_saved(ride) {
        day_fits(after, date) and any other in after.rides_on(date) { other.seat == ride.seat }
      }
    }
  }
}

// None of these rides could be added to the board.
pub spec fn is_full(board: Board, rides: [Ride]) -> Bool {
  every ride in rides {
    board.rides.has(ride) or not can_join(board.day, board.rides, ride)
  }
}

pub spec fn is_still_planned(plan: Plan, ride: Ride, minute: Int) -> Bool {
  plan.chosen.has(ride)
    and if plan.lessons.get(ride.seat.lesson) is some(lesson) {
      minute < lesson.start + lesson.minutes
    }
}

pub spec fn rewrites_work(plan: Plan, id: LessonId, lesson: Lesson) -> Bool {
  was = plan.lessons.get(id) else return false
  any work in plan.record.work {
    work.lesson == id
      and (lesson.start != was.start
        or lesson.minutes != was.minutes
        or lesson.activity != was.activity
        or (work.ridden is some((rider, _))
          and was.riders.has(rider)
          and not lesson.riders.has(rider)))
  }
}
