// A horse's work across seven days in a row, as it's seen from one of them.
import time { Date, DayNumber }
import ./safety { points_done, points_in }
import ./school { School }
import ./yard { HorseId }

// A horse's limit, and what the other six days count toward it, in the busiest seven that include
// this one.
pub data SevenDays { limit: Int, counted_elsewhere: Int }

// Each horse's work on those other six days, whether or not it has a limit. No rule reads this. It
// only puts the horses in order, to share the work out.
pub type Workloads = Map<HorseId, Int>

// Seven days that include a date reach this far before it, and this far after.
pub const reach = 6

// What a day counts toward a horse's limit: the work that's done, and the rides that are chosen.
// Days go by their numbers here.
pub spec fn counted(school: School, day: Int, horse: HorseId) -> Int {
  opaque

  claim result >= 0

  number = DayNumber.of(day) else return 0
  plan = school.plans.get(Date.from_day_number(number)) else return 0
  points_in(plan.lessons, plan.record, plan.chosen, horse)
}

// What the other six days count, in the busiest seven that include this one.
pub spec fn counted_elsewhere(school: School, day: Int, horse: HorseId) -> Int {
  most_in_seven([
    counted(school, day - 6, horse),
    counted(school, day - 5, horse),
    counted(school, day - 4, horse),
    counted(school, day - 3, horse),
    counted(school, day - 2, horse),
    counted(school, day - 1, horse),
    0,
    counted(school, day + 1, horse),
    counted(school, day + 2, horse),
    counted(school, day + 3, horse),
    counted(school, day + 4, horse),
    counted(school, day + 5, horse),
    counted(school, day + 6, horse),
  ])
}

spec fn most_in_seven(points: [Int]) -> Int {
  early = max(max(seven_from(points, 0), seven_from(points, 1)), seven_from(points, 2))
  late = max(max(seven_from(points, 4), seven_from(points, 5)), seven_from(points, 6))
  max(max(early, late), seven_from(points, 3))
}

spec fn seven_from(points: [Int], at: Int) -> Int {
  points[at]
    + points[at + 1]
    + points[at + 2]
    + points[at + 3]
    + points[at + 4]
    + points[at + 5]
    + points[at + 6]
}

pub spec fn has_figures(school: School, date: Date, figures: Map<HorseId, SevenDays>) -> Bool {
  every id: HorseId { has_figure(school, date, id, figures.get(id)) }
}

spec fn has_figure(school: School, date: Date, id: HorseId, figure: SevenDays?) -> Bool {
  limit = school.yard.horses.get(id)?.seven_day_limit else return figure is none
  figure is some(seven)
    and seven.limit == limit
    and seven.counted_elsewhere == counted_elsewhere(school, date.day_number(), id)
}

proof fn thirteen_days_give_the_figure(school: School, day: Int, horse: HorseId, points: [Int]) {
  require points.size == 13 and points[6] == 0
  require every at in 0..13 {
    at == 6 or points[at] == counted(school, day + at - 6, horse)
  }

  claim most_in_seven(points) == counted_elsewhere(school, day, horse)
}

// The other days' chosen rides are counted without making their boards, each of which would need
// its own neighbours'. A board can't have more than those.
pub fn seven_days_around(school: School, date: Date) -> Map<HorseId, SevenDays> {
  claim has_figures(school, date, result)

  var found = Map<HorseId, SevenDays>()
  if school.yard.horses.all((_, horse) => horse.seven_day_limit is none) { return found }

  tallies = days_around(date).map(day => tally_on(school, day))
  prove every at in 0..13 {
    every id: HorseId {
      (tallies[at].get(id) else 0)
        == if at == 6 { 0 } else { counted(school, date.day_number() + at - 6, id) }
    }
  }

  for id, horse in school.yard.horses {
    invariant every other: HorseId {
      if _rest.has(other) {
        not found.has(other)
      } else {
        has_figure(school, date, other, found.get(other))
      }
    }

    limit = horse.seven_day_limit else continue
    points = tallies.map(tally => tally.get(id) else 0)
    proof thirteen_days_give_the_figure(school, date.day_number(), id, points)
    found[id] = SevenDays { limit, counted_elsewhere: busiest_seven(points) }
  }

  found
}

// This reads the other days' boards, since a horse with no limit has remembered rides in `chosen`.
pub fn workloads_around(school: School, date: Date) -> Workloads {
  boards = days_around(date).map(day => day.map(it => school.board_on(it)))
  Map.of(
    school.yard.horses.keys(),
    id => (id, busiest_seven(boards.map(board => board?.work(id) else 0))),
  )
}

// Returns the thirteen days that have this date in the middle, with none for the date itself and
// for any that's off the end of the calendar.
fn days_around(date: Date) -> List<Date?> {
  List.filled_by(2 * reach + 1, at => if at == reach { none } else { date.plus_days(at - reach) })
}

fn tally_on(school: School, date: Date?) -> Map<HorseId, Int> {
  claim every id: HorseId {
    (result.get(id) else 0)
      == if date is some(day) { counted(school, day.day_number(), id) } else { 0 }
  }

  var tally = Map<HorseId, Int>()
  plan = school.plans.get(date else return tally) else return tally
  for at, work in plan.record.work {
    invariant every id: HorseId {
      (tally.get(id) else 0) == points_done(plan.lessons, plan.record.work[..at], id)
    }

    if plan.lessons.get(work.lesson) is some(lesson) {
      tally[work.horse] = (tally.get(work.horse) else 0) + lesson.points()
    }
  }

  for at, ride in plan.chosen {
    invariant every id: HorseId {
      (tally.get(id) else 0) == points_in(plan.lessons, plan.record, plan.chosen[..at], id)
    }

    if plan.lessons.get(ride.seat.lesson) is some(lesson) and not plan.record.counts(ride) {
      tally[ride.horse] = (tally.get(ride.horse) else 0) + lesson.points()
    }
  }

  tally
}

// Given the points on each of the thirteen days, returns the most in any seven in a row.
fn busiest_seven(points: [Int]) -> Int {
  claim if points.size == 13 { result == most_in_seven(points) }

  var most = points[..7].sum(), total = most
  for first in 1..reach + 1 {
    invariant total == seven_from(points, first - 1)
    invariant every earlier in 0..first { seven_from(points, earlier) <= most }
    invariant any earlier in 0..first { seven_from(points, earlier) == most }

    total += points[first + 6] - points[first - 1]
    most = max(most, total)
  }

  most
}

expect busiest_seven([1, 2, 0, 0, 0, 0, 0, 0, 0, 0, 0, 0, 0]) == 3
expect busiest_seven([0, 0, 0, 0, 0, 0, 0, 0, 0, 0, 0, 2, 1]) == 3
expect busiest_seven([0, 0, 0, 4, 0, 0, 0, 0, 0, 2, 1, 0, 0]) == 6
