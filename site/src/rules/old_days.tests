import ./board { Board }
import ./plan { Plan }
import ./record { Now }
import ./school { change_nothing }
import ./small_yard { ann, fern, friday, from_today, morning, pip, red, ride, today }
import ./yard { SevenDayLimit }

// Ann has Pip for 60 points on each of these days.
fn school_on(days_ago: [Int]) -> School {
  plan = Plan { lessons: friday().lessons, chosen: [ride(morning, ann, pip, red)] }
  School { yard: friday().yard, plans: Map.of(days_ago, days => (from_today(-days), plan)) }
}

test "the days to keep are counted on the calendar, across a year's end" {
  school = school_on([366, -400, 0, 365, 1, 11, 10])
  expect old_days(school, today, 365).map(date => "{date}") == ["2026-01-07"]
  expect old_days(school, today, 10).keys().max() == Date { year: 2026, month: 12, day: 28 }
  expect old_days(school, today, 0).keys().sorted() == [-366, -365, -11, -10, -1].map(from_today)
}

test "a counted day that has become today again, as the clock was put back, isn't forgotten" {
  var school = school_on([2, 1])
  counted = old_days(school, today, 0)
  expect forget_old_days(edit school, from_today(-1), 0, counted) fails NoLongerPossible {}
  expect school == school_on([2, 1])
}

test "Make room spares the last six days if a horse with a limit worked on them, recorded or not" {
  var school = school_on([7, 6, 2, 1])
  school.plans[from_today(-2)].chosen = [ride(morning, ann, fern, red)]
  school.yard.horses[pip].seven_day_limit = 35_000
  if each(false, true) { change_nothing(edit school, Now { date: today, minute: 0 }) }
  expect old_days(school, today, 0) == Set.of([from_today(-7), from_today(-2)])
  expect [0, 1, 5, 6].map(keep => spared_days(school, today, keep).size) == [2, 1, 1, 0]
}

test "a day that Make room counted stays if its horse has since been given a limit" {
  var school = school_on([1])
  counted = old_days(school, today, 0)
  school.yard.horses[pip].seven_day_limit = 60
  expect forget_old_days(edit school, today, 0, counted) fails NoLongerPossible {}
}

type DaysAgo = Int where -3 <= it <= 12
type FewDays = Int where 0 <= it <= 8

fn boards_from_today(school: School) -> List<Board> {
  [0, 1, 2, 3].map(days => school.board_at(from_today(days), 0))
}

test "Make room forgets the days that it counted, and changes no board from today on" (
  planned: [DaysAgo; 8],
  keep: FewDays,
  rides_allowed: FewDays,
) {
  var school = school_on(planned)
  school.yard.horses[pip].seven_day_limit = SevenDayLimit.of(60 * rides_allowed)
  change_nothing(edit school, Now { date: from_today(-13), minute: 0 })
  (before, counted) = (copy school, old_days(school, today, keep))

  now = Now { date: today, minute: 0 }
  _ = school.change(now, :whole_school, it => forget_old_days(edit it, today, keep, counted))
  expect before.plans.size - school.plans.size == counted.size
  expect planned.all(days => days > keep or school.plans.has(from_today(-days)))
  expect planned.all(days => days <= max(keep, 6) or not school.plans.has(from_today(-days)))
  expect boards_from_today(school) == boards_from_today(before)
}
