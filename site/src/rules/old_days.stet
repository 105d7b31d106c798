// Which days Make room forgets.
import time { Date }
import ./school { OutOfDate, School }
import ./seven_days { reach }

pub type DaysToKeep = Int where 0 <= it <= 365

fn age(date: Date, today: Date) -> Int { today.day_number() - date.day_number() }

// Forgetting such a day would give a horse room, today or later, that it has already used.
fn counts_toward_a_limit(school: School, date: Date, today: Date) -> Bool {
  if age(date, today) > reach { return false }

  // A past day's rides are still `chosen` until the next change records them.
  plan = school.plans[date]
  plan.record.work.any(work => school.yard.has_seven_day_limit(work.horse))
    or plan.chosen.any(ride => school.yard.has_seven_day_limit(ride.horse))
}

fn days_before_kept(school: School, today: Date, keep: DaysToKeep) -> List<Date> {
  school.plans.keys()
    .filter(date => age(date, today) > keep and not school.plans[date].lessons.is_empty())
}

// Returns the days with lessons that Make room would forget.
pub fn old_days(school: School, today: Date, keep: DaysToKeep) -> List<Date> {
  days_before_kept(school, today, keep)
    .filter(date => not counts_toward_a_limit(school, date, today))
}

// Returns the days that it would forget too, but for a seven-day limit.
pub fn spared_days(school: School, today: Date, keep: DaysToKeep) -> List<Date> {
  days_before_kept(school, today, keep).filter(date => counts_toward_a_limit(school, date, today))
}

// Forgets just the `days` that the manager was told of, since another tab or the clock may have
// changed which are old. An old plan with no lessons goes too, or it would be offered to copy.
pub fn forget_old_days(edit school: School, today: Date, keep: DaysToKeep, days: [Date]) {
  still_old = Set.of(old_days(school, today, keep))
  if not days.all(date => still_old.has(date)) { fail OutOfDate {} }

  for date in days { school.plans.swap_remove(date) }
  school.plans.retain((date, plan) => age(date, today) <= keep or not plan.lessons.is_empty())
}
