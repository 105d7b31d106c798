// Which days Make room forgets.
import time { Date }
import ./school { OutOfDate, School }

pub type DaysToKeep = Int where 0 <= it <= 365

fn is_old(date: Date, today: Date, keep: DaysToKeep) -> Bool {
  today.day_number() - date.day_number() > keep
}

// Returns the days with lessons that Make room would forget.
pub fn old_days(school: School, today: Date, keep: DaysToKeep) -> List<Date> {
  school.plans.keys()
    .filter(date => is_old(date, today, keep) and not school.plans[date].lessons.is_empty())
}

// Forgets just the `days` that the manager was told of, since another tab or the clock may have
// changed which are old. An old plan with no lessons goes too, or it would be offered to copy.
pub fn forget_old_days(edit school: School, today: Date, keep: DaysToKeep, days: [Date]) {
  still_old = Set.of(old_days(school, today, keep))
  if not days.all(date => still_old.has(date)) { fail OutOfDate {} }

  for date in days { school.plans.swap_remove(date) }
  school.plans.retain((date, plan) => not (is_old(date, today, keep) and plan.lessons.is_empty()))
}
