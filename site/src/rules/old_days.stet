// Which days Make room forgets.
import time { Date }
import ./school { School }

pub type DaysToKeep = Int where 0 <= it <= 365

fn is_old(date: Date, today: Date, keep: DaysToKeep) -> Bool {
  today.day_number() - date.day_number() > keep
}

// Returns the days with lessons that Make room would forget.
pub fn old_days(school: School, today: Date, keep: DaysToKeep) -> List<Date> {
  school.plans.keys()
    .filter(date => is_old(date, today, keep) and not school.plans[date].lessons.is_empty())
}

pub fn forget_old_days(edit school: School, today: Date, keep: DaysToKeep) {
  school.plans.retain((date, _) => not is_old(date, today, keep))
}
