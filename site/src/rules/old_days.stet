// Which days Make room forgets.
import time { Date }
import ./school { NoLongerPossible, School }
import ./school_specs { keeps_plan }
import ./seven_days { counted, reach }
import ./yard { HorseId }

pub type DaysToKeep = Int where 0 <= it <= 365

fn age(date: Date, today: Date) -> Int { today.day_number() - date.day_number() }

// Forgetting such a day would give a horse room, today or later, that it has already used.
fn counts_toward_a_limit(school: School, date: Date, today: Date) -> Bool {
  if age(date, today) > reach { return false }

  // A past day's rides are still `chosen` until the next change records them.
  plan = school.plans[date]
  plan.record.work.any(work => school.yard.has_seven_day_limit(work.horse))
    or plan.chosen.any(ride => school.yard.has_seven_day_limit(ride.horse))
}

fn days_before_kept(school: School, today: Date, keep: DaysToKeep) -> List<Date> {
  school.plans.keys()
    .filter(date => age(date, today) > keep and not school.plans[date].lessons.is_empty())
}

spec fn has_lessons(school: School, date: Date) -> Bool {
  school.plans.get(date) is some(plan) and plan.lessons.size > 0
}

spec fn is_old(school: School, date: Date, today: Date, keep: Int) -> Bool {
  plan = school.plans.get(date) else return false
  has_limited_work = (any work in plan.record.work { school.yard.has_seven_day_limit(work.horse) })
    or any ride in plan.chosen { school.yard.has_seven_day_limit(ride.horse) }
  has_lessons(school, date)
    and date.day_number() + keep < today.day_number()
    and (date.day_number() + 7 <= today.day_number() or not has_limited_work)
}

// Returns the days with lessons that Make room would forget.
pub fn old_days(school: School, today: Date, keep: DaysToKeep) -> Set<Date> {
  claim every date: Date { result.has(date) == is_old(school, date, today, keep) }

  Set.of(
    days_before_kept(school, today, keep)
      .filter(date => not counts_toward_a_limit(school, date, today))
  )
}

// Returns the days that it would forget too, but for a seven-day limit.
pub fn spared_days(school: School, today: Date, keep: DaysToKeep) -> List<Date> {
  days_before_kept(school, today, keep).filter(date => counts_toward_a_limit(school, date, today))
}

// Forgets just the `days` that the manager was told of, since another tab or the clock may have
// changed which are old. An old plan with no lessons goes too, or it would be offered to copy.
pub fn forget_old_days(edit school: School, today: Date, keep: DaysToKeep, days: Set<Date>) {
  claim succeeds == every date in days { is_old(old school, date, today, keep) }
  claim if fails { identical(school, old school) }
  claim identical(school.yard, old school.yard)
  claim if succeeds {
    every date in days { not school.plans.has(date) }
  }

  claim every date: Date {
    if has_lessons(old school, date) and not days.has(date) { keeps_plan(old school, school, date) }
  }

  // Whatever `days` has, it never touches today, a later day or a day that's to be kept.
  claim every date: Date {
    if date >= today or date.day_number() >= today.day_number() - keep {
      keeps_plan(old school, school, date)
    }
  }

  // Nor does it lose work from any seven days that reach today, for a horse with a limit.
  claim every day: Int {
    every horse: HorseId {
      if day + 6 >= today.day_number() and school.yard.has_seven_day_limit(horse) {
        counted(school, day, horse) == counted(old school, day, horse)
      }
    }
  }

  still_old = old_days(school, today, keep)
  if not days.all(date => still_old.has(date)) { fail NoLongerPossible {} }

  school.plans.retain((date, plan) => {
    if plan.lessons.is_empty() { age(date, today) <= keep } else { not days.has(date) }
  })
}
