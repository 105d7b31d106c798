// The order in which every change to the school is made.
part of school

// What a change is to.
pub type Scope =
  | day(Date)     // One day's plan. That takes no ride off another day, so most days need no look.
  | yard_edit     // A horse, a rider or a saddle, which is edited with no board in sight.
  | whole_school  // Anything else, such as a lameness or a restored backup.

pub data Changed<R> {
  outcome: R,

  // This is the school as it came, before its work was recorded, since that's the one in which
  // every remembered ride is known to have had its chance. It's none if the edit did nothing.
  undo_to: School?,

  losses: List<Loss>,  // These are only looked for after an edit to the yard.
}

// Records the work that's done, so that the edit can't undo it, then makes the edit, and then gives
// any room that it made to the held rides. If the edit fails, the work is still recorded.
pub fn School.change<R: Owned, E>(
  edit self,
  now: Now,
  scope: Scope,
  make_edit: fn(edit School) -> R fails E,
) -> Changed<R> fails E {
  only_on = if scope is :day(date) { some(date) } else { none }
  original = copy self
  @record_up_to(now, only_on)
  recorded = copy self
  outcome = make_edit(edit self)
  @recall_rides(now, only_on)

  Changed {
    outcome,
    undo_to: if self == recorded { none } else { original },
    losses: if scope == :yard_edit { losses_between(recorded, self) } else { [] },
  }
}
