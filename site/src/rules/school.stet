// All that the page saves: the yard, and what has been planned for each day.
import json { Json }
import time { Date }
import ./board { Board, unmoved }
import ./day { Day, Ride, Seat }
import ./kept { kept }
import ./lesson { Lesson, LessonId }
import ./yard { HorseId, RiderId, SaddleId, Yard }

// `chosen` can include rides that the rules no longer allow. They're kept off the board, but
// remembered, so that the page can say what went wrong, and so that they return once it's put
// right.
pub data Plan { lessons: Map<LessonId, Lesson> = Map(), chosen: List<Ride> = [] }

// The first of two rides that clash is the one that stays. So with the board's rides put first, a
// remembered ride can't return by pushing one of them off.
fn Plan.put_first(edit self, rides: [Ride]) { @chosen = rides + unmoved(@chosen, rides) }

pub data School { yard: Yard, plans: Map<Date, Plan>, is_sample: Bool = false }
pub School is Json

pub fn School.new() -> School { School { yard: Yard {}, plans: Map() } }

pub fn School.plan_on(self, date: Date) -> Plan { @plans.get(date) else Plan {} }

fn School.day_on(self, date: Date) -> Day {
  Day { date, yard: @yard, lessons: @plan_on(date).lessons }
}

pub fn School.board_on(self, date: Date) -> Board {
  claim result.day.date == date and identical(result.day.yard, @yard)
  claim if @plans.get(date) is some(plan) { identical(result.day.lessons, plan.lessons) }
  claim match @plans.get(date) {
    some(plan) => result.rides == kept(result.day, plan.chosen)
    none => result.rides.is_empty() and result.day.lessons.is_empty()
  }

  Board(@day_on(date), @plan_on(date).chosen)
}

// Another tab has changed the board since these moves were offered.
pub data OutOfDate {}

pub fn School.make_moves(edit self, date: Date, moves: [Ride]) {
  claim if fails { identical(self, old self) }

  board = @board_on(date).after(moves) else fail OutOfDate {}
  @plans.get_or_insert(date, Plan {}).put_first(board.rides)
}

pub fn School.dismount(edit self, date: Date, seat: Seat) {
  if edit @plans.get(date) is some(plan) { plan.chosen.retain(ride => ride.seat != seat) }
}

// Adds or replaces a lesson. If it now clashes with another, it's this one's riders who give way.
pub fn School.put_lesson(edit self, date: Date, id: LessonId, lesson: Lesson) {
  rides = @board_on(date).rides
  edit plan = @plans.get_or_insert(date, Plan {})
  plan.lessons[id] = lesson
  plan.put_first(rides.sorted_by(ride => ride.seat.lesson == id))
  plan.chosen.retain(ride => ride.seat.lesson != id or lesson.riders.has(ride.seat.rider))
}

pub fn School.remove_lesson(edit self, date: Date, id: LessonId) {
  edit plan = @plans.get(date) else return
  plan.lessons.retain((other, _) => other != id)
  plan.chosen.retain(ride => ride.seat.lesson != id)
  if plan.lessons.is_empty() { @plans.swap_remove(date) }
}

// Fills an empty day with another's lessons, riders and horses.
pub fn School.copy_day(edit self, from: Date, to: Date) {
  if @plan_on(to).lessons.is_empty() { @plans[to] = @plan_on(from) }
}

// Returns the days that are worth copying to this one: the last on the same weekday, since most
// lessons are weekly, and the last of all.
pub fn School.days_to_copy(self, to: Date) -> List<Date> {
  earlier = @plans.keys().filter(date => date < to)
  same_weekday = earlier.filter(date => date.weekday() == to.weekday())
  Set.of([same_weekday.max(), earlier.max()].filter_map(date => date)).keys()
}

pub fn School.days_booked_after(self, horse: HorseId, after: Date) -> List<Date> {
  @plans.keys()
    .filter(date => date > after and @plans[date].chosen.any(ride => ride.horse == horse))
    .sorted()
}

// Returns the planned days that are more than four weeks past.
pub fn School.old_days(self, today: Date) -> List<Date> {
  @plans.keys().filter(date => today.day_number() - date.day_number() > 28)
}

pub fn School.forget_old_days(edit self, today: Date) {
  for date in @old_days(today) { @plans.swap_remove(date) }
}

pub fn School.remove_horse(edit self, id: HorseId) {
  @yard.remove_horse(id)
  for _, edit plan in @plans { plan.chosen.retain(ride => ride.horse != id) }
}

pub fn School.remove_saddle(edit self, id: SaddleId) {
  @yard.saddles.retain((other, _) => other != id)
  for _, edit plan in @plans { plan.chosen.retain(ride => ride.saddle != id) }
}

pub fn School.remove_rider(edit self, id: RiderId) {
  @yard.riders.retain((other, _) => other != id)
  for _, edit plan in @plans {
    plan.chosen.retain(ride => ride.seat.rider != id)
    for _, edit lesson in plan.lessons { lesson.riders.retain(other => other != id) }
  }
}
