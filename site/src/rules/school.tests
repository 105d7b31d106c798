import ./small_yard { add_lesson, ann, ben, blue, fern, friday, morning, pip, red, ride, seat }

const today = friday().date
const noon = LessonId(2)
const ann_on_pip = ride(morning, ann, pip, red)

fn later(days: Int) -> Date { Date.from_day_number(today.day_number() + days) }

fn school_with(chosen: List<Ride>) -> School {
  var day = friday()
  _ = add_lesson(edit day, 12 * 60)
  School { yard: day.yard, plans: Map.of_pairs([(today, Plan { lessons: day.lessons, chosen })]) }
}

test "a horse that's sound again gets its rider back" {
  var school = school_with([ann_on_pip])
  school.yard.mark_lame(pip, today)
  expect school.board_on(today).rides.is_empty()
  school.yard.mark_sound(pip, today)
  expect school.board_on(today).rides == [ann_on_pip]
}

test "it doesn't take back a saddle that has since gone to someone else" {
  var school = school_with([ann_on_pip])
  school.yard.mark_lame(pip, today)
  school.make_moves(today, [ride(morning, ben, fern, red)])
  school.yard.mark_sound(pip, today)
  expect school.board_on(today).rides == [ride(morning, ben, fern, red)]
}

test "a move that frees a horse gives it back to the rider who was waiting for it" {
  var school = school_with([ann_on_pip, ride(morning, ben, pip, blue)])
  school.make_moves(today, [ride(morning, ann, fern, red)])
  expect school.board_on(today).rides
    == [ride(morning, ann, fern, red), ride(morning, ben, pip, blue)]
}

test "moves that the board no longer allows are refused" {
  var school = school_with([ann_on_pip])
  expect school.make_moves(today, [ride(morning, ben, pip, blue)]) fails OutOfDate {}
  school.dismount(today, seat(morning, ann))
  school.make_moves(today, [ride(morning, ben, pip, blue)])
  expect school.plan_on(today).chosen == [ride(morning, ben, pip, blue)]
}

test "a lesson that's moved onto another is the one that gives way" {
  var school = school_with([ann_on_pip, ride(noon, ben, pip, red)])
  moved = Lesson { ..school.plan_on(today).lessons[morning], start: 12 * 60 }
  school.put_lesson(today, morning, moved)
  expect school.board_on(today).rides == [ride(noon, ben, pip, red)]
}

test "a copied day leaves out a horse that's off, and never replaces a day that has lessons" {
  var school = school_with([ann_on_pip, ride(noon, ben, fern, red)])
  school.yard.horses[fern].day_off = :saturday
  school.copy_day(today, later(1))
  expect school.board_on(later(1)).rides == [ann_on_pip]
  school.remove_lesson(later(1), noon)
  school.copy_day(today, later(1))
  expect school.plan_on(later(1)).lessons.keys() == [morning]
}

test "the days to copy are the last on that weekday, and the last of all" {
  var school = school_with([])
  for days in [-7, 1, 20] { school.copy_day(today, later(days)) }
  expect school.days_to_copy(later(7)) == [today, later(1)]
  expect school.days_to_copy(later(8)) == [later(1)]
  expect school.days_to_copy(later(-8)).is_empty()
}

test "nothing is remembered of a rider, a horse or a saddle that's removed" {
  var school = school_with([ann_on_pip, ride(morning, ben, fern, blue)])
  match each(0..3) {
    0 => school.remove_rider(ann)
    1 => school.remove_horse(pip)
    else => school.remove_saddle(red)
  }

  expect school.plan_on(today).chosen == [ride(morning, ben, fern, blue)]
}

test "a school reads back as it was saved" {
  var school = school_with([ann_on_pip])
  school.yard.mark_lame(fern, today)
  expect json.try_decode<School>(json.encode(school)) == school
}

test "a rider who leaves a lesson has no horse remembered there" {
  var school = school_with([ann_on_pip, ride(noon, ann, pip, red)])
  school.put_lesson(today, morning, Lesson {
    ..school.plan_on(today).lessons[morning],
    riders: [ben],
  })

  expect school.plan_on(today).chosen == [ride(noon, ann, pip, red)]
}

test "a day whose lessons have all been removed isn't offered to copy" {
  var school = school_with([])
  for lesson in [morning, noon] { school.remove_lesson(today, lesson) }
  school.settle(today)
  expect school.find_horses(today).is_empty()
  expect school.days_to_copy(later(7)).is_empty()
}
