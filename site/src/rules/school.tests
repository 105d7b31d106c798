import ./small_yard { add_lesson, ann, ben, fern, friday, morning, pip, red, ride, seat, today }

// The tests of the school's parts share the helpers in this file.
pub const noon = LessonId(2)
pub const ann_on_pip = ride(morning, ann, pip, red)
const dawn = Now { date: today, minute: 0 }

pub fn school_with(chosen: List<Ride>) -> School {
  var day = friday()
  _ = add_lesson(edit day, 12 * 60)
  School { yard: day.yard, plans: Map.of_pairs([(today, Plan { lessons: day.lessons, chosen })]) }
}

// Records the work that's done and brings rides back, as any change does.
pub fn change_nothing(edit school: School, now: Now) {
  _ = school.change(now, :whole_school, _ => {})
}

// Each of the day's two lessons is 60 points.
fn limit_pip_to(limit: Int, chosen: List<Ride>) -> School {
  var school = school_with(chosen)
  school.yard.horses[pip].seven_day_limit = limit
  school
}

// A time of day in quarters of an hour, from 08:00 to 14:00.
type Quarter = Int where 8 * 4 <= it <= 14 * 4

type Edit =
  | lame
  | sound
  | dismount
  | move_lesson
  | remove_lesson
  | remove_horse
  | remove_saddle
  | remove_rider

fn Edit.make(self, edit school: School, target: Ride) {
  match self {
    :lame => school.yard.mark_lame(target.horse, today)
    :sound => school.yard.mark_sound(target.horse, today)
    :dismount => school.dismount(today, target.seat)
    :move_lesson => school.put_lesson(today, target.seat.lesson, friday().lessons[morning])
    :remove_lesson => school.remove_lesson(today, target.seat.lesson)
    :remove_horse => school.remove_horse(target.horse)
    :remove_saddle => school.remove_saddle(target.saddle)
    :remove_rider => school.remove_rider(target.seat.rider)
  }
}

test "a horse that's sound again gets its rider back" {
  var school = school_with([ann_on_pip])
  school.yard.mark_lame(pip, today)
  expect school.board_on(today).rides.is_empty()
  school.yard.mark_sound(pip, today)
  expect school.board_on(today).rides == [ann_on_pip]
}

test "a horse that's sound again doesn't take back a saddle that has since gone to someone else" {
  var school = school_with([ann_on_pip])
  school.yard.mark_lame(pip, today)
  school.make_moves(today, [ride(morning, ben, fern, red)])
  school.yard.mark_sound(pip, today)
  expect school.board_on(today).rides == [ride(morning, ben, fern, red)]
}

test "a school reads back as it was saved" {
  var school = school_with([ann_on_pip])
  school.yard.mark_lame(fern, today)
  expect json.try_decode<School>(json.encode(school)) == school
}
