import time { TimeOfDay }

fn lesson_at(start: Start, minutes: Length, activity: Activity = :walking) -> Lesson {
  Lesson { title: "Group", start, minutes, activity, riders: [] }
}

test "harder work uses more points" {
  expect Activity.all.map(activity => lesson_at(540, 45, activity: activity).points())
    == [45, 90, 135, 180]
}

test "the gap between two lessons is the same from either one" {
  (early, late) = (lesson_at(540, 60), lesson_at(615, 30))
  expect early.gap_to(late) == 15 and late.gap_to(early) == 15
}

test "lessons that only touch don't overlap, but one inside another does" {
  expect lesson_at(540, 60).gap_to(lesson_at(600, 30)) == 0
  expect lesson_at(540, 120).gap_to(lesson_at(570, 30)) < 0
}

expect lesson_at(545, 60).hours() == "09:05–10:05"

test "every minute of the day reads back from its clock time" {
  for minute in 0..24 * 60 {
    expect TimeOfDay.parse(clock(minute)).map(it => it.hour * 60 + it.minute) == minute
  }
}
