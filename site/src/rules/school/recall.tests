import ../small_yard { ben, friday, from_today, morning, pip, red, ride, seat, today }

test "room goes to the earliest day that's waiting, and not to the first that was copied" {
  var school = limit_pip_to(60, [ann_on_pip])
  for days in [3, 1, 2] { school.copy_day(today, from_today(days)) }
  school.dismount(today, ann_on_pip.seat)
  school.recall_rides(dawn, each(some(today), none))
  expect [1, 2, 3].map(days => school.board_on(from_today(days)).rides.size) == [1, 0, 0]
}

test "a lost ride that a save still counts is held, and its room goes to a day beyond reach" {
  var school = limit_pip_to(60, [])
  school.yard.horses[pip].day_off = :thursday
  lessons = friday().lessons
  school.plans[from_today(6)] = Plan {
    lessons,
    chosen: [ann_on_pip],
    held: [ride(morning, ben, pip, red)],
  }

  school.plans[from_today(12)] = Plan { lessons, held: [ann_on_pip] }
  school.recall_rides(dawn, today)
  expect school.board_on(from_today(12)).rides == [ann_on_pip]
}
