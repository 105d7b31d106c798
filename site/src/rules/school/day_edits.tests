import ../picks { Pick, Picks, picked }
import ../safety { mismatch }
import ../small_yard {
  ann, ben, blue, fern, friday, from_today, morning, pip, red, ride, seat, today,
}

test "a move that frees a horse gives it back to the rider who was waiting for it" {
  var school = school_with([ann_on_pip, ride(morning, ben, pip, blue)])
  school.make_moves(today, [ride(morning, ann, fern, red)])
  expect school.board_on(today).rides
    == [ride(morning, ann, fern, red), ride(morning, ben, pip, blue)]
}

test "moves that the board no longer allows are refused" {
  var school = school_with([ann_on_pip])
  expect school.make_moves(today, [ride(morning, ben, pip, blue)]) fails NoLongerPossible {}
  school.dismount(today, seat(morning, ann))
  school.make_moves(today, [ride(morning, ben, pip, blue)])
  expect school.plan_on(today).chosen == [ride(morning, ben, pip, blue)]
}

test "a lesson that's moved onto another is the one that gives way" {
  var school = school_with([ann_on_pip, ride(noon, ben, pip, red)])
  moved = Lesson { ..school.plan_on(today).lessons[morning], start: 12 * 60 }
  school.put_lesson(today, morning, moved)
  expect school.board_on(today).rides == [ride(noon, ben, pip, red)]
}

test "a rider who leaves a lesson has no horse remembered there" {
  var school = school_with([ann_on_pip, ride(noon, ann, pip, red)])
  school.put_lesson(today, morning, Lesson {
    ..school.plan_on(today).lessons[morning],
    riders: [ben],
  })

  expect school.plan_on(today).chosen == [ride(noon, ann, pip, red)]
}

test "a held ride that's moved into the past is ridden only if it fits" {
  var school = limit_pip_to(100, [ride(noon, ben, pip, red)])
  school.copy_day(today, from_today(1))
  school.record_work(from_today(1), 10 * 60)
  (minutes, ridden) = each((40, 1), (41, 0))
  school.put_lesson(from_today(1), noon, Lesson {
    ..friday().lessons[morning],
    start: 7 * 60,
    minutes,
  })

  expect school.board_at(from_today(1), 10 * 60).day.ridden().size == ridden
}

test "a copied day leaves out a horse that's off, and never replaces a day that has lessons" {
  var school = school_with([ann_on_pip, ride(noon, ben, fern, red)])
  school.yard.horses[fern].day_off = :saturday
  school.copy_day(today, from_today(1))
  expect school.board_on(from_today(1)).rides == [ann_on_pip]
  school.remove_lesson(from_today(1), noon)
  school.copy_day(today, from_today(1))
  expect school.plan_on(from_today(1)).lessons.keys() == [morning]
}

test "of a day's copied rides the earlier is kept, whichever was chosen first" {
  var school = limit_pip_to(180, [ride(noon, ben, pip, red), ann_on_pip])
  to = from_today(each(-6, 6))
  school.copy_day(today, to)
  expect school.board_on(to).rides == [ann_on_pip] and school.board_on(today).rides.size == 2
}

test "a ridden day is copied as a plan, with nothing done" {
  var school = school_with([ann_on_pip, ride(noon, ben, fern, red)])
  planned = school.plan_on(today)
  school.record_work(today, each(9 * 60, 12 * 60, 24 * 60))
  school.copy_day(today, from_today(1))
  expect school.plan_on(from_today(1)) == planned
}

test "a copy keeps every ride of the board, whatever was remembered and whatever is over" (
  chosen: [Picks; 12],
  edits: [(Quarter, Edit, Picks, Pick); 2],
  has_limit: Bool,
) {
  // A limit with room to spare only changes where Pip's remembered rides are kept.
  var school = school_with(chosen.map(picked))
  if has_limit { school.yard.horses[pip].seven_day_limit = 1000 }
  for (quarter, change, picks, resting) in edits.sorted_by(it => it.0) {
    now = Now { date: today, minute: quarter * 15 }
    _ = school.change(now, :whole_school, it => {
      change.make(edit it, picked(picks))

      // One horse's rides are now only remembered, but are allowed on the day they're copied to.
      for id, edit horse in it.yard.horses {
        horse.day_off = if id == HorseId(resting) { :friday } else { none }
      }
    }) catch _ {
      continue
    }
  }

  // A ridden ride's horse may have gone lame since, or its rider have left.
  source = school.board_on(today)
  school.copy_day(today, from_today(1))
  board = school.board_on(from_today(1))
  for it in source.all_rides() {
    expect board.rides.has(it) or mismatch(board.day, it) is not none
  }
}

test "the days to copy are the last on that weekday, and the last of all" {
  var school = school_with([])
  for days in [-7, 1, 20] { school.copy_day(today, from_today(days)) }
  expect school.days_to_copy(from_today(7)) == [today, from_today(1)]
  expect school.days_to_copy(from_today(8)) == [from_today(1)]
  expect school.days_to_copy(from_today(-8)).is_empty()
}

test "a day whose lessons have all been removed isn't offered to copy" {
  var school = school_with([])
  for lesson in [morning, noon] { school.remove_lesson(today, lesson) }
  school.put_board_first(today)
  expect school.find_horses(today).is_empty()
  expect school.days_to_copy(from_today(7)).is_empty()
}
