import ../small_yard { ann, from_today, pip, today }

const ten = Now { date: today, minute: 10 * 60 }

test "a change records the work that's done first, and Undo goes back to before that" {
  var school = school_with([ann_on_pip])
  changed = school.change(ten, :whole_school, it => it.yard.mark_lame(pip, today))
  expect school.board_on(today).day.ridden() == [ann_on_pip]
  expect changed.undo_to == school_with([ann_on_pip])
}

test "recording work alone leaves nothing to undo" {
  var school = school_with([ann_on_pip])
  expect school.change(ten, :whole_school, _ => {}).undo_to is none
  expect school != school_with([ann_on_pip])
}

test "a change gives the room that it made to a held ride" {
  var school = limit_pip_to(60, [ann_on_pip])
  school.copy_day(today, from_today(1))
  expect school.board_on(from_today(1)).rides.is_empty()
  _ = school.change(dawn, :day(today), it => it.dismount(today, ann_on_pip.seat))
  expect school.board_on(from_today(1)).rides == [ann_on_pip]
}

test "an edit to the yard reports its losses, apart from those in a lesson that has just ended" {
  var school = school_with([ann_on_pip])
  school.copy_day(today, from_today(1))
  changed = school.change(ten, :yard_edit, it => it.yard.riders[ann].weight = 65.0)
  expect changed.losses == [Loss { date: from_today(1), rider: ann }]
}
