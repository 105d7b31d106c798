import ../picks { Pick, Picks, picked }
import ../small_yard { friday, from_today, morning, pip, ride, seat, today }

test "a lesson's work counts from its first minute, and its rides are ridden from its last" {
  var school = school_with([ann_on_pip])
  (minute, points, rides) = each((539, 0, 0), (540, 60, 0), (599, 60, 0), (600, 60, 1))
  school.record_work(today, minute)
  school.yard.mark_lame(pip, today)
  board = school.board_at(today, 11 * 60)
  expect (board.work(pip), board.all_rides().size) == (points, rides)
}

test "a remembered ride doesn't return to a lesson that's over, unless that's moved or copied" {
  var school = school_with([ann_on_pip])
  school.yard.mark_lame(pip, today)
  school.record_work(today, 10 * 60)
  school.yard.mark_sound(pip, today)
  school.put_lesson(today, morning, Lesson { ..friday().lessons[morning], start: 8 * 60 })
  expect school.board_at(today, 10 * 60).all_rides().is_empty()

  school.copy_day(today, from_today(1))
  expect school.board_on(from_today(1)).rides == [ann_on_pip]
  school.put_lesson(today, morning, Lesson { ..friday().lessons[morning], start: 15 * 60 })
  expect school.board_on(today).rides == [ann_on_pip]
}

test "the passing of time alone changes no ride, and no horse's points" (
  chosen: [Picks; 12],
  allowance: Pick,
  times: [Quarter; 3],
) {
  var school = school_with(chosen.map(picked))
  school.yard.horses[pip].allowance = allowance * 50
  before = school.board_on(today)
  for quarter in times.sorted() {
    school.record_work(today, quarter * 15)
    board = school.board_on(today)
    expect board.all_rides().size == before.rides.size
    expect Set.of(board.all_rides()) == Set.of(before.rides)
    expect school.yard.horses.all((horse, _) => board.work(horse) == before.work(horse))
  }
}

fn Edit.may_take_off(self, target: Ride, other: Ride) -> Bool {
  match self {
    :sound => false
    :lame | :remove_horse => other.horse == target.horse
    :dismount => other.seat == target.seat
    :move_lesson | :remove_lesson => other.seat.lesson == target.seat.lesson
    :remove_saddle => other.saddle == target.saddle
    :remove_rider => other.seat.rider == target.seat.rider
  }
}

test "with the board's rides put first, an edit takes off only the rides that it's about" (
  chosen: [Picks; 12],
  edits: List<(Edit, Picks)>,
) {
  var school = school_with(chosen.map(picked))
  for (change, picks) in edits {
    target = picked(picks)
    staying = school.board_on(today).rides.filter(other => not change.may_take_off(target, other))
    school.put_board_first(today)
    change.make(edit school, target)
    rides = school.board_on(today).rides
    expect staying.all(other => rides.has(other))
  }
}

test "new limits take off no ride for the sake of a later one" (
  chosen: [Picks; 12],
  limits: [(Pick, Pick); 3],
) {
  var school = school_with(chosen.map(picked))
  before = school.board_on(today)
  school.put_board_first(today)
  for at, (allowance, rest) in limits {
    edit horse = school.yard.horses[HorseId(at + 1)]
    (horse.allowance, horse.rest_minutes) = (allowance * 50, rest * 60)
  }

  after = school.board_on(today)
  for _, lesson in before.day.lessons {
    so_far = before.rides.filter(it => before.day.lesson(it).start <= lesson.start)
    expect Board(after.day, so_far).rides.size == so_far.count(it => after.rides.has(it))
  }
}
