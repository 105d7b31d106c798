import ./losses { losses_between }
import ./picks { Pick, Picks, picked }
import ./safety { mismatch }
import ./small_yard {
  add_lesson, ann, ben, blue, fern, friday, from_today, morning, pip, red, ride, seat, today,
}
import ./yard_list { yard_list }

const noon = LessonId(2)
const ann_on_pip = ride(morning, ann, pip, red)

fn school_with(chosen: List<Ride>) -> School {
  var day = friday()
  _ = add_lesson(edit day, 12 * 60)
  School { yard: day.yard, plans: Map.of_pairs([(today, Plan { lessons: day.lessons, chosen })]) }
}

test "a horse that's sound again gets its rider back" {
  var school = school_with([ann_on_pip])
  school.yard.mark_lame(pip, today)
  expect school.board_on(today).rides.is_empty()
  school.yard.mark_sound(pip, today)
  expect school.board_on(today).rides == [ann_on_pip]
}

test "a horse that's sound again doesn't take back a saddle that has since gone to someone else" {
  var school = school_with([ann_on_pip])
  school.yard.mark_lame(pip, today)
  school.make_moves(today, [ride(morning, ben, fern, red)])
  school.yard.mark_sound(pip, today)
  expect school.board_on(today).rides == [ride(morning, ben, fern, red)]
}

test "a move that frees a horse gives it back to the rider who was waiting for it" {
  var school = school_with([ann_on_pip, ride(morning, ben, pip, blue)])
  school.make_moves(today, [ride(morning, ann, fern, red)])
  expect school.board_on(today).rides
    == [ride(morning, ann, fern, red), ride(morning, ben, pip, blue)]
}

test "moves that the board no longer allows are refused" {
  var school = school_with([ann_on_pip])
  expect school.make_moves(today, [ride(morning, ben, pip, blue)]) fails NoLongerPossible {}
  school.dismount(today, seat(morning, ann))
  school.make_moves(today, [ride(morning, ben, pip, blue)])
  expect school.plan_on(today).chosen == [ride(morning, ben, pip, blue)]
}

test "a lesson that's moved onto another is the one that gives way" {
  var school = school_with([ann_on_pip, ride(noon, ben, pip, red)])
  moved = Lesson { ..school.plan_on(today).lessons[morning], start: 12 * 60 }
  school.put_lesson(today, morning, moved)
  expect school.board_on(today).rides == [ride(noon, ben, pip, red)]
}

test "a copied day leaves out a horse that's off, and never replaces a day that has lessons" {
  var school = school_with([ann_on_pip, ride(noon, ben, fern, red)])
  school.yard.horses[fern].day_off = :saturday
  school.copy_day(today, from_today(1))
  expect school.board_on(from_today(1)).rides == [ann_on_pip]
  school.remove_lesson(from_today(1), noon)
  school.copy_day(today, from_today(1))
  expect school.plan_on(from_today(1)).lessons.keys() == [morning]
}

test "the days to copy are the last on that weekday, and the last of all" {
  var school = school_with([])
  for days in [-7, 1, 20] { school.copy_day(today, from_today(days)) }
  expect school.days_to_copy(from_today(7)) == [today, from_today(1)]
  expect school.days_to_copy(from_today(8)) == [from_today(1)]
  expect school.days_to_copy(from_today(-8)).is_empty()
}

test "nothing is remembered of a rider, a horse or a saddle that's removed" {
  var school = school_with([ann_on_pip, ride(morning, ben, fern, blue)])
  match each(0..3) {
    0 => school.remove_rider(ann)
    1 => school.remove_horse(pip)
    else => school.remove_saddle(red)
  }

  expect school.plan_on(today).chosen == [ride(morning, ben, fern, blue)]
}

test "a school reads back as it was saved" {
  var school = school_with([ann_on_pip])
  school.yard.mark_lame(fern, today)
  expect json.try_decode<School>(json.encode(school)) == school
}

test "a rider who leaves a lesson has no horse remembered there" {
  var school = school_with([ann_on_pip, ride(noon, ann, pip, red)])
  school.put_lesson(today, morning, Lesson {
    ..school.plan_on(today).lessons[morning],
    riders: [ben],
  })

  expect school.plan_on(today).chosen == [ride(noon, ann, pip, red)]
}

test "a day whose lessons have all been removed isn't offered to copy" {
  var school = school_with([])
  for lesson in [morning, noon] { school.remove_lesson(today, lesson) }
  school.put_board_first(today)
  expect school.find_horses(today).is_empty()
  expect school.days_to_copy(from_today(7)).is_empty()
}

const dawn = Now { date: today, minute: 0 }

// Each of the day's two lessons is 60 points.
fn limit_pip_to(limit: Int, chosen: List<Ride>) -> School {
  var school = school_with(chosen)
  school.yard.horses[pip].seven_day_limit = limit
  school
}

test "of a day's copied rides the earlier is kept, whichever was chosen first" {
  var school = limit_pip_to(180, [ride(noon, ben, pip, red), ann_on_pip])
  to = from_today(each(-6, 6))
  school.copy_day(today, to)
  expect school.board_on(to).rides == [ann_on_pip] and school.board_on(today).rides.size == 2
}

test "room goes to the earliest day that's waiting, and not to the first that was copied" {
  var school = limit_pip_to(60, [ann_on_pip])
  for days in [3, 1, 2] { school.copy_day(today, from_today(days)) }
  school.dismount(today, ann_on_pip.seat)
  school.recall_rides(dawn, each(some(today), none))
  expect [1, 2, 3].map(days => school.board_on(from_today(days)).rides.size) == [1, 0, 0]
}

test "a lost ride that a save still counts is held, and its room goes to a day beyond reach" {
  var school = limit_pip_to(60, [])
  school.yard.horses[pip].day_off = :thursday
  lessons = friday().lessons
  school.plans[from_today(6)] = Plan {
    lessons,
    chosen: [ann_on_pip],
    held: [ride(morning, ben, pip, red)],
  }

  school.plans[from_today(12)] = Plan { lessons, held: [ann_on_pip] }
  school.recall_rides(dawn, today)
  expect school.board_on(from_today(12)).rides == [ann_on_pip]
}

test "a held ride that's moved into the past is ridden only if it fits" {
  var school = limit_pip_to(100, [ride(noon, ben, pip, red)])
  school.copy_day(today, from_today(1))
  school.record_work(from_today(1), 10 * 60)
  (minutes, ridden) = each((40, 1), (41, 0))
  school.put_lesson(from_today(1), noon, Lesson {
    ..friday().lessons[morning],
    start: 7 * 60,
    minutes,
  })

  expect school.board_at(from_today(1), 10 * 60).day.ridden().size == ridden
}

test "a new limit keeps a later day's ride, ahead of an earlier one that was only remembered" {
  var school = school_with([ride(noon, ben, pip, red), ann_on_pip])
  school.yard.horses[pip].allowance = 60
  school.copy_day(today, from_today(1))
  eased = Horse { ..school.yard.horses[pip], allowance: 300, seven_day_limit: 120 }
  before = copy school
  school.put_horse(pip, eased, [red])
  expect losses_between(before, school).is_empty()
  school.recall_rides(dawn, none)
  for days in 0..2 {
    expect school.board_on(from_today(days)).rides == [ride(noon, ben, pip, red)]
  }
}

test "a horse with no limit is ordered by its busiest seven days, without its remembered rides" {
  var school = school_with([ann_on_pip, ride(noon, ben, pip, red)])
  for days in [-7, -4, 3, 7] { school.copy_day(today, from_today(days)) }
  expect workloads_around(school, today)[pip] == 120
  school.yard.horses[pip].allowance = 60
  expect workloads_around(school, today)[pip] == 60
}

type Edit =
  | lame
  | sound
  | dismount
  | move_lesson
  | remove_lesson
  | remove_horse
  | remove_saddle
  | remove_rider

fn Edit.make(self, edit school: School, target: Ride) {
  match self {
    :lame => school.yard.mark_lame(target.horse, today)
    :sound => school.yard.mark_sound(target.horse, today)
    :dismount => school.dismount(today, target.seat)
    :move_lesson => school.put_lesson(today, target.seat.lesson, friday().lessons[morning])
    :remove_lesson => school.remove_lesson(today, target.seat.lesson)
    :remove_horse => school.remove_horse(target.horse)
    :remove_saddle => school.remove_saddle(target.saddle)
    :remove_rider => school.remove_rider(target.seat.rider)
  }
}

fn Edit.may_take_off(self, target: Ride, other: Ride) -> Bool {
  match self {
    :sound => false
    :lame | :remove_horse => other.horse == target.horse
    :dismount => other.seat == target.seat
    :move_lesson | :remove_lesson => other.seat.lesson == target.seat.lesson
    :remove_saddle => other.saddle == target.saddle
    :remove_rider => other.seat.rider == target.seat.rider
  }
}

test "with the board's rides put first, an edit takes off only the rides that it's about" (
  chosen: [Picks; 12],
  edits: List<(Edit, Picks)>,
) {
  var school = school_with(chosen.map(picked))
  for (change, picks) in edits {
    target = picked(picks)
    staying = school.board_on(today).rides.filter(other => not change.may_take_off(target, other))
    school.put_board_first(today)
    change.make(edit school, target)
    rides = school.board_on(today).rides
    expect staying.all(other => rides.has(other))
  }
}

test "new limits take off no ride for the sake of a later one" (
  chosen: [Picks; 12],
  limits: [(Pick, Pick); 3],
) {
  var school = school_with(chosen.map(picked))
  before = school.board_on(today)
  school.put_board_first(today)
  for at, (allowance, rest) in limits {
    edit horse = school.yard.horses[HorseId(at + 1)]
    (horse.allowance, horse.rest_minutes) = (allowance * 50, rest * 60)
  }

  after = school.board_on(today)
  for _, lesson in before.day.lessons {
    so_far = before.rides.filter(it => before.day.lesson(it).start <= lesson.start)
    expect Board(after.day, so_far).rides.size == so_far.count(it => after.rides.has(it))
  }
}

test "a lesson's work counts from its first minute, and its rides are ridden from its last" {
  var school = school_with([ann_on_pip])
  (minute, points, rides) = each((539, 0, 0), (540, 60, 0), (599, 60, 0), (600, 60, 1))
  school.record_work(today, minute)
  school.yard.mark_lame(pip, today)
  board = school.board_at(today, 11 * 60)
  expect (board.work(pip), board.all_rides().size) == (points, rides)
}

test "a remembered ride doesn't return to a lesson that's over, unless that's moved or copied" {
  var school = school_with([ann_on_pip])
  school.yard.mark_lame(pip, today)
  school.record_work(today, 10 * 60)
  school.yard.mark_sound(pip, today)
  school.put_lesson(today, morning, Lesson { ..friday().lessons[morning], start: 8 * 60 })
  expect school.board_at(today, 10 * 60).all_rides().is_empty()

  school.copy_day(today, from_today(1))
  expect school.board_on(from_today(1)).rides == [ann_on_pip]
  school.put_lesson(today, morning, Lesson { ..friday().lessons[morning], start: 15 * 60 })
  expect school.board_on(today).rides == [ann_on_pip]
}

test "a ridden day is copied as a plan, with nothing done" {
  var school = school_with([ann_on_pip, ride(noon, ben, fern, red)])
  planned = school.plan_on(today)
  school.record_work(today, each(9 * 60, 12 * 60, 24 * 60))
  school.copy_day(today, from_today(1))
  expect school.plan_on(from_today(1)) == planned
}

type Quarter = Int where 8 * 4 <= it <= 14 * 4

test "a copy keeps every ride of the board, whatever was remembered and whatever is over" (
  chosen: [Picks; 12],
  edits: [(Quarter, Edit, Picks, Pick); 2],
  has_limit: Bool,
) {
  // A limit with room to spare only changes where Pip's remembered rides are kept.
  var school = school_with(chosen.map(picked))
  if has_limit { school.yard.horses[pip].seven_day_limit = 1000 }
  for (quarter, change, picks, resting) in edits.sorted_by(it => it.0) {
    now = Now { date: today, minute: quarter * 15 }
    school.record_up_to(now, none)
    change.make(edit school, picked(picks)) catch _ { continue }

    // One horse's rides are now only remembered, but are allowed on the day that they're copied to.
    for id, edit horse in school.yard.horses {
      horse.day_off = if id == HorseId(resting) { :friday } else { none }
    }

    school.recall_rides(now, none)
  }

  // A ridden ride's horse may have gone lame since, or its rider have left.
  source = school.board_on(today)
  school.copy_day(today, from_today(1))
  board = school.board_on(from_today(1))
  for it in source.all_rides() {
    expect board.rides.has(it) or mismatch(board.day, it) is not none
  }
}

test "the passing of time alone changes no ride, and no horse's points" (
  chosen: [Picks; 12],
  allowance: Pick,
  times: [Quarter; 3],
) {
  var school = school_with(chosen.map(picked))
  school.yard.horses[pip].allowance = allowance * 50
  before = school.board_on(today)
  for quarter in times.sorted() {
    school.record_work(today, quarter * 15)
    board = school.board_on(today)
    expect board.all_rides().size == before.rides.size
    expect Set.of(board.all_rides()) == Set.of(before.rides)
    expect school.yard.horses.all((horse, _) => board.work(horse) == before.work(horse))
  }
}

test "the yard list keeps a ridden ride, by name, once all three have been removed" {
  var school = school_with([ann_on_pip])
  school.record_work(today, 10 * 60)
  school.yard.horses[pip].name = "Pippin"
  school.remove_rider(ann)
  school.remove_horse(pip)
  school.remove_saddle(red)
  rounds = yard_list(json.decode<School>(json.encode(school)).board_on(today))
  expect rounds[0].jobs.map(job => "{job.rider}, {job.horse}, {job.saddle}") == ["Ann, Pippin, Red"]
  expect rounds[0].waiting.is_empty() and rounds[1].waiting == ["Ben", "Cat", "Dev"]

  school.copy_day(today, from_today(1))
  expect school.plan_on(from_today(1)).chosen.is_empty()
}
