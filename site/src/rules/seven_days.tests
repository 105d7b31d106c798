import ./board { Board }
import ./day { Day, Ride, Seat }
import ./lesson { Lesson }
import ./picks { Pick, picked }
import ./plan { Plan }
import ./record { Now }
import ./safety { obstacle }
import ./school { Scope, ann_on_pip, noon, school_with }
import ./small_yard { add_lesson, ben, friday, from_today, pip, red, ride, today }
import ./yard { Horse, RiderId, SevenDayLimit }

test "a horse with no limit is ordered by its busiest seven days, without its remembered rides" {
  var school = school_with([ann_on_pip, ride(noon, ben, pip, red)])
  for days in [-7, -4, 3, 7] { school.copy_day(today, from_today(days)) }
  expect workloads_around(school, today)[pip] == 120
  school.yard.horses[pip].allowance = 60
  expect workloads_around(school, today)[pip] == 60
}

// The rest of this file checks generated changes to nine days against sums that are done on paper
// from the boards.
const day_count = 9

// The rides go to just two horses, so that those often reach their limits.
type Pair = Int where 1 <= it <= 2
type TwoHorsePicks = (Pick, Pick, Pair, Pick)
type Offset = Int where 0 <= it < day_count
type Digit = Int where 0 <= it <= 9

type Change =
  | give
  | fill
  | copy_day
  | edit_lesson
  | dismount
  | did_not_ride
  | limit
  | lame
  | sound
  | tire

// A pause, and then a change on a day. Its last number is a limit, a time or a day to copy.
type Step = (Digit, Change, Offset, TwoHorsePicks, Digit)

fn boards_of(school: School, now: Now) -> List<Board> {
  List.filled_by(day_count, at => school.board_at(from_today(at), now.minute_of(from_today(at))))
}

fn Change.scope(self, date: Date) -> Scope {
  match self {
    :limit | :tire => :yard_edit
    :lame | :sound => :whole_school
    else => :day(date)
  }
}

fn Change.make(self, edit school: School, date: Date, target: Ride, digit: Digit) {
  horse = copy school.yard.horses[target.horse]
  saddles = school.yard.saddles.keys()
  match self {
    :give => school.make_moves(date, [target])
    :fill => _ = school.find_horses(date)
    :copy_day => school.copy_day(from_today(digit % day_count), date)
    :edit_lesson => {
      was = copy school.plan_on(date).lessons.get(target.seat.lesson) else return
      lesson = Lesson { ..was, start: (6 + digit) * 60, minutes: 30 * Int(target.saddle) }
      school.put_lesson(date, target.seat.lesson, lesson)
    }
    :dismount => for rider in 1..=4 {
      school.dismount(date, Seat { ..target.seat, rider: RiderId(rider) })
    }
    :did_not_ride => school.did_not_ride(date, target.seat.lesson, target.horse)
    :limit => school.put_horse(
      target.horse,
      Horse { ..horse, seven_day_limit: SevenDayLimit.of(digit * 90) },
      saddles,
    )
    :lame => school.yard.mark_lame(target.horse, date)
    :sound => school.yard.mark_sound(target.horse, date)
    :tire => school.put_horse(target.horse, Horse { ..horse, allowance: 60 + digit * 30 }, saddles)
  }
}

// Each day's record, and its unfinished rides.
type Paper { days: List<Day>, rides: List<List<Ride>> }

fn paper_from(boards: [Board]) -> Paper {
  Paper {
    days: boards.map(board => Day { ..board.day, seven_days: Map() }),
    rides: boards.map(board => board.rides),
  }
}

fn Paper.points(self, at: Int, horse: HorseId) -> Int {
  day = @days[at]
  day.lessons.keys().sum(id => {
    has_worked = day.record.work.any(it => it.lesson == id and it.horse == horse)
    will_work = @rides[at].any(it => it.seat.lesson == id and it.horse == horse)
    if has_worked or will_work { day.lessons[id].points() } else { 0 }
  })
}

fn Paper.busiest(self, at: Int, horse: HorseId) -> Int {
  var most = 0
  for first in at - 6..=at {
    var total = 0
    for other in max(first, 0)..min(first + 7, day_count) { total += @points(other, horse) }
    most = max(most, total)
  }

  most
}

fn Paper.is_within_limit(self, at: Int, horse: HorseId) -> Bool {
  limit = @days[at].yard.horses[horse].seven_day_limit else return true
  @busiest(at, horse) <= limit
}

fn Paper.fits(take self, at: Int, added: Ride) -> Bool {
  if obstacle(@days[at], @rides[at], added) is not none { return false }
  @rides[at].push(added)
  @is_within_limit(at, added.horse)
}

// The horse's rides are taken by date and time, and each stays if it fits.
fn after_cut(before: [Board], after: [Board], horse: HorseId) -> Paper {
  var paper = paper_from(after)
  paper.rides = before.map(board => board.rides.filter(it => it.horse != horse))
  for at, board in before {
    for it in board.rides.sorted_by(it => board.day.lesson(it).start) {
      if it.horse == horse and paper.fits(at, it) { paper.rides[at].push(it) }
    }
  }

  paper
}

test "through any changes, the seven-day limits hold, and the right rides give way and return" (
  chosen: [[TwoHorsePicks; 6]; 4],
  limits: [Digit; 2],
  changes: [Step; 16],
) {
  set_time_limit(120s)
  var day = friday()
  _ = add_lesson(edit day, 11 * 60, minutes: 45, activity: :flatwork)
  _ = add_lesson(edit day, 14 * 60, minutes: 40, activity: :poles)
  var school = School { yard: day.yard, plans: Map() }
  for at, offset in [7, 0, 2, 1] {
    school.plans[from_today(offset)] = Plan { lessons: day.lessons, chosen: chosen[at].map(picked) }
  }

  var minutes = 8 * 60
  var steps: List<Step> = [
    (0, :limit, 0, (1, 1, 1, 1), limits[0]),
    (0, :limit, 0, (1, 1, 2, 1), limits[1]),
  ]
  steps.extend(changes)
  for (pause, change, offset, picks, digit) in steps {
    minutes += pause * pause * 5
    now = Now { date: from_today(minutes / 1440), minute: minutes % 1440 }
    (before, target) = (boards_of(school, now), picked(picks))
    date = from_today(offset)
    _ = school.change(
      now,
      change.scope(date),
      it => change.make(edit it, date, target, digit),
    ) catch _ {}
    after = boards_of(school, now)
    paper = paper_from(after)
    staying = if change == :limit {
      after_cut(before, after, target.horse)
    } else {
      paper_from(before)
    }

    for at, board in after {
      // The limits hold, and the figures are true.
      expect board.rides.all(it => paper.is_within_limit(at, it.horse))
      for horse, seven in board.day.seven_days {
        expect seven.counted_elsewhere + board.work(horse) == paper.busiest(at, horse)
      }

      // A change takes off only the rides that it's about, and does no work on another day.
      is_changed_day = at == offset and change is not :limit | :lame | :sound | :tire
      for it in staying.rides[at] {
        may_go = match change {
          :lame | :tire => it.horse == target.horse
          :give | :edit_lesson | :dismount | :did_not_ride =>
            is_changed_day and it.seat.lesson == target.seat.lesson
          else => false
        }

        expect may_go or board.rides.has(it)
      }

      expect is_changed_day or Set.of(board.day.ridden()) == Set.of(before[at].day.ridden())

      // A ride that's still remembered wouldn't fit, even without those that came back on later
      // days.
      var earlier = copy paper
      for later in at + 1..day_count {
        if later != offset or change is not :give | :fill | :copy_day | :edit_lesson {
          earlier.rides[later].retain(it => before[later].rides.has(it))
        }
      }

      for it in school.plan_on(from_today(at)).chosen_or_held() {
        if board.waiting().has(it.seat) { expect not earlier.fits(at, it) }
      }
    }
  }
}
