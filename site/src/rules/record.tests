import ./picks { Pick, Picks, picked }
import ./plan { Plan }
import ./school { School }
import ./small_yard { add_lesson, friday, today }

type Change = give | dismount | did_not_ride | lame | sound | tired | fresh | remove_saddle | fill

fn Change.make(self, edit school: School, target: Ride) {
  match self {
    :give => if school.board_on(today).after([target]) is not none {
      school.make_moves(today, [target])
    }
    :dismount => school.dismount(today, target.seat)
    :did_not_ride => school.did_not_ride(today, target.seat.lesson, target.horse)
    :lame => school.yard.mark_lame(target.horse, today)
    :sound => school.yard.mark_sound(target.horse, today)
    :tired => school.yard.horses[target.horse].allowance = 100
    :fresh => school.yard.horses[target.horse].allowance = 300
    :remove_saddle => school.remove_saddle(target.saddle)
    :fill => _ = school.find_horses(today)
  }
}

// What a groom would write down, who watched the board all day.
type Diary { worked: Set<(LessonId, HorseId)> = Set(), ridden: Set<Ride> = Set() }

fn Diary.watch(edit self, lessons: Map<LessonId, Lesson>, rides: [Ride], minute: Int) {
  for it in rides {
    lesson = lessons[it.seat.lesson]
    if lesson.start <= minute { @worked.add((it.seat.lesson, it.horse)) }
    if lesson.start + lesson.minutes <= minute { @ridden.add(it) }
  }
}

test "through any day of changes, the record agrees with a diary" (
  chosen: [Picks; 12],
  changes: [(Pick, Change, Picks); 16],
) {
  var day = friday()
  _ = add_lesson(edit day, 9 * 60 + 45, activity: :flatwork)
  _ = add_lesson(edit day, 11 * 60 + 15, activity: :poles)
  plan = Plan { lessons: day.lessons, chosen: chosen.map(picked) }
  var school = School { yard: day.yard, plans: Map.of_pairs([(today, plan)]) }
  var diary = Diary {}, minute = 8 * 60 + 45
  for (pause, change, picks) in changes {
    last_seen = school.board_at(today, minute).all_rides()
    minute += (pause - 1) * 15
    diary.watch(day.lessons, last_seen, minute)

    target = picked(picks)
    _ = school.change(Now { date: today, minute }, :day(today), it => change.make(edit it, target))
    if change == :did_not_ride {
      diary.worked.swap_remove((target.seat.lesson, target.horse))
      diary.ridden.retain(it => it.seat.lesson != target.seat.lesson or it.horse != target.horse)
    }

    // Only a horse that's given by hand can join a lesson that's over.
    board = school.board_at(today, minute)
    by_hand = board.all_rides().filter(it => change == :give and it == target)
    diary.watch(day.lessons, board.rides + by_hand, minute)
    expect Set.of(board.day.ridden()) == diary.ridden

    all_day = Set.of(diary.worked.keys() + board.rides.map(it => (it.seat.lesson, it.horse))).keys()
    for horse, _ in day.yard.horses {
      expect board.work(horse)
        == all_day.filter(it => it.1 == horse).sum(it => day.lessons[it.0].points())
    }
  }
}
