import ./fill { fill }
import ./large_yard { busy_day }
import ./lesson { LessonId }
import ./picks { WidePick, WidePicks, picked }
import ./seven_days { SevenDays }
import ./small_yard {
  add_lesson, ann, ben, blue, cat, dev, fern, friday, green, morning, moss, oak, pip, red, ride,
  seat, tan,
}
import ./yard { HorseId, Level, RiderId, Saddle, SaddleId, Temperament }

// Each rider is a level above the last, and each horse a step sharper, with a saddle of its own.
fn ladder() -> Day {
  var day = friday()
  for step in 0..4 {
    day.yard.riders[RiderId(step + 1)].level = Level.all[step]
    day.yard.horses[HorseId(step + 1)].temperament = Temperament.all[step]
    day.yard.saddles[SaddleId(step + 1)].fits = [HorseId(step + 1)]
  }

  day
}

test "a free horse is offered before one that someone has to give up" {
  board = Board(ladder(), [ride(morning, dev, fern, blue)])
  expect suggest(board, seat(morning, ben), 3) == [
    [ride(morning, ben, pip, red)],
    [ride(morning, ben, fern, blue), ride(morning, dev, oak, tan)],
  ]
}

test "two riders move up, to free the one steady horse for a beginner" {
  board = Board(ladder(), [ride(morning, ben, pip, red), ride(morning, cat, fern, blue)])
  expect suggest(board, seat(morning, ann), 3) == [
    [ride(morning, ann, pip, red), ride(morning, ben, fern, blue), ride(morning, cat, moss, green)],
  ]
  expect suggest(board, seat(morning, ann), 3, pinned: board.rides[1..]).is_empty()
}

test "nothing is offered if the only free horses are above everyone's level" {
  var day = ladder()
  day.yard.mark_lame(fern, day.date)
  expect suggest(Board(day, [ride(morning, ben, pip, red)]), seat(morning, ann), 3).is_empty()
}

test "a later rider gives a horse up, so that it keeps its rest" {
  var day = ladder()
  next = add_lesson(edit day, 10 * 60 + 15)
  expect suggest(Board(day, [ride(next, ben, pip, red)]), seat(morning, ann), 3)
    == [[ride(morning, ann, pip, red), ride(next, ben, fern, blue)]]
}

test "a horse is let off its jumping, so that it has the allowance for a walk" {
  var day = ladder()
  jumping = add_lesson(edit day, 15 * 60, minutes: 70, activity: :jumping)
  expect suggest(Board(day, [ride(jumping, ben, pip, red)]), seat(morning, ann), 3)
    == [[ride(morning, ann, pip, red), ride(jumping, ben, fern, blue)]]
}

test "a horse is let off another of the day's lessons, so that it keeps its seven-day limit" {
  var day = ladder()
  day.seven_days[pip] = SevenDays { limit: 500, counted_elsewhere: 440 }
  later = add_lesson(edit day, 15 * 60)
  expect suggest(Board(day, [ride(later, ben, pip, red)]), seat(morning, ann), 3)
    == [[ride(morning, ann, pip, red), ride(later, ben, fern, blue)]]
}

test "a rider who only has to give up a saddle keeps their horse" {
  var day = ladder()
  day.yard.saddles[red].fits = [pip, fern]
  expect suggest(Board(day, [ride(morning, dev, fern, red)]), seat(morning, ann), 3)
    == [[ride(morning, ann, pip, red), ride(morning, dev, fern, blue)]]
}

// Tries every horse and saddle for each of the seats in turn. The horses of the rides in `begun`
// have to end up in those lessons.
fn can_mount(day: Day, rides: [Ride], seats: [Seat], begun: [Ride]) -> Bool {
  next = seats.first() else return begun.all(
    done => rides.any(it => (it.horse, it.seat.lesson) == (done.horse, done.seat.lesson))
  )
  day.yard.horses.any((horse, _) => day.yard.saddles.any((saddle, _) => {
    tried = Ride { seat: next, horse, saddle }
    obstacle(day, rides, tried) is none and can_mount(day, rides + [tried], seats[1..], begun)
  }))
}

// Tries taking every one or two other riders off their horses.
fn fewest_moves(board: Board, needy: Seat, pinned: [Ride] = [], begun: [Ride] = []) -> Int? {
  if can_mount(board.day, board.rides, [needy], begun) { return 1 }

  var counts = List<Int>()
  for a in board.rides {
    for b in board.rides {
      if pinned.has(a) or pinned.has(b) { continue }
      seats = Set.of([needy, a.seat, b.seat]).keys()
      staying = board.rides.filter(other => other != a and other != b)
      if can_mount(board.day, staying, seats, begun) { counts.push(seats.size) }
    }
  }

  counts.min()
}

test "the first chain is as short as any that brute force finds" (
  fits: [(WidePick, WidePick); 3],
  chosen: [WidePicks; 40],
  pinned_lesson: WidePick,
  tireless: WidePick?,
  limited: (WidePick, WidePick)?,
) {
  var day = ladder()
  if tireless is some(horse) { day.yard.horses[HorseId(horse)].rest_minutes = 0 }
  if limited is some((horse, hours)) {
    day.seven_days[HorseId(horse)] = SevenDays { limit: 500, counted_elsewhere: 500 - hours * 60 }
  }

  _ = add_lesson(edit day, 10 * 60 + 5, activity: :flatwork)
  _ = add_lesson(edit day, 11 * 60 + 20, activity: :poles)
  for (saddle, horse) in fits {
    day.yard.saddles[SaddleId(saddle)].set_fit(HorseId(horse), true)
  }

  board = Board(day, chosen.map(picked))
  pinned = board.rides.filter(it => it.seat.lesson == LessonId(pinned_lesson))
  for needy in board.waiting() {
    expect suggest(board, needy, 1).first()?.size == fewest_moves(board, needy)
    expect suggest(board, needy, 1, pinned: pinned).first()?.size
      == fewest_moves(board, needy, pinned: pinned)

    now = day.lessons[needy.lesson].start
    begun = board.rides.filter(it => day.lesson(it).start <= now)
    earlier = begun.filter(it => it.seat.lesson != needy.lesson)
    expect suggest(board, needy, 1, now: now).first()?.size
      == fewest_moves(board, needy, pinned: earlier, begun: begun)

    // Recording the work that has been done by then loses no chain, and adds none.
    unfinished = board.rides.filter(it => now < day.lesson(it).end())
    recorded = Board(Day { ..day, record: board.record_at(now) }, unfinished)
    expect suggest(recorded, needy, 1, now: now).first()?.size
      == suggest(board, needy, 1, now: now).first()?.size
  }
}

// Thirty-one riders want thirty horses, and every saddle fits every back.
fn overbooked() -> (Day, List<Ride>) {
  var day = friday(), rides = List<Ride>()
  horses = List.filled_by(30, n => HorseId(n + 1))
  for n in 1..=31 {
    day.yard.riders[RiderId(n)] = day.yard.riders[ann]
    day.yard.saddles[SaddleId(n)] = Saddle { name: "Any", weight: 6.0, fits: copy horses }
    if n > 4 { day.lessons[morning].riders.push(RiderId(n)) }
    if n <= 30 {
      day.yard.horses[HorseId(n)] = day.yard.horses[pip]
      rides.push(ride(morning, RiderId(n), HorseId(n), SaddleId(n)))
    }
  }

  (day, rides)
}

test "a search ends when thirty-one riders want thirty horses, and every swap looks possible" {
  (day, rides) = overbooked()
  expect suggest(Board(day, rides), seat(morning, RiderId(31)), 3).is_empty()
}

test "of thirty riders, it finds the only one who can move up to a spare horse" {
  (crowded, rides) = overbooked()
  var day = crowded
  spare = HorseId(31)
  day.yard.horses[spare] = day.yard.horses[pip]
  day.yard.horses[spare].temperament = :sharp
  day.yard.saddles[SaddleId(31)].fits.push(spare)
  day.yard.riders[RiderId(30)].level = :advanced
  chains = suggest(Board(day, rides), seat(morning, RiderId(31)), 1)
  expect chains.map(chain => chain.map(move => move.horse)) == [[HorseId(30), spare]]
}

test "on a large school's busy day, the limit on checks costs no rider their replacement" {
  set_time_limit(120s)
  var day = busy_day(u64(each(0..10)))
  rides = fill(Board(day, []))
  for horse in 0..2 { day.yard.mark_lame(HorseId(horse), day.date) }

  board = Board(day, rides)
  for needy in board.waiting() {
    expect suggest(board, needy, 1) == suggest(board, needy, 1, checks: 1 << 50)
  }
}
