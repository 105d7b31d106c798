const pip = HorseId(1)
const fern = HorseId(2)

fn january(day: Int) -> Date { Date.of(2027, 1, day) else panic("January has that day") }

fn lame_days(yard: Yard, horse: HorseId) -> List<Int> {
  [7, 8, 9, 10, 11, 12].filter(day => yard.is_lame(horse, january(day)))
}

expect [4, 8, 10].map(day => weekday_of(january(day))) == [:monday, :friday, :sunday]

test "each day of the week follows the last" (date: Date) {
  next = date.plus_days(1) else return
  expect Int(weekday_of(next)) == (Int(weekday_of(date)) + 1) % 7
}

test "a horse is lame from the day that it's marked until the day that it's sound" {
  var yard = Yard {}
  yard.mark_lame(pip, january(8))
  yard.mark_lame(fern, january(10))
  yard.mark_sound(pip, january(11))
  expect lame_days(yard, pip) == [8, 9, 10]
  expect lame_days(yard, fern) == [10, 11, 12]
}

test "a return to work that was planned earlier doesn't end a new lameness" {
  var yard = Yard {}
  yard.mark_lame(pip, january(7))
  yard.mark_sound(pip, january(12))
  yard.mark_sound(pip, january(8))
  yard.mark_lame(pip, january(10))
  expect lame_days(yard, pip) == [7, 10, 11, 12]
}

test "Mark sound ends every spell of lameness that has begun, and none that hasn't" {
  (sound_on, expected) = each((11, [8, 9, 10]), (9, [8, 10, 11, 12]))
  var yard = Yard {}
  yard.mark_lame(pip, january(10))
  yard.mark_lame(pip, january(8))
  yard.mark_sound(pip, january(sound_on))
  expect lame_days(yard, pip) == expected
}

test "a horse's saddles are replaced with it, and nothing names it once it's removed" {
  horse = Horse {
    name: "Pip",
    coat: :bay,
    temperament: :steady,
    carrying_limit: 50.0,
    allowance: 300,
    rest_minutes: 15,
    jumps: true,
  }

  var yard = Yard {}
  yard.saddles[SaddleId(1)] = Saddle { name: "Old", weight: 5.0, fits: [pip, fern] }
  yard.saddles[SaddleId(2)] = Saddle { name: "New", weight: 5.0, fits: [] }
  yard.riders[RiderId(1)] = Rider { name: "Ann", weight: 30.0, level: :novice, favourite: pip }

  yard.put_horse(pip, horse, [SaddleId(2)])
  expect yard.saddles_for(pip) == [SaddleId(2)] and yard.saddles_for(fern) == [SaddleId(1)]

  yard.remove_horse(pip)
  expect yard.horses.is_empty() and yard.saddles_for(pip).is_empty()
  expect yard.riders[RiderId(1)].favourite is none
}
