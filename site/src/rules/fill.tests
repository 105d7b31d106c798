import ./picks { WidePicks, picked }
import ./small_yard {
  add_lesson, ann, ben, blue, cat, dev, fern, friday, morning, moss, oak, pip, red, ride, seat,
}
import ./yard { HorseId, Temperament }

test "everyone is mounted, though the first rider's favourite is the beginner's only horse" {
  var day = friday()
  day.yard.riders[ann].favourite = pip
  day.yard.riders[dev].level = :beginner
  for horse in [fern, moss, oak] { day.yard.horses[horse].temperament = :willing }
  rides = fill(Board(day, []))
  expect rides.size == 4 and rides.has(ride(morning, dev, pip, red))
}

test "a horse that the manager has chosen stays put, even if someone else goes without" {
  var day = friday()
  day.yard.riders[dev].level = :beginner
  for horse in [fern, moss, oak] { day.yard.horses[horse].temperament = :willing }
  rides = fill(Board(day, [ride(morning, ann, pip, blue)]))
  expect rides.map(it => it.seat) == [seat(morning, ben), seat(morning, cat)]
}

test "an earlier pick is changed to make room for a later rider" {
  var day = friday()
  day.lessons[morning].riders = [ann, ben]
  day.yard.saddles.retain((id, _) => id == red or id == blue)
  day.yard.saddles[red].fits = [pip, fern]
  day.yard.saddles[blue].fits = [pip]
  expect fill(Board(day, [])).map(it => (it.horse, it.saddle)).sorted()
    == [(pip, blue), (fern, red)]
}

test "someone is mounted whenever a horse and a saddle are free for them" (
  horses: [(Temperament, Bool); 4],
  chosen: [WidePicks; 12],
) {
  var day = friday()
  _ = add_lesson(edit day, 10 * 60 + 5, activity: :flatwork)
  _ = add_lesson(edit day, 12 * 60, activity: :jumping)
  for at, (temperament, jumps) in horses {
    day.yard.horses[HorseId(at + 1)].temperament = temperament
    day.yard.horses[HorseId(at + 1)].jumps = jumps
  }

  board = Board(day, chosen.map(picked))
  has_room = board.waiting().any(needy => day.yard.horses.any((horse, _) => {
    day.yard.saddles.any(
      (saddle, _) => board.after([Ride { seat: needy, horse, saddle }]) is not none
    )
  }))

  expect fill(board).is_empty() != has_room
}
