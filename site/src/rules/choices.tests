import ./small_yard {
  add_lesson, ann, ben, blue, cat, fern, friday, green, morning, moss, oak, pip, red, ride, seat,
  tan,
}

fn free_horses(board: Board) -> List<HorseId> {
  choices_for(board, seat(morning, ann)).free.map(choice => choice.horse)
}

test "the favourite comes first, then the nearest level, then the freshest horse" {
  var day = friday()
  day.yard.riders[ann].favourite = oak
  day.yard.horses[moss].temperament = :willing
  noon = add_lesson(edit day, 12 * 60)
  expect free_horses(Board(day, [ride(noon, ben, pip, red)])) == [oak, moss, fern, pip]
}

test "a horse's share is of its limit, or else of seven allowances, and isn't rounded" {
  var day = friday()
  day.yard.horses[pip].seven_day_limit = 35_000
  day.yard.horses[fern].seven_day_limit = 34_999
  day.yard.horses[oak].seven_day_limit = 100

  // Moss has used 21 of 2,100, which is a hundredth, as Pip has.
  workloads = Map.of_pairs([(pip, 350), (fern, 349), (moss, 21), (oak, 2)])
  expect choices_for(Board(day, []), seat(morning, ann), workloads: workloads).free
      .map(it => it.horse)
    == [fern, pip, moss, oak]
}

test "a rider's own horse is still free for them" {
  board = Board(friday(), [ride(morning, ann, pip, red), ride(morning, ben, fern, blue)])
  expect free_horses(board) == [pip, moss, oak]
}

test "a horse keeps the saddle that it wears, and otherwise gets the lightest unused one" {
  var day = friday()
  day.yard.saddles[blue].weight = 4.0
  day.yard.saddles[tan].weight = 5.0
  noon = add_lesson(edit day, 12 * 60)
  board = Board(day, [ride(noon, ben, pip, green), ride(noon, cat, fern, blue)])
  expect choices_for(board, seat(morning, ann)).free.map(it => (it.horse, it.saddle))
    == [(moss, tan), (oak, tan), (pip, green), (fern, blue)]
}

test "each horse that won't do has its reason" {
  var day = friday()
  day.yard.horses[fern].carrying_limit = 55.9
  day.yard.saddles[red].fits = [pip, moss]
  for saddle in [blue, green, tan] { day.yard.saddles[saddle].fits = [fern] }
  taken = ride(morning, ben, pip, red)
  expect choices_for(Board(day, [taken]), seat(morning, ann)).ruled_out == [
    RuledOut { horse: fern, reason: :too_heavy },
    RuledOut { horse: moss, reason: :saddle_busy(taken) },
    RuledOut { horse: oak, reason: :no_fitting_saddle },
    RuledOut { horse: pip, reason: :horse_busy(taken) },
  ]
}
