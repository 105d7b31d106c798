import ./small_yard {
  add_lesson, ann, ben, blue, cat, dev, fern, friday, green, morning, moss, pip, red, ride, seat,
}

const ann_on_pip = ride(morning, ann, pip, red)
const ben_on_fern = ride(morning, ben, fern, blue)

test "a ride that the rules no longer allow is left off, and its rider waits" {
  var day = friday()
  day.yard.riders[ann].weight = 65.0
  board = Board(day, [ann_on_pip, ben_on_fern])
  expect board.rides == [ben_on_fern]
  expect board.waiting() == [seat(morning, ann), seat(morning, cat), seat(morning, dev)]
}

test "of two rides that want one saddle, the first stays" {
  expect Board(friday(), [ann_on_pip, ride(morning, ben, fern, red)]).rides == [ann_on_pip]
}

test "a ride is left off once its rider has left the lesson, or its saddle is gone" {
  var day = friday()
  day.lessons[morning].riders = [ben]
  day.yard.saddles.swap_remove(blue)
  expect Board(day, [ann_on_pip, ben_on_fern]).rides.is_empty()
}

test "two riders can swap horses in one step, though neither can go first" {
  board = Board(friday(), [ann_on_pip, ben_on_fern])
  swap = [ride(morning, ann, fern, blue), ride(morning, ben, pip, red)]
  expect board.after(swap[..1]) is none and board.after(swap[1..]) is none
  expect board.after(swap) is some(swapped) and swapped.rides == swap
}

test "a horse's work adds up over its own lessons" {
  var day = friday()
  poles = add_lesson(edit day, 12 * 60, minutes: 45, activity: :poles)
  board = Board(day, [ann_on_pip, ben_on_fern, ride(poles, cat, pip, green)])
  expect [pip, fern, moss].map(horse => board.work(horse)) == [195, 60, 0]
}

test "another lesson has begun from its first minute, whether it's before, with or after this one" {
  start = each(8 * 60, 9 * 60, 9 * 60 + 30)
  var day = friday()
  other = ride(add_lesson(edit day, start), cat, moss, green)
  board = Board(day, [ben_on_fern, other])
  expect board.begun_in_other_lessons(seat(morning, ann), start - 1).is_empty()
  expect board.begun_in_other_lessons(seat(morning, ann), start) == [other]
}
