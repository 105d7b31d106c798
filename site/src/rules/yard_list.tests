import ./small_yard { add_lesson, ann, ben, blue, cat, fern, friday, morning, pip, red, ride }
import ./yard { Weight }

fn lines(board: Board) -> List<Text> {
  yard_list(board).flat_map(
    round => round.jobs.map(job => "{round.saddle_at} {job.horse}: {job.source}, {job.afterwards}")
  )
}

test "the yard list follows a shared saddle through the day" {
  var day = friday()
  day.yard.horses[fern].rest_minutes = 0
  late = add_lesson(edit day, 13 * 60 + 1)
  second = add_lesson(edit day, 10 * 60 + 30)
  third = add_lesson(edit day, 11 * 60 + 30)
  rides = [
    ride(third, cat, fern, red),
    ride(late, ann, pip, red),
    ride(morning, ann, pip, red),
    ride(second, ben, fern, red),
  ]
  expect lines(Board(day, rides)) == [
    "08:50 Pip: Tack room, Take it to Fern",
    "10:20 Fern: Off Pip at 10:00, Leave it on",
    "11:20 Fern: Already on, Put it away",
    "12:51 Pip: Tack room, Put it away",
  ]
}

test "the yard list names the riders who have no horse" {
  rounds = yard_list(Board(friday(), [ride(morning, ben, pip, red)]))
  expect rounds[0].waiting == ["Ann", "Cat", "Dev"]
}

type Light = Weight where it <= 64.0

test "the yard list is the same whatever the riders weigh" (mounted: Light, waiting: Weight) {
  rides = [ride(morning, ann, pip, red), ride(morning, ben, fern, blue)]
  var day = friday()
  day.yard.riders[ann].weight = mounted
  day.yard.riders[cat].weight = waiting
  expect yard_list(Board(day, rides)) == yard_list(Board(friday(), rides))
}

test "a horse stays saddled through a break of ten minutes, and no longer" {
  (gap, source) = each((10, "Already on"), (11, "Tack room"))
  var day = friday()
  day.yard.horses[pip].rest_minutes = 0
  next = add_lesson(edit day, 10 * 60 + gap)
  board = Board(day, [ride(morning, ann, pip, red), ride(next, ben, pip, red)])
  expect yard_list(board)[1].jobs[0].source == source
}

test "nobody is sent to saddle a horse that's still in a lesson" {
  var day = friday()
  day.yard.horses[pip].rest_minutes = 0
  next = add_lesson(edit day, 10 * 60)
  expect lines(Board(day, [ride(morning, ann, pip, red), ride(next, ben, pip, blue)]))
    == ["08:50 Pip: Tack room, Put it away"]
}
