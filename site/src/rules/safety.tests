import ./seven_days { SevenDays }
import ./small_yard { add_lesson, ann, ben, blue, fern, friday, morning, pip, red, ride }
import ./yard { Level, Temperament }

const ann_on_pip = ride(morning, ann, pip, red)

test "the saddle counts toward the carrying limit" {
  var day = friday()
  day.yard.riders[ann].weight = 64.0
  day.yard.saddles[blue].weight = 6.1
  expect obstacle(day, [], ann_on_pip) is none
  expect obstacle(day, [], ride(morning, ann, pip, blue)) == :too_heavy
}

test "each level of rider may have one more temperament than the last" {
  var day = friday(), allowed = List<Text>()
  for level in Level.all {
    var names = List<Text>()
    for temperament in Temperament.all {
      day.yard.riders[ann].level = level
      day.yard.horses[pip].temperament = temperament
      if obstacle(day, [], ann_on_pip) is none { names.push(temperament.name) }
    }

    allowed.push("{level.name}: {names.join(" ")}")
  }

  expect allowed == [
    "beginner: steady",
    "novice: steady willing",
    "intermediate: steady willing forward",
    "advanced: steady willing forward sharp",
  ]
}

test "a horse doesn't work when it's lame or on its day off" {
  var day = friday()
  day.yard.horses[pip].day_off = :thursday
  expect obstacle(day, [], ann_on_pip) is none
  day.yard.horses[pip].day_off = :friday
  expect obstacle(day, [], ann_on_pip) == :day_off
  day.yard.mark_lame(pip, day.date)
  expect obstacle(day, [], ann_on_pip) == :lame
}

test "a saddle has to fit, and only a horse that jumps may jump" {
  var day = friday()
  jumping = add_lesson(edit day, 14 * 60, activity: :jumping)
  day.yard.saddles[blue].fits = [fern]
  day.yard.horses[pip].jumps = false
  expect obstacle(day, [], ride(morning, ann, pip, blue)) == :no_fitting_saddle
  expect obstacle(day, [], ride(jumping, ann, pip, red)) == :does_not_jump
}

test "a horse gets its whole rest, whichever lesson was filled first" {
  var day = friday()
  too_soon = ride(add_lesson(edit day, 10 * 60 + 29), ben, pip, red)
  rested = ride(add_lesson(edit day, 10 * 60 + 30), ben, pip, red)
  expect obstacle(day, [ann_on_pip], ride(morning, ben, pip, blue)) == :horse_busy(ann_on_pip)
  expect obstacle(day, [ann_on_pip], too_soon) == :horse_resting(ann_on_pip)
  expect obstacle(day, [too_soon], ann_on_pip) == :horse_resting(too_soon)
  expect obstacle(day, [ann_on_pip], rested) is none
}

test "a saddle needs ten minutes to change backs, and none to stay on one" {
  var day = friday()
  day.yard.horses[pip].rest_minutes = 0
  at_once = add_lesson(edit day, 10 * 60)
  too_soon = add_lesson(edit day, 10 * 60 + 9)
  in_time = add_lesson(edit day, 10 * 60 + 10)
  expect obstacle(day, [ann_on_pip], ride(morning, ben, fern, red)) == :saddle_busy(ann_on_pip)
  expect obstacle(day, [ann_on_pip], ride(too_soon, ben, fern, red)) == :saddle_busy(ann_on_pip)
  expect obstacle(day, [ann_on_pip], ride(in_time, ben, fern, red)) is none
  expect obstacle(day, [ann_on_pip], ride(at_once, ben, pip, red)) is none
}

test "an hour of walking and one of jumping use exactly 300 points" {
  var day = friday()
  jump = ride(add_lesson(edit day, 14 * 60, activity: :jumping), ben, pip, red)
  expect obstacle(day, [ann_on_pip], jump) is none
  day.yard.horses[pip].allowance = 299
  expect obstacle(day, [ann_on_pip], jump) == :overworked
}

test "a rider can't be on two horses at once" {
  var day = friday()
  overlapping = add_lesson(edit day, 9 * 60 + 30)
  expect obstacle(day, [ann_on_pip], ride(overlapping, ann, fern, blue)) == :rider_busy(ann_on_pip)
}

test "a horse needs ten minutes to change saddles, however short its rest" {
  var day = friday()
  day.yard.horses[pip].rest_minutes = 0
  too_soon = ride(add_lesson(edit day, 10 * 60 + 9), ben, pip, blue)
  in_time = ride(add_lesson(edit day, 10 * 60 + 10), ben, pip, blue)
  expect obstacle(day, [ann_on_pip], too_soon) == :in_another_saddle(ann_on_pip)
  expect obstacle(day, [ann_on_pip], in_time) is none
}

const pip_left = Work { lesson: morning, horse: pip, rest: 30 }

test "a horse that left a lesson gets its rest after the end, even if its rest is then shortened" {
  (rest, rested_at) = each((0, 630), (30, 630), (45, 645))
  var day = friday()
  day.record.work = [pip_left]
  day.yard.horses[pip].rest_minutes = rest
  too_soon = ride(add_lesson(edit day, rested_at - 1), ben, pip, red)
  rested = ride(add_lesson(edit day, rested_at), ben, pip, red)
  expect obstacle(day, [], too_soon) == :has_worked(pip_left)
  expect obstacle(day, [], rested) is none
}

test "a horse that left a lesson counts all of it once, whether or not it comes back" {
  var day = friday()
  day.record.work = [pip_left]
  day.yard.horses[pip].allowance = 60
  noon = add_lesson(edit day, 12 * 60, minutes: 10)
  expect day.work([], pip) == 60 and day.work([ann_on_pip], pip) == 60
  expect obstacle(day, [], ann_on_pip) is none
  expect obstacle(day, [], ride(noon, ann, pip, red)) == :overworked
}

test "a ridden ride keeps its rider, its horse and its saddle from any other" {
  var day = friday()
  day.record.work = [Work { ..pip_left, ridden: (ann, red) }]
  expect obstacle(day, [], ride(morning, ann, fern, blue)) == :rider_busy(ann_on_pip)
  expect obstacle(day, [], ride(morning, ben, pip, blue)) == :horse_busy(ann_on_pip)
  expect obstacle(day, [], ride(morning, ben, fern, red)) == :saddle_busy(ann_on_pip)
  expect obstacle(day, [], ride(morning, ben, fern, blue)) is none
}

test "the seven-day limit holds beside the allowance, and may be reached exactly" {
  var day = friday()
  day.seven_days[pip] = SevenDays { limit: 500, counted_elsewhere: 440 }
  expect obstacle(day, [], ann_on_pip) is none
  day.seven_days[pip].counted_elsewhere = 441
  expect obstacle(day, [], ann_on_pip) == :over_seven_day_limit
  day.yard.horses[pip].allowance = 59
  expect obstacle(day, [], ann_on_pip) == :overworked
}
