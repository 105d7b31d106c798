// A small yard for the rules' tests. At first every horse suits every rider and every saddle fits
// every back, so a test changes just what it's about.
import time { Date }
import ./day { Day, Ride, Seat }
import ./lesson { Activity, Length, Lesson, LessonId, Start }
import ./yard { Horse, HorseId, Rider, RiderId, Saddle, SaddleId, Yard }

pub const pip = HorseId(1)
pub const fern = HorseId(2)
pub const moss = HorseId(3)
pub const oak = HorseId(4)

pub const ann = RiderId(1)
pub const ben = RiderId(2)
pub const cat = RiderId(3)
pub const dev = RiderId(4)

pub const red = SaddleId(1)
pub const blue = SaddleId(2)
pub const green = SaddleId(3)
pub const tan = SaddleId(4)

// This is an hour of walking at 09:00, for all four riders.
pub const morning = LessonId(1)

// This is a Friday.
pub const today = Date { year: 2027, month: 1, day: 8 }

pub fn from_today(days: Int) -> Date { Date.from_day_number(today.day_number() + days) }

pub fn friday() -> Day {
  var yard = Yard {}
  for (id, name) in [(pip, "Pip"), (fern, "Fern"), (moss, "Moss"), (oak, "Oak")] {
    yard.horses[id] = Horse {
      name,
      coat: :bay,
      temperament: :steady,
      carrying_limit: 70.0,
      allowance: 300,
      rest_minutes: 30,
      jumps: true,
    }
  }

  for (id, name) in [(ann, "Ann"), (ben, "Ben"), (cat, "Cat"), (dev, "Dev")] {
    yard.riders[id] = Rider { name, weight: 50.0, level: :novice }
  }

  for (id, name) in [(red, "Red"), (blue, "Blue"), (green, "Green"), (tan, "Tan")] {
    yard.saddles[id] = Saddle { name, weight: 6.0, fits: [pip, fern, moss, oak] }
  }

  var day = Day { date: today, yard, lessons: Map() }
  _ = add_lesson(edit day, 9 * 60)
  day
}

pub fn add_lesson(
  edit day: Day,
  start: Start,
  minutes: Length = 60,
  activity: Activity = :walking,
) -> LessonId {
  id = LessonId(day.lessons.size + 1)
  day.lessons[id] = Lesson {
    title: "Group",
    start,
    minutes,
    activity,
    riders: [ann, ben, cat, dev],
  }

  id
}

pub fn seat(lesson: LessonId, rider: RiderId) -> Seat { Seat { lesson, rider } }

pub fn ride(lesson: LessonId, rider: RiderId, horse: HorseId, saddle: SaddleId) -> Ride {
  Ride { seat: Seat { lesson, rider }, horse, saddle }
}
