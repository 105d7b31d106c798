// A busy day at a large school: thirty horses, and sixteen lessons of seven, two at a time.
import random
import ./day { Day }
import ./lesson { Activity, Lesson, LessonId }
import ./small_yard { today }
import ./yard { Horse, HorseId, Kilos, Level, Rider, RiderId, Saddle, SaddleId, Temperament, Yard }

pub fn busy_day(seed: u64) -> Day {
  var dice = random.new(seed)
  var day = Day { date: today, yard: Yard {}, lessons: Map() }
  for n in 0..30 {
    day.yard.horses[HorseId(n)] = Horse {
      name: "Horse {n}",
      coat: :bay,
      temperament: Temperament.all[max(0, dice.below(6) - 2)],  // Half of them are steady.
      carrying_limit: Kilos.units(550 + dice.below(500)),
      allowance: 480,
      rest_minutes: 15,
      jumps: dice.below(4) > 0,
    }
  }

  for n in 0..30 {
    var fits: List<HorseId> = [HorseId(n)]
    for _ in 0..6 { fits.push(HorseId(dice.below(30))) }
    weight = Kilos.units(40 + dice.below(40))
    day.yard.saddles[SaddleId(n)] = Saddle { name: "Saddle {n}", weight, fits }
  }

  for n in 0..16 {
    riders = List.filled_by(7, at => RiderId(n * 7 + at))
    for id in riders {
      weight = Kilos.units(250 + dice.below(600))
      level = Level.all[dice.below(4)]
      day.yard.riders[id] = Rider { name: "Rider {Int(id)}", weight, level }
    }

    day.lessons[LessonId(n)] = Lesson {
      title: "Lesson {n}",
      start: 10 * 60 + (n / 2) * 70,
      minutes: 45,
      activity: Activity.all[dice.below(4)],
      riders,
    }
  }

  day
}
