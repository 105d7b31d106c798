// A made-up school for a first visit, with most of one day planned.
import time { Date }
import ./day { Ride, Seat }
import ./lesson { Activity, Length, Lesson, LessonId, Start }
import ./plan { Plan }
import ./school { School }
import ./yard {
  Allowance, Coat, Horse, HorseId, Level, RestMinutes, Rider, RiderId, Saddle, SaddleId,
  Temperament, Weight, Yard, weekday_of,
}

table SampleHorse | label: Str | coat: Coat | temperament: Temperament | limit: Weight
    | allowance: Allowance | rest: RestMinutes {
  bramble | "Bramble" | :bay      | :steady  | 85.0 | 360 | 20
  clover  | "Clover"  | :dun      | :steady  | 65.0 | 300 | 20
  domino  | "Domino"  | :piebald  | :steady  | 95.0 | 360 | 20
  fern    | "Fern"    | :chestnut | :willing | 70.0 | 400 | 30
  juniper | "Juniper" | :roan     | :willing | 80.0 | 400 | 30
  maple   | "Maple"   | :chestnut | :forward | 75.0 | 420 | 30
  otter   | "Otter"   | :dun      | :forward | 85.0 | 420 | 30
  pip     | "Pip"     | :grey     | :steady  | 45.0 | 300 | 15
  raven   | "Raven"   | :black    | :sharp   | 90.0 | 400 | 45
  toffee  | "Toffee"  | :palomino | :steady  | 55.0 | 300 | 15
}

table SampleSaddle | label: Str  | weight: Weight | fits: [SampleHorse] {
  pony_cub         | "Pony cub"  | 3.5            | [:pip, :toffee]
  pony_gp          | "Pony GP"   | 4.5            | [:clover, :pip, :toffee]
  wide_cob         | "Wide cob"  | 7.5            | [:bramble, :domino]
  light_cob        | "Light cob" | 5.0            | [:bramble, :clover, :domino, :juniper]
  brown_gp         | "Brown GP"  | 6.5            | [:fern, :juniper, :maple]
  black_gp         | "Black GP"  | 7.0            | [:juniper, :otter, :raven]
  tan_jump         | "Tan jump"  | 5.5            | [:fern, :maple, :otter]
  event            | "Event"     | 5.0            | [:otter, :raven]
}

table SampleRider | label: Str     | weight: Weight | level: Level {
  arlo            | "Arlo Reid"    | 31.0           | :beginner
  callum          | "Callum Frost" | 63.0           | :intermediate
  elsie           | "Elsie Tran"   | 58.0           | :advanced
  freya           | "Freya Lund"   | 52.0           | :intermediate
  helen           | "Helen Marsh"  | 72.0           | :beginner
  ines            | "Ines Costa"   | 56.0           | :novice
  marcus          | "Marcus Obi"   | 71.0           | :novice
  mia             | "Mia Novak"    | 34.0           | :novice
  noor            | "Noor Aziz"    | 38.0           | :beginner
  poppy           | "Poppy Hale"   | 24.0           | :beginner
  priya           | "Priya Nair"   | 61.0           | :intermediate
  ruby            | "Ruby Quinn"   | 44.0           | :novice
  theo            | "Theo Baker"   | 42.0           | :beginner
  tomas           | "Tomas Berg"   | 78.0           | :advanced
  yusuf           | "Yusuf Kaya"   | 66.0           | :novice
  zara            | "Zara Ellis"   | 29.0           | :beginner
}

table SampleLesson | title: Str        | start: Start | minutes: Length | activity: Activity {
  lead_rein        | "Lead rein"       | 9 * 60       | 45              | :walking
  improvers        | "Adult improvers" | 10 * 60 + 30 | 60              | :flatwork
  pole_clinic      | "Pole clinic"     | 12 * 60 + 30 | 45              | :poles
  show_jumping     | "Show jumping"    | 14 * 60 + 30 | 60              | :jumping
  pony_club        | "Pony club"       | 16 * 60      | 45              | :flatwork
}

// Three of the riders have no horse yet, so that there's something to do.
const bookings: List<(SampleLesson, SampleRider, (SampleHorse, SampleSaddle)?)> = [
  (:lead_rein, :poppy, (:pip, :pony_cub)),
  (:lead_rein, :arlo, (:toffee, :pony_gp)),
  (:lead_rein, :noor, (:bramble, :light_cob)),
  (:improvers, :helen, (:bramble, :light_cob)),
  (:improvers, :marcus, (:domino, :wide_cob)),
  (:improvers, :priya, (:juniper, :black_gp)),
  (:improvers, :ines, (:fern, :brown_gp)),
  (:pole_clinic, :freya, (:maple, :brown_gp)),
  (:pole_clinic, :tomas, (:raven, :event)),
  (:pole_clinic, :yusuf, (:juniper, :black_gp)),
  (:show_jumping, :tomas, (:raven, :event)),
  (:show_jumping, :elsie, (:otter, :tan_jump)),
  (:show_jumping, :callum, none),
  (:pony_club, :mia, (:pip, :pony_cub)),
  (:pony_club, :theo, (:toffee, :pony_gp)),
  (:pony_club, :zara, none),
  (:pony_club, :ruby, none),
]

fn SampleHorse.id(self) -> HorseId { HorseId(Int(self)) }
fn SampleSaddle.id(self) -> SaddleId { SaddleId(Int(self)) }
fn SampleRider.id(self) -> RiderId { RiderId(Int(self)) }
fn SampleLesson.id(self) -> LessonId { LessonId(Int(self)) }

pub fn sample_school(today: Date) -> School {
  School {
    yard: sample_yard(today),
    plans: Map.of_pairs([(today, sample_plan())]),
    is_sample: true,
  }
}

fn sample_yard(today: Date) -> Yard {
  var yard = Yard {}
  for row in SampleHorse.all {
    yard.horses[row.id()] = Horse {
      name: row.label,
      coat: row.coat,
      temperament: row.temperament,
      carrying_limit: row.limit,
      allowance: row.allowance,
      rest_minutes: row.rest,
      jumps: row is not :bramble | :domino,
      day_off: if row == :clover { weekday_of(today) } else { none },
    }
  }

  for row in SampleSaddle.all {
    fits = row.fits.map(horse => horse.id())
    yard.saddles[row.id()] = Saddle { name: row.label, weight: row.weight, fits }
  }

  for row in SampleRider.all {
    yard.riders[row.id()] = Rider { name: row.label, weight: row.weight, level: row.level }
  }

  yard.riders[SampleRider.ruby.id()].favourite = SampleHorse.fern.id()
  yard
}

fn sample_plan() -> Plan {
  var plan = Plan {}
  for row in SampleLesson.all {
    plan.lessons[row.id()] = Lesson {
      title: row.title,
      start: row.start,
      minutes: row.minutes,
      activity: row.activity,
      riders: [],
    }
  }

  for (lesson, rider, mount) in bookings {
    plan.lessons[lesson.id()].riders.push(rider.id())
    (horse, saddle) = mount else continue
    seat = Seat { lesson: lesson.id(), rider: rider.id() }
    plan.chosen.push(Ride { seat, horse: horse.id(), saddle: saddle.id() })
  }

  plan
}

test "every ride of the sample is allowed, whichever day it's opened on" (today: Date) {
  board = sample_school(today).board_on(today)
  expect board.rides.size == 14 and board.waiting().size == 3
}
