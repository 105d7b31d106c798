// Whatever has been removed, the whole page still draws.
import json
import test_tabs { BrowserTab, css, open_tab }
import ../rules/plan { Plan }
import ../rules/record { Now }
import ../rules/school { School, change_nothing }
import ../rules/small_yard {
  add_lesson, ann, ben, blue, cat, dev, fern, friday, green, morning, moss, oak, pip, red, ride,
  tan,
}
import ./steps { go_to, march, mark_lame, save_school }

with test_tabs

// At 09:00 Ann has ridden Pip, in a lesson that overlaps one and ends five minutes before another.
// That stands in the way of the remembered rides, by its rider, its horse and its saddle.
fn crowded_school() -> School {
  var day = friday()
  day.lessons[morning].start = 8 * 60
  (overlapping, next) = (add_lesson(edit day, 8 * 60 + 30), add_lesson(edit day, 9 * 60 + 5))
  day.yard.horses[pip].rest_minutes = 5
  day.yard.saddles[red].fits = [pip, fern]
  day.yard.saddles[blue].fits = [pip]
  day.yard.saddles[green].fits = [moss, oak]
  day.yard.saddles[tan].fits = [oak]
  chosen = [
    ride(morning, ann, pip, red),
    ride(overlapping, ann, moss, green),
    ride(overlapping, ben, fern, red),
    ride(overlapping, cat, pip, blue),
    ride(overlapping, dev, oak, tan),
    ride(next, ben, pip, blue),
  ]
  School {
    yard: day.yard,
    plans: Map.of_pairs([(march(1), Plan { lessons: day.lessons, chosen })]),
  }
}

// A panic in anything that's drawn fails the test by itself.
fn open_everything(tab: BrowserTab, school: School) {
  for lesson in 1..=3 {
    card = ".lesson:nth-of-type({lesson})"
    for row in 1..=tab.count(css("{card} .seat")) {
      tab.click(css("{card} li:nth-child({row}) .seat"))
      expect not tab.screen().contains("Unknown")
      tab.click("Close")
    }
  }

  for _, horse in school.yard.horses {
    mark_lame(tab, horse.name)
    tab.click("Undo")
  }

  for screen in ["Week", "Yard list", "Horses", "Riders", "Saddles"] {
    go_to(tab, screen)
    expect not tab.screen().contains("Unknown")
  }
}

test "whatever is removed, every screen and dialog draws, with each rider's row and ridden ride" {
  set_time_limit(120s)
  var school = crowded_school()

  // If the clock has been put back since, a ridden ride is in a lesson that isn't over.
  change_nothing(edit school, Now { date: march(1), minute: each(9 * 60, 9 * 60 + 30) })
  before = school.board_at(march(1), 9 * 60).day
  gone = before.ridden().last() else panic("Ann has ridden, at least")
  if each(false, true) { school.remove_rider(gone.seat.rider) }
  if each(false, true) { school.remove_horse(gone.horse) }
  if each(false, true) { school.remove_saddle(gone.saddle) }

  tab = open_tab("/")
  save_school(tab, school)
  for id, lesson in school.plans[march(1)].lessons {
    rows = tab.texts(css(".lesson:nth-of-type({Int(id)}) .seat"))
    for rider in lesson.riders {
      expect rows.any(row => row.starts_with(before.yard.riders[rider].name))
    }

    for it in before.ridden().filter(it => it.seat.lesson == id) {
      mount = "{before.horse(it).name} {before.saddle(it).name}"
      expect rows.any(row => row.starts_with(before.rider(it).name) and row.ends_with(mount))
    }
  }

  open_everything(tab, school)
}
