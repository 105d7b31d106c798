// Whatever has been removed, the whole page still draws.
import json
import test_tabs { BrowserTab, css, open_tab }
import time { Date }
import ../rules/day { Ride }
import ../rules/lesson { LessonId }
import ../rules/record { Now }
import ../rules/school { Plan, School }
import ../rules/small_yard { add_lesson, friday, ride }
import ../rules/yard { HorseId, RiderId, SaddleId }
import ./steps { go_to }

with test_tabs

const monday = Date { year: 2027, month: 3, day: 1 }

// With so few of everything, a ride that's been ridden is often in another's way.
type Pick = Int where 1 <= it <= 3
type Picks = (Pick, Pick, Pick, Pick)

fn picked(picks: Picks) -> Ride {
  ride(LessonId(picks.0), RiderId(picks.1), HorseId(picks.2), SaddleId(picks.3))
}

// At 09:00 one lesson is over, one that overlapped it is under way, and one is five minutes off.
fn crowded_school(chosen: [Picks]) -> School {
  var day = friday()
  day.lessons.clear()
  for start in [8 * 60, 8 * 60 + 30, 9 * 60 + 5] { _ = add_lesson(edit day, start) }
  for _, edit horse in day.yard.horses { horse.rest_minutes = 5 }
  for id, edit saddle in day.yard.saddles { saddle.fits.retain(it => Int(it) >= Int(id) - 1) }
  plan = Plan { lessons: day.lessons, chosen: chosen.map(picked) }
  School { yard: day.yard, plans: Map.of_pairs([(monday, plan)]) }
}

// A panic in anything that's drawn fails the test by itself.
fn open_everything(tab: BrowserTab, school: School) {
  for lesson in 1..=3 {
    card = ".lesson:nth-of-type({lesson})"
    for row in 1..=tab.count(css("{card} .seat")) {
      tab.click(css("{card} li:nth-child({row}) .seat"))
      expect not tab.screen().contains("Unknown")
      tab.click("Close")
    }
  }

  for _, horse in school.yard.horses {
    tab.click("Mark {horse.name} lame")
    tab.click("Done")
    tab.click("Undo")
  }

  for screen in ["Week", "Yard list", "Horses", "Riders", "Saddles"] {
    go_to(tab, screen)
    expect not tab.screen().contains("Unknown")
  }
}

test "whatever is removed, every screen and dialog draws, with each rider's row and ridden ride" (
  first: (Pick, Pick, Pick),
  chosen: [Picks; 5],
  removes: [Bool; 3],
) {
  set_time_limit(120s)
  ridden = (Pick(1), first.0, first.1, min(first.1, first.2))
  var school = crowded_school([ridden] + chosen)

  // If the clock has been put back since, a ridden ride is in a lesson that isn't over.
  school.prepare(Now { date: monday, minute: each(9 * 60, 9 * 60 + 30) }, none)
  before = school.board_at(monday, 9 * 60).day
  gone = before.ridden().last() else panic("the first ride is allowed, and is over")
  if removes[0] { school.remove_rider(gone.seat.rider) }
  if removes[1] { school.remove_horse(gone.horse) }
  if removes[2] { school.remove_saddle(gone.saddle) }

  tab = open_tab("/")
  tab.store(:local, "school", json.encode(school))
  for id, lesson in school.plans[monday].lessons {
    rows = tab.texts(css(".lesson:nth-of-type({Int(id)}) .seat"))
    for rider in lesson.riders {
      expect rows.any(row => row.starts_with(before.yard.riders[rider].name))
    }

    for it in before.ridden().filter(it => it.seat.lesson == id) {
      mount = "{before.horse(it).name} {before.saddle(it).name}"
      expect rows.any(row => row.starts_with(before.rider(it).name) and row.ends_with(mount))
    }
  }

  open_everything(tab, school)
}
