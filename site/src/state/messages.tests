// What the page says when an edit to the yard takes a horse away.
import test_tabs { BrowserTab, css, open_tab, wait }
import time { Date }
import ../page_tests/steps {
  amend, copy_day, march, messages, press_all, remove, save_school, saved_school, set_limit,
  show_day,
}
import ../rules/record { Now }
import ../rules/sample { sample_school }
import ../rules/school { School }

with test_tabs

test "a corrected weight names each day that it costs a horse, but no lesson that's over" {
  set_time_limit(120s)
  (time, days) = each((0h, "Monday Mar 1 and Tuesday Mar 2"), (8h, "Tuesday Mar 2"))
  tab = open_tab("/")
  copy_day(tab, 1, 2)
  show_day(tab, 3)
  wait(time)
  amend(tab, "Riders", "Mia Novak", [("weight", "44")])
  expect messages(tab) == ["Mia Novak will need another horse on {days}."]
}

test "removing a saddle names each day on which that costs a rider their horse" {
  tab = open_tab("/")
  copy_day(tab, 1, 2)
  show_day(tab, 3)
  remove(tab, "Saddles", "Event")
  expect messages(tab) == ["Tomas Berg will need another horse on Monday Mar 1 and Tuesday Mar 2."]
}

test "a ride that was already off the board isn't named again, and nor is a removed rider" {
  set_time_limit(120s)
  tab = open_tab("/")
  copy_day(tab, 1, 2)
  amend(tab, "Horses", "Fern", [("day_off", "monday")])
  expect messages(tab) == ["Ines Costa will need another horse on Monday Mar 1."]
  wait(1m)
  amend(tab, "Riders", "Arlo Reid", [("weight", "32")])
  remove(tab, "Riders", "Mia Novak")
  expect messages(tab).is_empty()
}

test "removing a horse that has left a lesson doesn't name that rider again, and keeps its name" {
  set_time_limit(120s)
  tab = open_tab("/")
  wait(10m)
  amend(tab, "Riders", "Poppy Hale", [("weight", "60")])
  expect messages(tab) == ["Poppy Hale will need another horse on Monday Mar 1."]
  left = css(".lesson:first-of-type .left span")
  expect tab.texts(left) == ["Pip Left, and still counts 45 pts"]

  wait(1m)
  remove(tab, "Horses", "Pip")
  expect messages(tab) == ["Mia Novak will need another horse on Monday Mar 1."]
  expect tab.texts(left) == ["Pip Left, and still counts 45 pts"]
}

// Each way in which the yard can lose a ride. A form is saved if there's anything to enter.
table Edit  | screen: Str | buttons: [Str]              | entries: [(Str, Str)] {
  carrying  | "Horses"    | ["Edit Pip"]                | [("carrying_limit", "30")]
  temper    | "Horses"    | ["Edit Toffee"]             | [("temperament", "sharp")]
  allowance | "Horses"    | ["Edit Juniper"]            | [("allowance", "200")]
  rest      | "Horses"    | ["Edit Raven"]              | [("rest_minutes", "120")]
  day_off   | "Horses"    | ["Edit Pip"]                | [("day_off", "tuesday")]
  jumps     | "Horses"    | ["Edit Otter", "Can jump"]  | [("name", "Otter")]
  limit     | "Horses"    | ["Edit Juniper"]            | [("seven_day_limit", "375")]
  two_cuts  | "Horses"    | ["Edit Pip"]                | [("seven_day_limit", "100"), ("day_off", "wednesday")]
  no_horse  | "Horses"    | ["Edit Pip", "Remove"]      | []
  weight    | "Riders"    | ["Edit Tomas Berg"]         | [("weight", "90")]
  level     | "Riders"    | ["Edit Yusuf Kaya"]         | [("level", "beginner")]
  heavier   | "Saddles"   | ["Edit Pony GP"]            | [("weight", "14")]
  fit       | "Saddles"   | ["Light cob fits Bramble"]  | []
  no_saddle | "Saddles"   | ["Edit Pony cub", "Remove"] | []
}

// Returns who has a horse in a lesson that isn't over, as (rider, day, lesson).
fn mounted(school: School, now: Now) -> List<(Text, Text, Int)> {
  days = [(1, "Monday Mar 1"), (2, "Tuesday Mar 2"), (31, "Wednesday Mar 31")]
  days.flat_map(((day, words)) => {
    board = school.board_at(march(day), now.minute_of(march(day)))
    board.rides.map(ride => ("{board.day.rider(ride).name}", "{words}", Int(ride.seat.lesson)))
  })
}

// Reads the messages back, as (rider, day).
fn named(tab: BrowserTab) -> List<(Text, Text)> {
  var found = List<(Text, Text)>()
  for sentence in messages(tab).join(" ").split('.') {
    (rider, some(days)) = sentence.trim().cut_text(" will need another horse on ") else continue
    for day in days.replace(", and ", ",").replace(" and ", ",").split(',') {
      found.push(("{rider}", "{day.trim()}"))
    }
  }

  found
}

test "every edit names just the riders and days that lose a horse, whichever day is on show" {
  set_time_limit(120s)
  change = each(Edit.all)
  (shown, hours) = each((1, 0), (3, 2))
  var school = sample_school(march(1))
  for day in [31, 2] { school.copy_day(march(1), march(day)) }

  // The tab hasn't heard of the later days.
  tab = open_tab("/")
  show_day(tab, shown)
  wait(1h * hours)
  save_school(tab, school, is_heard: false)
  press_all(tab, change.screen, change.buttons, entries: change.entries)

  now = Now { date: march(1), minute: (9 + hours) * 60 }
  after = mounted(saved_school(tab), now)
  lost = mounted(school, now).filter(it => not after.has(it)).map(it => (it.0, it.1))
  expect not lost.is_empty() and named(tab).sorted() == Set.of(lost).keys().sorted()
}

test "each rider who lost a horse is named once, with all of their days" {
  set_time_limit(120s)
  tab = open_tab("/")
  copy_day(tab, 1, 2)
  copy_day(tab, 2, 3)
  set_limit(tab, "Juniper", "375")
  expect tab.is_visible(
    "Yusuf Kaya will need another horse on Tuesday Mar 2 and Wednesday Mar 3. Priya Nair will need another horse on Wednesday Mar 3."
  )
}

test "a list of many lost days leaves most of a phone's screen free" {
  set_time_limit(120s)
  monday = march(1)
  var school = sample_school(monday)
  for date in monday.through(Date { year: 2027, month: 4, day: 30 }) {
    school.copy_day(monday, date)
  }

  tab = open_tab("/")
  save_school(tab, school)
  tab.resize(360, 740)
  set_limit(tab, "Juniper", "1")
  expect tab.texts(css(".toast"))[0].contains("and Friday Apr 30. Yusuf Kaya will need")
  expect tab.bounding_box(css(".toast")).height <= 300.0
}
