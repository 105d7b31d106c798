// Work that's done stays done, as the day goes by. Each test opens the sample school at 09:00.
import test_tabs { css, open_tab, wait }
import ./steps {
  amend, copy_day, free_horses, give_horse, go_to, mark_lame, messages, mount_of, points_of,
  press_all_but_last, remove, show_day, tomas_on,
}

with test_tabs

test "a ridden ride stays and counts, when its rider is moved down a level or removed" {
  tab = open_tab("/")
  wait(5h)
  if each(true, false) {
    amend(tab, "Riders", "Yusuf Kaya", [("level", "beginner")])
  } else {
    remove(tab, "Riders", "Yusuf Kaya")
  }

  if each(false, true) { tab.reload() }
  expect mount_of(tab, "Yusuf") == "Juniper Black GP"
  expect points_of(tab, "Juniper") == "255 of 400 pts"
  expect free_horses(tab, "Callum") == ["Maple", "Fern"]
}

test "a horse that goes lame at noon keeps its morning, and only its later rider needs another" {
  tab = open_tab("/")
  wait(3h)
  tab.click("Mark Pip lame")
  expect tab.texts(css(".replacement h3")) == ["Mia Novak Pony club, 16:00–16:45"]
  tab.click("Done")
  expect mount_of(tab, "Poppy") == "Pip Pony cub" and points_of(tab, "Pip") == "45 of 300 pts"
  expect tab.texts(css(".timeline .horse", showing: "Pip")) == ["Pip Steady Lame"]
}

test "Find horses leaves a lesson that's over alone" {
  tab = open_tab("/")
  wait(6h + 30m)
  tab.click("Find horses")
  expect ["Callum", "Zara", "Ruby"].map(rider => mount_of(tab, rider))
    == ["No horse", "Domino Wide cob", "Fern Brown GP"]
  expect tab.count(css("button.waiting")) == 0 and tab.is_disabled("Find horses")
  expect tab.is_visible("Nobody is waiting for a horse")
}

test "the board says which lessons are under way or over, to the minute" {
  tab = open_tab("/")
  wait(44m + 50s)
  tab.reload()
  expect tab.texts(css(".phase")) == ["Under way"]
  wait(10s)
  expect tab.texts(css(".phase")) == ["Over"]
  wait(45m)
  expect tab.texts(css(".phase")) == ["Over", "Under way"]
}

test "a horse that leaves a minute before its lesson has done none of it" {
  tab = open_tab("/")
  wait(3h + 29m)
  amend(tab, "Riders", "Yusuf Kaya", [("level", "beginner")])
  expect mount_of(tab, "Yusuf").starts_with("Needs a horse")
  expect points_of(tab, "Juniper") == "120 of 400 pts"
}

test "a horse that leaves as its lesson starts counts all of it, and no more if it comes back" {
  tab = open_tab("/")
  wait(3h + 30m)
  amend(tab, "Riders", "Yusuf Kaya", [("level", "beginner")])
  expect mount_of(tab, "Yusuf").starts_with("Needs a horse")
  expect points_of(tab, "Juniper") == "255 of 400 pts"
  expect tab.texts(css(".track"))[4] == "Priya Left"
  expect free_horses(tab, "Callum") == ["Maple", "Fern"]

  wait(10m)
  amend(tab, "Riders", "Yusuf Kaya", [("level", "novice")])
  expect mount_of(tab, "Yusuf") == "Juniper Black GP"
  expect points_of(tab, "Juniper") == "255 of 400 pts"
}

test "a horse whose allowance is cut below what it has done shows its true total" {
  tab = open_tab("/")
  wait(5h)
  amend(tab, "Horses", "Raven", [("allowance", "120")])
  expect tab.texts(css(".seat", showing: "Tomas")) == [
    "Tomas Berg Advanced Raven Event",
    "Tomas Berg Advanced ? Needs a horse Raven hasn't enough allowance left",
  ]
  expect points_of(tab, "Raven") == "135 of 120 pts"
}

test "a horse that's given by hand in a lesson that's over has done that work" {
  tab = open_tab("/")
  wait(6h + 30m)
  give_horse(tab, "Callum", "Maple")
  expect points_of(tab, "Maple") == "375 of 420 pts"
  tab.click("Mark Maple lame")
  expect tab.is_visible("Maple has no more lessons on this day.")
  tab.click("Done")
  expect mount_of(tab, "Callum") == "Maple Brown GP" and points_of(tab, "Maple") == "375 of 420 pts"
}

// Each way to change the yard or to take a suggestion. A form's `entries` are then saved.
table Change   | screen: Str | buttons: [Str]                | entries: [(Str, Str)] {
  level        | "Riders"    | ["Edit Yusuf Kaya"]           | [("level", "beginner")]
  weight       | "Riders"    | ["Edit Priya Nair"]           | [("weight", "90")]
  no_rider     | "Riders"    | ["Edit Tomas Berg", "Remove"] | []
  temperament  | "Horses"    | ["Edit Juniper"]              | [("temperament", "sharp")]
  allowance    | "Horses"    | ["Edit Juniper"]              | [("allowance", "1")]
  rest         | "Horses"    | ["Edit Juniper"]              | [("rest_minutes", "240")]
  day_off      | "Horses"    | ["Edit Juniper"]              | [("day_off", "monday")]
  no_horse     | "Horses"    | ["Edit Juniper", "Remove"]    | []
  fit          | "Saddles"   | ["Black GP fits Juniper"]     | []
  heavy_saddle | "Saddles"   | ["Edit Black GP"]             | [("weight", "30")]
  no_saddle    | "Saddles"   | ["Edit Black GP", "Remove"]   | []
  lame         | "Board"     | ["Mark Juniper lame", "Done"] | []
  fill         | "Board"     | ["Find horses"]               | []
}

test "no change to the yard, and no suggestion, alters a finished lesson or takes back any work" {
  set_time_limit(120s)

  // After this long, so many of the board's places are in lessons that are over, and Juniper and
  // Raven have earned these points.
  (time, finished, earned) =
    each((3h + 45m, 7, [255, 135]), (6h + 45m, 13, [255, 375]), (24h, 17, [255, 375]))

  // The school is saved at 09:00, and no page is open as the lessons go by.
  early = open_tab("/")
  amend(early, "Horses", "Pip", [("coat", "dun")])
  early.close()
  wait(time)

  tab = open_tab("/")
  tab.click(css("nav .day", showing: "Mon"))
  before = tab.texts(css(".seat .mount"))[..finished].sorted()
  change = each(Change.all)
  last = press_all_but_last(tab, change.screen, change.buttons, entries: change.entries)
  if tab.is_enabled(last) { tab.click(last) }
  go_to(tab, "Board")
  after = tab.texts(css(".seat .mount"))
  expect after.size >= finished and after[..finished].sorted() == before
  for at, horse in ["Juniper", "Raven"] {
    if points_of(tab, horse).cut(' ').0.to_int() is some(points) { expect points >= earned[at] }
  }
}

test "a ride that returns in its lesson's last minute is ridden, with no message" {
  set_time_limit(120s)
  tab = open_tab("/")
  mark_lame(tab, "Raven")
  wait(6h + 29m)
  tab.click("Mark Raven sound")
  expect messages(tab).is_empty()
  wait(2m)
  expect tomas_on(tab, 1) == ["No horse", "Raven Event"]
  expect points_of(tab, "Raven") == "240 of 400 pts"
  tab.click("Tomas Berg on Raven, 14:30–15:30")
  tab.click("Didn't ride")
  expect points_of(tab, "Raven") == "0 of 400 pts"
}

test "Mark sound on a past day gives that day no ride, and puts the horse back to work today" {
  set_time_limit(120s)
  tab = open_tab("/")
  wait(8h)
  copy_day(tab, 1, 2)
  copy_day(tab, 2, 3)
  show_day(tab, 1)
  mark_lame(tab, "Raven")
  wait(38h)
  show_day(tab, 2)
  tab.click("Mark Raven sound")
  expect messages(tab).is_empty() and tomas_on(tab, 2) == ["No horse", "No horse"]

  show_day(tab, 3)
  go_to(tab, "Yard list")
  expect tab.texts(css(".round tr", showing: "Tomas")).map(it => it.starts_with("Raven"))
    == [true, true]
  expect not tab.screen().contains("Lame")

  go_to(tab, "Board")
  show_day(tab, 1)
  expect tab.texts(css(".timeline .horse", showing: "Raven")) == ["Raven Sharp Lame"]
  expect points_of(tab, "Raven") == "375 of 400 pts"
}
