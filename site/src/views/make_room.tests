// Each test opens the sample school at 09:00 on Monday, March 1.
import test_tabs { BrowserTab, css, open_tab, wait }
import ../page_tests/steps {
  copy_day, go_to, march, messages, mount_of, points_of, save_school, saved_school, set_limit,
  show_day, tomas_on,
}
import ../rules/plan { Plan }
import ../rules/school { School }

with test_tabs

const allowed = "Enter a whole number from 0 to 365."

// Plans March 1, 2, 8, 20 and 22, and shows the first.
pub fn plan_march() -> BrowserTab {
  tab = open_tab("/")
  copy_day(tab, 1, 2)
  copy_day(tab, 1, 8)
  copy_day(tab, 8, 20)
  copy_day(tab, 8, 22)
  show_day(tab, 1)
  tab
}

// The page is closed meanwhile, since its clock would tick through every minute.
pub fn open_on(tab: BrowserTab, day: Int) -> BrowserTab {
  tab.close()
  wait(24h * (day - 1) - 2h)
  open_tab("/")
}

fn button_for(tab: BrowserTab, days: Str) -> Text {
  tab.type("Days to keep", days)
  tab.texts(css(".choice button"))[0]
}

pub fn forget(tab: BrowserTab, keep: Str, button: Str) {
  tab.click("Backups")
  tab.type("Days to keep", keep)
  tab.click(button)
  expect tab.is_disabled("Forget 0 days")
  tab.click("Close")
}

pub fn lessons_on(tab: BrowserTab, days: [Int]) -> List<Int> {
  days.map(day => {
    show_day(tab, day)
    tab.count(css(".lesson"))
  })
}

test "Make room's button counts the old days as the number is typed, which forgets nothing" {
  set_time_limit(120s)
  tab = open_on(plan_march(), 20)
  saved = tab.stored(:local, "school")
  tab.click("Backups")
  expect tab.value("Days to keep") == "28" and tab.is_disabled("Forget 0 days")
  expect not tab.screen().contains("four weeks")
  for days in ["365", "19"] {
    expect button_for(tab, days) == "Forget 0 days" and tab.is_disabled("Forget 0 days")
    expect not tab.is_visible(allowed)
  }

  expect ["18", "17", "12", "11"].map(days => button_for(tab, days))
    == ["Forget 1 day", "Forget 2 days", "Forget 2 days", "Forget 3 days"]
  tab.press("enter")
  tab.click("Close")
  expect lessons_on(tab, [1, 2, 8, 20, 22]) == [5, 5, 5, 5, 5]
  expect tab.stored(:local, "school") == saved
  tab.click("Backups")
  expect tab.value("Days to keep") == "28"
}

test "a forgotten day has no lessons and can't be copied, and the first kept day is whole" {
  set_time_limit(120s)
  tab = open_on(plan_march(), 20)
  forget(tab, "12", "Forget 2 days")
  if each(false, true) { tab.reload() }
  expect lessons_on(tab, [1, 2, 3]) == [0, 0, 0] and tab.count(css(".empty button")) == 0
  show_day(tab, 8)
  expect tab.texts(css(".seat", showing: "Tomas")).map(it => it.ends_with("Raven Event"))
    == [true, true]
}

test "keeping no days spares today and later, whichever is on show, and one Undo brings all back" {
  set_time_limit(120s)
  tab = open_on(plan_march(), 20)
  show_day(tab, 1)
  forget(tab, "0", "Forget 3 days")
  expect lessons_on(tab, [1, 2, 8]) == [0, 0, 0]
  for day in [20, 22] {
    expect lessons_on(tab, [day]) == [5] and tab.is_visible("3 of 17 rides still without a horse")
  }

  tab.click("Undo")
  for day in [1, 2, 8] {
    expect lessons_on(tab, [day]) == [5] and points_of(tab, "Raven") == "375 of 400 pts"
  }
}

test "Days to keep refuses anything but a whole number from 0 to 365, and says what's allowed" {
  set_time_limit(120s)
  tab = open_on(plan_march(), 20)
  tab.click("Backups")
  for entry in ["", "-1", "2.5", "366", "abc", "1e1", "99999999999999999999"] {
    tab.type("Days to keep", entry)
    expect tab.is_visible(allowed) and tab.is_disabled("Forget 0 days")
    expect button_for(tab, "18") == "Forget 1 day"
    expect not tab.is_visible(allowed) and not tab.is_disabled("Forget 1 day")
  }
}

test "Make room keeps the yard, and a lameness that began on a forgotten day" {
  set_time_limit(120s)
  first = plan_march()
  show_day(first, 2)
  first.click("Mark Pip lame")
  tab = open_on(first, 20)
  forget(tab, "7", "Forget 3 days")
  for rider in ["Poppy", "Mia"] { expect mount_of(tab, rider) == "Needs a horse Pip is lame" }
  for (screen, rows) in [("Horses", 10), ("Riders", 16), ("Saddles", 8)] {
    go_to(tab, screen)
    expect tab.count(css("button[aria-label^='Edit ']")) == rows
  }
}

test "with Days to keep left at 28, Make room keeps four weeks" {
  set_time_limit(120s)
  tab = open_on(plan_march(), 30)
  tab.click("Backups")
  tab.click("Forget 1 day")
  expect tab.is_disabled("Forget 0 days") and tab.is_visible("Copy Tuesday, March 2, 2027")
  tab.click("Close")
  expect lessons_on(tab, [1, 2]) == [0, 5]
}

test "Make room fits a phone, with or without its message" {
  tab = open_tab("/")
  tab.resize(320, 640)
  tab.click("Backups")
  tab.type("Days to keep", each("28", "abc"))
  dialog = tab.bounding_box(css("dialog"))
  expect 0.0 <= dialog.x and dialog.x + dialog.width <= 320.0
  expect not tab.overflows_horizontally(css("dialog"))
}

// Another tab saves this school, and the page doesn't hear of it.
fn save_unheard(tab: BrowserTab, make_change: fn(edit School)) {
  var school = saved_school(tab)
  make_change(edit school)
  save_school(tab, school, is_heard: false)
}

const nothing_forgotten = "The old days have changed, so nothing was forgotten."

test "a day that another tab has just planned isn't forgotten uncounted" {
  set_time_limit(120s)
  tab = open_on(plan_march(), 20)
  tab.click("Backups")
  tab.type("Days to keep", "12")
  save_unheard(tab, it => it.copy_day(march(1), march(3)))
  tab.click("Forget 2 days")
  expect tab.is_visible("Forget 1 day") and not tab.is_visible(nothing_forgotten)
  tab.click("Close")
  expect lessons_on(tab, [1, 2, 3, 8]) == [0, 0, 5, 5]
}

test "if another tab has forgotten one of the counted days, none goes until they're counted again" {
  set_time_limit(120s)
  tab = open_on(plan_march(), 20)
  tab.click("Backups")
  tab.type("Days to keep", "12")
  save_unheard(tab, it => _ = it.plans.swap_remove(march(1)))
  tab.click("Forget 2 days")
  expect tab.is_visible("Forget 1 day") and tab.is_visible(nothing_forgotten)
  tab.click("Close")
  expect lessons_on(tab, [1, 2, 8]) == [0, 5, 5]
}

test "Make room's count follows the date while the dialog is open" {
  set_time_limit(120s)
  tab = open_on(plan_march(), 20)
  tab.click("Backups")
  expect button_for(tab, "12") == "Forget 2 days"
  wait(17h + 1m)
  tab.click("Forget 3 days")
  tab.click("Close")
  expect lessons_on(tab, [8, 20]) == [0, 5]
}

test "an old plan with no lessons isn't counted, and is cleared away with the rest" {
  set_time_limit(120s)
  tab = open_on(plan_march(), 20)
  save_unheard(tab, it => it.plans[march(3)] = Plan {})
  tab.reload()
  forget(tab, "12", "Forget 2 days")
  expect lessons_on(tab, [4]) == [0] and tab.count(css(".empty button")) == 0
}

test "work that counts toward a seven-day limit isn't forgotten, and the dialog says so" {
  set_time_limit(120s)
  first = open_tab("/")
  set_limit(first, "Raven", "600")
  copy_day(first, 1, 8)
  copy_day(first, 8, 14)

  // Without March 8, Raven would seem to have room for today's Show jumping.
  tab = open_on(first, 14)
  spared = "1 older day stays too, since its work still counts toward a horse's seven-day limit."
  tab.click("Backups")
  expect button_for(tab, "6") == "Forget 1 day" and not tab.is_visible(spared)
  expect button_for(tab, "0") == "Forget 1 day" and tab.is_visible(spared)
  tab.click("Forget 1 day")
  tab.click("Close")
  expect points_of(tab, "Raven") == "135 of 400 pts 510 of 600 in 7 days"
  expect lessons_on(tab, [1, 8]) == [0, 5]

  set_limit(tab, "Raven", "")
  forget(tab, "0", "Forget 1 day")
  expect lessons_on(tab, [8]) == [0]
}

test "a seven-day limit that's set after Make room can't count the work that was forgotten" {
  set_time_limit(120s)
  first = open_tab("/")
  copy_day(first, 1, 2)
  tab = open_on(first, 2)
  forget(tab, "0", "Forget 1 day")
  set_limit(tab, "Raven", "400")
  expect messages(tab).is_empty() and tomas_on(tab, 2) == ["Raven Event", "Raven Event"]
  expect points_of(tab, "Raven") == "375 of 400 pts 375 of 400 in 7 days"
}
