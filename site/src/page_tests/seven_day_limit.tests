// The seven-day limit on the page. Each test opens the sample school at 09:00 on Monday, March 1.
import test_tabs { BrowserTab, css, open_tab, wait }
import ./steps {
  copy_day, edit_lesson, free_horses, give_horse, go_to, mark_lame, mount_of, open_picker,
  points_of, set_limit, show_day, tomas_on,
}

with test_tabs

const on_raven = "Raven Event"
const over_limit = "? Needs a horse Raven would be over the seven-day limit"

fn take_tomas_off(tab: BrowserTab, hours: Str) {
  tab.click("Tomas Berg on Raven, {hours}")
  tab.click("Take off Raven")
}

test "a horse is offered only if the lesson fits its seven days, which it may fill exactly" {
  set_time_limit(120s)
  tab = open_tab("/")
  copy_day(tab, 1, 2)
  set_limit(tab, "Maple", "509")
  show_day(tab, 1)
  expect free_horses(tab, "Callum") == ["Fern"]
  open_picker(tab, "Callum")
  expect tab.texts(css(".ruled-out li", showing: "Maple"))
    == ["Maple would be over the seven-day limit"]
  tab.click("Close")

  set_limit(tab, "Maple", "510")
  expect points_of(tab, "Maple") == "135 of 420 pts 270 of 510 in 7 days"
  open_picker(tab, "Callum")
  expect tab.texts(css(".free .option")) == [
    "Maple Forward 69.5 of 75.0 kg with the Brown GP 375 of 420 pts 510 of 510 in 7 days with this lesson",
    "Fern Willing 69.5 of 70.0 kg with the Brown GP 360 of 400 pts with this lesson",
  ]
}

test "Find horses keeps the limit, and takes no horse off another day" {
  set_time_limit(120s)
  tab = open_tab("/")
  copy_day(tab, 1, 2)
  set_limit(tab, "Maple", "509")
  set_limit(tab, "Fern", "240")
  tab.click("Find horses")
  expect mount_of(tab, "Callum") == "Needs a horse"
  show_day(tab, 1)
  expect ["Freya", "Ines"].map(rider => mount_of(tab, rider)) == ["Maple Brown GP", "Fern Brown GP"]
}

test "a copy on the seventh day gives way to the limit, and keeps its earlier ride" {
  set_time_limit(120s)
  tab = open_tab("/")
  set_limit(tab, "Raven", "600")
  copy_day(tab, 1, 7)
  expect tomas_on(tab, 7) == [on_raven, over_limit]
  expect points_of(tab, "Raven") == "135 of 400 pts 510 of 600 in 7 days"
}

test "a copy on the eighth day is clear of the limit, and one on the seventh takes nothing from it" {
  set_time_limit(120s)
  tab = open_tab("/")
  set_limit(tab, "Raven", "600")
  copy_day(tab, 1, 8)
  expect tomas_on(tab, 8) == [on_raven, on_raven]
  expect points_of(tab, "Raven") == "375 of 400 pts 375 of 600 in 7 days"

  copy_day(tab, 1, 7)
  expect [1, 7, 8].map(day => tomas_on(tab, day))
    == [[on_raven, on_raven], [on_raven, over_limit], [on_raven, on_raven]]
}

test "a ride returns when another day makes room, and one Undo puts both days back" {
  set_time_limit(120s)
  tab = open_tab("/")
  set_limit(tab, "Raven", "750")
  copy_day(tab, 1, 3)
  copy_day(tab, 1, 2)
  expect [3, 2].map(day => tomas_on(tab, day)) == [[on_raven, on_raven], [over_limit, over_limit]]

  show_day(tab, 1)
  take_tomas_off(tab, "12:30–13:15")
  expect [3, 2].map(day => tomas_on(tab, day)) == [[on_raven, on_raven], [on_raven, over_limit]]

  tab.click("Undo")
  expect [1, 2].map(day => tomas_on(tab, day)) == [[on_raven, on_raven], [over_limit, over_limit]]
}

test "a lesson that's lengthened gives way, though the other day is later" {
  set_time_limit(120s)
  tab = open_tab("/")
  copy_day(tab, 1, 2)
  set_limit(tab, "Otter", "480")
  show_day(tab, 1)
  edit_lesson(tab, "Show jumping", [("minutes", "61")])
  if each(false, true) { tab.reload() }
  expect mount_of(tab, "Elsie") == "Needs a horse Otter would be over the seven-day limit"
  go_to(tab, "Yard list")
  expect tab.screen().contains("Raven") and not tab.screen().contains("Otter")

  go_to(tab, "Board")
  show_day(tab, 2)
  expect mount_of(tab, "Elsie") == "Otter Tan jump"
}

test "a horse that's sound again pushes off no later ride, and its lost one is never ridden" {
  set_time_limit(120s)
  tab = open_tab("/")
  set_limit(tab, "Otter", "240")
  mark_lame(tab, "Otter")
  show_day(tab, 2)
  tab.click("Mark Otter sound")
  copy_day(tab, 1, 2)
  expect mount_of(tab, "Elsie") == "Otter Tan jump"
  show_day(tab, 1)
  tab.click("Mark Otter sound")
  expect mount_of(tab, "Elsie") == "Needs a horse Otter would be over the seven-day limit"

  wait(22h)
  tab.reload()
  expect mount_of(tab, "Elsie") == "Otter Tan jump"
  show_day(tab, 1)
  expect mount_of(tab, "Elsie") == "No horse"

  // Room that's made on Tuesday comes too late for Monday.
  show_day(tab, 2)
  open_picker(tab, "Elsie")
  tab.click("Take off Otter")
  show_day(tab, 1)
  expect mount_of(tab, "Elsie") == "No horse"
}

test "a lame horse's lost rides count nothing, and their days are named" {
  set_time_limit(120s)
  tab = open_tab("/")
  set_limit(tab, "Raven", "750")
  copy_day(tab, 1, 4)
  copy_day(tab, 1, 2)
  show_day(tab, 3)
  tab.click("Mark Raven lame")
  expect tab.is_visible("Raven's riders on Mar 4 will need another horse too.")
  tab.click("Done")
  expect tomas_on(tab, 2) == [on_raven, on_raven]
}

test "a limit that's cut by a point takes off the last ride alone, and says whose and when" {
  set_time_limit(120s)
  tab = open_tab("/")
  copy_day(tab, 1, 2)
  copy_day(tab, 2, 3)
  set_limit(tab, "Raven", "1125")
  expect not tab.screen().contains("will need another horse")
  for day in 1..=3 {
    expect tomas_on(tab, day) == [on_raven, on_raven]
    expect points_of(tab, "Raven") == "375 of 400 pts 1125 of 1125 in 7 days"
  }

  show_day(tab, each(1, 3))
  set_limit(tab, "Raven", "1124")
  expect tab.is_visible("Tomas Berg will need another horse on Wednesday Mar 3.")
  expect not tab.is_visible("Tomas Berg will need another horse.")
  expect [1, 2, 3].map(day => tomas_on(tab, day))
    == [[on_raven, on_raven], [on_raven, on_raven], [on_raven, over_limit]]
  expect points_of(tab, "Raven") == "135 of 400 pts 885 of 1124 in 7 days"

  set_limit(tab, "Raven", "")
  expect tomas_on(tab, 3) == [on_raven, on_raven] and points_of(tab, "Raven") == "375 of 400 pts"
}

test "work that's done stays over a new limit, and Didn't ride makes room on a later day" {
  set_time_limit(120s)
  tab = open_tab("/")
  copy_day(tab, 1, 2)
  wait(22h)
  set_limit(tab, "Raven", "300")
  expect [1, 2].map(day => tomas_on(tab, day)) == [[on_raven, on_raven], [over_limit, over_limit]]
  expect points_of(tab, "Raven") == "0 of 400 pts 375 of 300 in 7 days"

  show_day(tab, 1)
  tab.click("Tomas Berg on Raven, 14:30–15:30")
  tab.click("Didn't ride")
  expect tomas_on(tab, 2) == [on_raven, over_limit]
  expect points_of(tab, "Raven") == "135 of 400 pts 270 of 300 in 7 days"
}

test "the horse that has done least in seven days is offered first, and found first" {
  set_time_limit(120s)
  tab = open_tab("/")
  copy_day(tab, 1, 2)
  open_picker(tab, "Helen")
  tab.click("Take off Bramble")
  show_day(tab, 1)
  expect free_horses(tab, "Zara") == ["Bramble", "Domino"]

  tab.click("Mark Toffee lame")
  expect tab.texts(css(".replacement:last-of-type .chain button"))[..2]
    == ["Use Bramble", "Use Domino"]
  tab.click("Done")
  tab.click("Undo")
  tab.click("Find horses")
  expect mount_of(tab, "Zara").starts_with("Bramble")
}

test "a day that's copied into the past keeps the limit" {
  set_time_limit(120s)
  tab = open_tab("/")
  set_limit(tab, "Raven", "600")
  wait(46h)
  copy_day(tab, 1, 2)
  expect tomas_on(tab, 2) == [on_raven, "No horse"]
  expect points_of(tab, "Raven") == "135 of 400 pts 510 of 600 in 7 days"
}

test "a tab that hasn't heard of another day's ride can't use the same room" {
  set_time_limit(120s)
  (office, barn) = (open_tab("/"), open_tab("/", browser: "barn"))
  for tab in [office, barn] {
    copy_day(tab, 1, 2)
    set_limit(tab, "Maple", "510")
  }

  show_day(office, 1)
  give_horse(barn, "Callum", "Maple")
  office.store(:local, "school", barn.stored(:local, "school"), is_heard: false)
  give_horse(office, "Callum", "Maple")
  expect office.is_visible("The board has changed, and that's no longer possible.")
  expect points_of(office, "Maple") == "135 of 420 pts 510 of 510 in 7 days"
}

test "saving the same limit again is no change, so Undo takes back the cut on every day" {
  set_time_limit(120s)
  tab = open_tab("/")
  copy_day(tab, 1, 2)
  for _ in 0..2 { set_limit(tab, "Raven", "135") }
  expect [1, 2].map(day => tomas_on(tab, day)) == [[on_raven, over_limit], [over_limit, over_limit]]
  tab.click("Undo")
  expect [1, 2].map(day => tomas_on(tab, day)) == [[on_raven, on_raven], [on_raven, on_raven]]
}

test "in a copy, the seven-day limit keeps a lapsed ride ahead of a later one on the board" {
  set_time_limit(120s)
  tab = open_tab("/")
  set_limit(tab, "Raven", "400")
  mark_lame(tab, "Raven")
  wait(4h + 30m)
  tab.click("Mark Raven sound")
  expect tomas_on(tab, 1) == ["No horse", on_raven]
  copy_day(tab, 1, 2)
  expect tomas_on(tab, 2) == [on_raven, over_limit]
  expect points_of(tab, "Raven") == "135 of 400 pts 375 of 400 in 7 days"
}
