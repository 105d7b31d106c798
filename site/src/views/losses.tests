// What the page says when an edit to the yard takes a horse away.
import test_tabs { BrowserTab, css, open_tab, wait }
import ./steps { amend, copy_day, remove, show_day }

with test_tabs

fn messages(tab: BrowserTab) -> List<Text> { tab.texts(css(".toast")) }

test "a corrected weight names each day that it costs a horse, but no lesson that's over" {
  set_time_limit(120s)
  (time, days) = each((0h, "Monday Mar 1 and Tuesday Mar 2"), (8h, "Tuesday Mar 2"))
  tab = open_tab("/")
  copy_day(tab, 1, 2)
  show_day(tab, 3)
  wait(time)
  amend(tab, "Riders", "Mia Novak", [("weight", "44")])
  expect messages(tab) == ["Mia Novak will need another horse on {days}."]
}

test "so does a removed saddle" {
  tab = open_tab("/")
  copy_day(tab, 1, 2)
  show_day(tab, 3)
  remove(tab, "Saddles", "Event")
  expect messages(tab) == ["Tomas Berg will need another horse on Monday Mar 1 and Tuesday Mar 2."]
}

test "a ride that was already off the board isn't named again, and nor is a removed rider" {
  set_time_limit(120s)
  tab = open_tab("/")
  copy_day(tab, 1, 2)
  amend(tab, "Horses", "Fern", [("day_off", "monday")])
  expect messages(tab) == ["Ines Costa will need another horse on Monday Mar 1."]
  wait(1m)
  amend(tab, "Riders", "Arlo Reid", [("weight", "32")])
  remove(tab, "Riders", "Mia Novak")
  expect messages(tab).is_empty()
}
