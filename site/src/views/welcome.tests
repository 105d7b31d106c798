import test_tabs { css, open_tab, wait }
import ../page_tests/steps { enter, go_to, pick_name, show_day }

with test_tabs

test "a school of one's own goes from nothing to a yard list" {
  tab = open_tab("/")
  tab.click("Start my own school")
  tab.click("Remove them all")
  expect tab.is_visible("No lessons on this day") and tab.is_disabled("Find horses")

  go_to(tab, "Horses")
  tab.click("Add horse")
  enter(tab, [("name", "Star"), ("temperament", "steady"), ("carrying_limit", "60")])
  tab.click("Save")
  expect tab.is_visible("No saddle fits yet")
  expect tab.texts(css("aside .status")) == ["1 horse", "0 saddles", "0 riders"]

  go_to(tab, "Saddles")
  tab.click("Add saddle")
  enter(tab, [("name", "Old brown"), ("weight", "6")])
  pick_name(tab, "Horses that it fits", "Star")
  tab.click("Save")

  go_to(tab, "Riders")
  tab.click("Add rider")
  enter(tab, [("name", "Jo"), ("weight", "54")])
  tab.click("Save")

  go_to(tab, "Board")
  tab.click("Add lesson")
  enter(tab, [("title", "First ride")])
  pick_name(tab, "Riders in this lesson", "Jo")
  tab.click("Save")
  tab.click("Find horses")

  go_to(tab, "Yard list")
  expect tab.texts(css("tbody tr")) == ["Star Old brown Tack room Jo Put it away"]
  expect not tab.is_visible(css("aside"))
}

test "the sample suggests a horse only if it has an unfinished ride on the day on show" {
  set_time_limit(120s)
  (time, day, hint) = each(
    (0h, 1, ", or try marking Bramble lame."),
    (2h + 29m, 1, ", or try marking Bramble lame."),
    (3h, 1, ", or try marking Juniper lame."),
    (8h, 1, "."),
    (0h, 2, "."),
  )

  tab = open_tab("/")
  wait(time)
  show_day(tab, day)
  expect tab.texts(css("aside span"))
    == ["This is a sample school. On the board, choose any rider{hint}"]
}

test "the sample stays if Start my own school is canceled" {
  tab = open_tab("/")
  tab.click("Start my own school")
  tab.click("Cancel")
  expect tab.count(css(".lesson")) == 5
}
