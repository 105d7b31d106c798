import test_tabs { css, open_tab, wait }
import ../page_tests/steps {
  amend, did_not_ride, give_horse, go_to, mark_lame, mount_of, open_picker, points_of, remove,
}

with test_tabs

test "Didn't ride takes back the work, and leaves the rider booked but not waiting" {
  tab = open_tab("/")
  wait(each(5h, 3h + 40m))
  did_not_ride(tab, "Yusuf")
  expect mount_of(tab, "Yusuf") == "Didn't ride" and points_of(tab, "Juniper") == "120 of 400 pts"
  expect tab.texts(css("button.waiting"))
    == ["14:30 Callum Frost", "16:00 Zara Ellis", "16:00 Ruby Quinn"]
  open_picker(tab, "Callum")
  expect tab.has_text(css(".free .option", showing: "Juniper"), "360 of 400 pts")
  tab.click("Close")

  tab.click("Undo")
  expect mount_of(tab, "Yusuf") == "Juniper Black GP"
    and points_of(tab, "Juniper") == "255 of 400 pts"
  tab.click("Redo")
  tab.click("Find horses")
  expect mount_of(tab, "Yusuf") == "Didn't ride"
  go_to(tab, "Yard list")
  expect tab.screen().contains("Freya") and not tab.screen().contains("Yusuf")
}

test "Didn't ride can be chosen for a horse that left, whose rider goes on waiting" {
  tab = open_tab("/")
  wait(3h + 40m)
  amend(tab, "Riders", "Yusuf Kaya", [("level", "beginner")])
  expect tab.texts(css(".left span")) == ["Juniper Left, and still counts 135 pts"]
  tab.click("Didn't ride Juniper in Pole clinic")
  expect tab.count(css(".left")) == 0 and points_of(tab, "Juniper") == "120 of 400 pts"
  expect tab.is_visible("12:30 Yusuf Kaya")
}

test "Didn't ride can be chosen for a rider and a horse that have been removed" {
  tab = open_tab("/")
  wait(5h)
  remove(tab, "Riders", "Yusuf Kaya")
  remove(tab, "Horses", "Juniper")
  did_not_ride(tab, "Yusuf")
  expect mount_of(tab, "Yusuf") == "not booked" and mount_of(tab, "Priya") == "Juniper Black GP"
}

test "Didn't ride isn't offered before the lesson begins" {
  tab = open_tab("/")
  wait(3h + 29m)
  open_picker(tab, "Yusuf")
  expect not tab.is_visible("Didn't ride")
  wait(1m)
  expect tab.is_visible("Didn't ride")
  wait(45m)
  expect tab.texts(css("dialog h2")) == ["Yusuf Kaya rode Juniper"]
}

test "a rider who's given a horse after all needs another if it goes lame" {
  tab = open_tab("/")
  did_not_ride(tab, "Poppy")
  give_horse(tab, "Poppy", "Pip")
  mark_lame(tab, "Pip")
  expect mount_of(tab, "Poppy") == "Needs a horse Pip is lame"
}

test "a change of horse during a lesson counts for both, and once for one that's given back" {
  tab = open_tab("/")
  give_horse(tab, "Poppy", "Domino")
  expect ["Pip", "Domino"].map(horse => points_of(tab, horse))
    == ["135 of 300 pts", "165 of 360 pts"]
  open_picker(tab, "Poppy")
  expect tab.has_text(css(".free .option", showing: "Pip"), "135 of 300 pts")
}
