import test_tabs { BrowserTab, css, open_blank_tab, open_tab, wait }
import ../page_tests/steps { amend, go_to, mount_of }

with test_tabs

test "a page that was left open overnight turns to the new day, which can start as a copy" {
  set_time_limit(120s)
  tab = open_tab("/")
  wait(22h)
  expect tab.texts(css("h1")) == ["Tuesday, March 2, 2027"]
  go_to(tab, "Yard list")
  expect tab.texts(css(".yard-sheet header p")) == ["Tuesday, March 2, 2027"]

  amend(tab, "Riders", "Yusuf Kaya", [("level", "beginner")])
  tab.click("Copy Monday, March 1, 2027")
  expect mount_of(tab, "Yusuf") == "Needs a horse Juniper needs a rider who's at least novice"
  expect mount_of(tab, "Priya") == "Juniper Black GP" and tab.count(css(".phase")) == 0
  tab.click("Monday 1, ready")
  expect mount_of(tab, "Yusuf") == "Juniper Black GP" and tab.count(css(".phase")) == 5
}

fn open_late() -> BrowserTab {
  tab = open_blank_tab()
  tab.set_time_zone("Pacific/Kiritimati")  // It's 23:00 on Monday there.
  tab.visit("/")
  tab
}

fn day_on_show(tab: BrowserTab) -> Text {
  go_to(tab, "Yard list")
  tab.texts(css(".yard-sheet header p"))[0]
}

test "the page follows the date only from a day that was today, even while it's hidden" {
  set_time_limit(120s)
  (weeks_back, chosen, nights, shown) = each(
    (0, "Mon", 1, "Tuesday, March 2, 2027"),
    (0, "Mon", 2, "Wednesday, March 3, 2027"),
    (0, "Tue", 1, "Tuesday, March 2, 2027"),
    (0, "Tue", 2, "Wednesday, March 3, 2027"),
    (0, "Thu", 2, "Thursday, March 4, 2027"),
    (1, "Sun", 1, "Sunday, February 28, 2027"),
  )

  tab = open_late()
  for _ in 0..weeks_back { tab.click("Previous week") }
  tab.click(css("nav .day", showing: chosen))
  tab.hide()
  wait(24h * nights - 23h)
  tab.show()
  expect day_on_show(tab) == shown
}

test "the page turns to the new day as soon as any dialog closes, and not before" {
  set_time_limit(120s)
  (screen, button) = each(
    ("Board", "Edit Lead rein"),
    ("Board", "Mark Pip lame"),
    ("Board", "Poppy Hale on Pip, 09:00–09:45"),
    ("Board", "Backups"),
    ("Board", "Start my own school"),
    ("Horses", "Edit Pip"),
  )

  tab = open_late()
  go_to(tab, screen)
  tab.click(button)
  heading = tab.texts(css("h1"))
  wait(1h + 5m)
  expect tab.texts(css("h1")) == heading
  tab.press("escape")
  expect day_on_show(tab) == "Tuesday, March 2, 2027"
}

test "a form that's saved after two nights changes its own day" {
  set_time_limit(120s)
  tab = open_late()
  tab.click("Edit Lead rein")
  tab.type("Name", "Tiny tots")
  wait(26h)
  tab.click("Save")
  expect tab.texts(css("h1")) == ["Wednesday, March 3, 2027"] and tab.count(css(".lesson")) == 0
  tab.click("Monday 1, ready")
  expect tab.texts(css(".lesson h3"))[0] == "09:00–09:45 Tiny tots"
}
