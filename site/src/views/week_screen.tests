import test_tabs { BrowserTab, css, open_tab, wait }
import ../page_tests/steps {
  copy_day, free_horses, go_to, mark_lame, open_picker, save_school, set_limit, show_day,
}
import ../rules/large_yard { busy_day }
import ../rules/school { School }

with test_tabs

// Returns a horse's seven days, and then its total and its limit.
fn week_row(tab: BrowserTab, horse: Str) -> List<Text> {
  at = tab.texts(css("tbody .horse")).find(horse) else return []
  tab.texts(css("tbody td"))[at * 10 + 1..at * 10 + 10].list()
}

test "the week gives each day's points, done or planned, and marks days off and lame days" {
  set_time_limit(120s)
  tab = open_tab("/")
  copy_day(tab, 1, 2)
  open_picker(tab, "Helen")
  tab.click("Take off Bramble")
  mark_lame(tab, "Pip")
  show_day(tab, 1)
  expect free_horses(tab, "Zara") == ["Bramble", "Domino"]

  go_to(tab, "Week")
  expect tab.texts(css("tbody .horse")) == [
    "Bramble", "Clover", "Domino", "Fern", "Juniper", "Maple", "Otter", "Pip", "Raven", "Toffee",
  ]
  expect week_row(tab, "Raven")
    == ["375 planned", "375 planned", "0", "0", "0", "0", "0", "750", "No limit"]
  expect week_row(tab, "Bramble")
    == ["165 45 done 120 planned", "45 planned", "0", "0", "0", "0", "0", "210", "No limit"]
  expect week_row(tab, "Pip") == [
    "135 45 done 90 planned",
    "0 Lame",
    "0 Lame",
    "0 Lame",
    "0 Lame",
    "0 Lame",
    "0 Lame",
    "135",
    "No limit",
  ]
  expect week_row(tab, "Clover") == ["0 Day off", "0", "0", "0", "0", "0", "0", "0", "No limit"]
  expect not tab.screen().contains("kg")
}

test "the Week screen follows the clock, and shows a total that's over a new limit" {
  set_time_limit(120s)
  tab = open_tab("/")
  go_to(tab, "Week")
  wait(6h)
  expect week_row(tab, "Raven")[0] == "375 done"
  set_limit(tab, "Raven", "300")
  go_to(tab, "Week")
  expect week_row(tab, "Raven")[7..] == ["375", "300"] and tab.count(css(".total.danger")) == 1
}

test "the Week screen starts at the day on show, moves between weeks, and opens a day's board" {
  set_time_limit(120s)
  tab = open_tab("/")
  copy_day(tab, 1, 14)
  go_to(tab, "Week")
  expect tab.texts(css("h1")) == ["Week of March 8, 2027"]
  expect week_row(tab, "Otter") == ["0", "0", "0", "0", "0", "0", "240 planned", "240", "No limit"]

  tab.click(each("Previous week", "This week"))
  expect week_row(tab, "Otter") == ["240 planned", "0", "0", "0", "0", "0", "0", "240", "No limit"]
  tab.click("Next week")
  tab.click(
    each("Open Wednesday, March 10, 2027", css("tbody tr:first-child td:nth-child(4) button"))
  )
  expect tab.texts(css("h1")) == ["Wednesday, March 10, 2027"] and tab.is_visible("Add lesson")
}

test "on a phone, the Week screen has all seven days in view, and no figure is cut off" {
  set_time_limit(120s)
  tab = open_tab("/")
  set_limit(tab, "Bramble", "35000")
  tab.resize(360, 740)
  go_to(tab, "Week")
  expect tab.bounding_boxes(css("tbody td")).all(box => box.x >= 0.0 and box.x + box.width <= 360.0)
  expect not tab.overflows_horizontally(css("[role=tablist]"))
  for cell in 1..=10 {
    expect not tab.overflows_horizontally(css("tbody tr:first-child td:nth-child({cell})"))
  }
}

test "an empty school's week says so" {
  tab = open_tab("/")
  tab.click("Start my own school")
  tab.click("Remove them all")
  go_to(tab, "Week")
  expect tab.is_visible("There are no horses yet.")
}

test "a large school's week has all of its horses on one page" {
  tab = open_tab("/")
  save_school(tab, School { yard: busy_day(0).yard, plans: Map() })
  go_to(tab, "Week")
  expect tab.count(css("tbody tr")) == 30
}
