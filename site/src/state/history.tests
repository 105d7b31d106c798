import test_tabs { css, open_tab, wait }
import ../page_tests/steps { give_horse, mark_lame, mount_of, points_of }

with test_tabs

test "Undo takes back a whole fill, and Redo restores it" {
  tab = open_tab("/")
  expect tab.is_disabled("Undo")
  give_horse(tab, "Callum", "Fern")
  tab.click("Find horses")
  tab.press("ctrl+z")
  expect tab.is_visible("2 of 17 rides still without a horse")
  tab.click("Redo")
  expect tab.is_visible("Every rider has a horse") and tab.is_disabled("Redo")
}

test "Undo and Redo put back just what was saved, though lessons have ended since" {
  set_time_limit(120s)
  tab = open_tab("/")
  give_horse(tab, "Callum", "Fern")
  before = tab.stored(:local, "school")
  wait(3h)
  give_horse(tab, "Zara", "Domino")
  after = tab.stored(:local, "school")
  tab.click("Undo")
  expect tab.stored(:local, "school") == before and mount_of(tab, "Zara") == "Needs a horse"
  tab.click("Redo")
  expect tab.stored(:local, "school") == after
}

test "a late Undo takes away work that has been done since, unasked, and Redo puts it back" {
  set_time_limit(120s)
  tab = open_tab("/")
  mark_lame(tab, "Bramble")
  give_horse(tab, "Noor", "Domino")
  wait(3h)
  expect points_of(tab, "Domino") == "165 of 360 pts"
  tab.click("Undo")
  expect not tab.is_visible(css("dialog"))
  expect points_of(tab, "Domino") == "120 of 360 pts" and mount_of(tab, "Noor") == "No horse"
  tab.click("Redo")
  expect points_of(tab, "Domino") == "165 of 360 pts" and mount_of(tab, "Noor") == "Domino Wide cob"
}

test "Undo can't erase another tab's work" {
  (office, barn) = (open_tab("/"), open_tab("/"))
  give_horse(office, "Callum", "Fern")
  give_horse(barn, "Zara", "Domino")
  expect office.is_disabled("Undo")
  barn.click("Undo")
  expect mount_of(office, "Callum") == "Fern Brown GP"
    and mount_of(office, "Zara") == "Needs a horse"
}

test "Undo goes back to the day that it changes" {
  tab = open_tab("/")
  tab.click("Find horses")
  tab.click("Next week")
  tab.click("Undo")
  expect tab.texts(css("h1")) == ["Monday, March 1, 2027"]
}

test "Redo goes back to the day that it changes" {
  tab = open_tab("/")
  tab.click("Find horses")
  tab.click("Undo")
  tab.click("Next week")
  tab.click("Redo")
  expect tab.texts(css("h1")) == ["Monday, March 1, 2027"]
}

test "however Undo and Redo are mixed, each shows the day of its change" {
  set_time_limit(120s)
  tab = open_tab("/")
  tab.click("Find horses")
  tab.click("Next week")
  tab.click("Copy Monday, March 1, 2027")

  days = ["Monday, March 1, 2027", "Monday, March 8, 2027"]
  var made = days.size
  for _ in 0..4 {
    tab.click("Next week")
    is_undo = made == days.size or (made > 0 and each(true, false))
    tab.click(if is_undo { "Undo" } else { "Redo" })
    expect tab.texts(css("h1")) == [days[if is_undo { made - 1 } else { made }]]
    made += if is_undo { -1 } else { 1 }
  }
}

test "Undo can't put a lame horse back to work, in a tab that hasn't heard that it's lame" {
  (office, barn) = (open_tab("/"), open_tab("/", browser: "barn"))
  for tab in [office, barn] { give_horse(tab, "Callum", "Fern") }
  barn.click("Mark Pip lame")
  office.store(:local, "school", barn.stored(:local, "school"), is_heard: false)
  office.click("Undo")
  expect mount_of(office, "Poppy") == "Needs a horse Pip is lame"
  expect office.is_disabled("Undo")
}
