import test_tabs { css, open_tab }
import ./views/steps { give_horse, mount_of }

with test_tabs

test "Undo takes back a whole fill, and Redo restores it" {
  tab = open_tab("/")
  expect tab.is_disabled("Undo")
  give_horse(tab, "Callum", "Fern")
  tab.click("Find horses")
  tab.press("ctrl+z")
  expect tab.is_visible("2 of 17 rides still without a horse")
  tab.click("Redo")
  expect tab.is_visible("Every rider has a horse") and tab.is_disabled("Redo")
}

test "Undo can't erase another tab's work" {
  (office, barn) = (open_tab("/"), open_tab("/"))
  give_horse(office, "Callum", "Fern")
  give_horse(barn, "Zara", "Domino")
  expect office.is_disabled("Undo")
  barn.click("Undo")
  expect mount_of(office, "Callum") == "Fern Brown GP"
    and mount_of(office, "Zara") == "Needs a horse"
}

test "Undo goes back to the day that it changes" {
  tab = open_tab("/")
  tab.click("Find horses")
  tab.click("Next week")
  tab.click("Undo")
  expect tab.texts(css("h1")) == ["Monday, March 1, 2027"]
}

test "Undo can't put a lame horse back to work, in a tab that hasn't heard that it's lame" {
  (office, barn) = (open_tab("/"), open_tab("/", browser: "barn"))
  for tab in [office, barn] { give_horse(tab, "Callum", "Fern") }
  barn.click("Mark Pip lame")
  office.store(:local, "school", barn.stored(:local, "school"), is_heard: false)
  office.click("Undo")
  expect mount_of(office, "Poppy") == "Needs a horse Pip is lame"
  expect office.is_disabled("Undo")
}
