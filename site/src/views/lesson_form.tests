import test_tabs { BrowserTab, css, open_blank_tab, open_tab }
import ./steps { mount_of, pick_name }

with test_tabs

fn open_before_lessons() -> BrowserTab {
  tab = open_blank_tab()
  tab.set_time_zone("America/Sao_Paulo")  // It's 06:00 there.
  tab.visit("/")
  tab
}

test "a new lesson takes its place in the day, with its riders waiting" {
  tab = open_before_lessons()
  tab.click("Add lesson")
  tab.type("Name", "Early private")
  tab.type("Starts", "07:30")
  tab.type("Minutes", "30")
  tab.type("Work", "jumping")
  pick_name(tab, "Riders in this lesson", "Elsie Tran")
  tab.click("Save")
  expect tab.texts(css(".lesson header"))[0] == "07:30–08:00 Early private Jumping · 120 pts"
  expect mount_of(tab, "Elsie") == "Needs a horse"
}

test "a lesson with no name, or in the night, is refused, and Cancel changes nothing" {
  tab = open_tab("/")
  tab.click("Add lesson")
  tab.type("Starts", "03:00")
  tab.click("Save")
  expect tab.is_visible("Enter a name.")
  tab.type("Name", "Owls")
  tab.click("Save")
  expect tab.is_visible("Enter a time from 05:00 to 21:00.")
  tab.click("Cancel")
  expect tab.count(css(".lesson")) == 5 and tab.is_disabled("Undo")
}

test "a rider can't be booked into two lessons at once" {
  tab = open_tab("/")
  tab.click("Edit Show jumping")
  tab.type("Starts", "13:00")
  tab.click("Save")
  expect tab.is_visible("Tomas Berg is already in Pole clinic, 12:30–13:15.")
  tab.type("Starts", "13:15")
  tab.click("Save")
  expect tab.is_visible("Raven needs 45 minutes' rest, and works at 12:30–13:15")
}

test "a lesson that's moved onto another gives up the saddle that they share" {
  tab = open_tab("/")
  tab.click("Edit Pole clinic")
  tab.type("Starts", "11:00")
  tab.click("Save")
  expect mount_of(tab, "Ines") == "Fern Brown GP"
  expect mount_of(tab, "Freya")
    == "Needs a horse Maple needs the Brown GP, which is on Fern at 10:30–11:30"
}

test "taking out a rider or a lesson gives the horses their allowance back" {
  tab = open_before_lessons()
  tab.click("Edit Lead rein")
  tab.click("Remove: Noor Aziz")
  tab.click("Save")
  expect mount_of(tab, "Noor") == "not booked" and tab.texts(css("li .used"))[0] == "120 of 360 pts"
  tab.click("Edit Adult improvers")
  tab.click("Remove")
  expect tab.texts(css("li .used"))[0] == "0 of 360 pts"
}

test "saving a lesson as it is leaves the board as it was" {
  tab = open_tab("/")
  before = tab.texts(css(".lesson"))
  tab.click("Edit Pole clinic")
  tab.click("Save")
  expect not tab.is_visible("Save") and tab.texts(css(".lesson")) == before
}
