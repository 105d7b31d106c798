import test_tabs { BrowserTab, css, open_blank_tab, open_tab, wait }
import ../page_tests/steps { did_not_ride, edit_lesson, enter, mount_of, pick_name, points_of }

with test_tabs

fn open_before_lessons() -> BrowserTab {
  tab = open_blank_tab()
  tab.set_time_zone("America/Sao_Paulo")  // It's 06:00 there.
  tab.visit("/")
  tab
}

test "a new lesson takes its place in the day, with its riders waiting" {
  tab = open_before_lessons()
  tab.click("Add lesson")
  tab.type("Name", "Early private")
  tab.type("Starts", "07:30")
  tab.type("Minutes", "30")
  tab.type("Work", "jumping")
  pick_name(tab, "Riders in this lesson", "Elsie Tran")
  tab.click("Save")
  expect tab.texts(css(".lesson header"))[0] == "07:30–08:00 Early private Jumping · 120 pts"
  expect mount_of(tab, "Elsie") == "Needs a horse"
}

test "a lesson with no name, or in the night, is refused, and Cancel changes nothing" {
  tab = open_tab("/")
  tab.click("Add lesson")
  tab.type("Starts", "03:00")
  tab.click("Save")
  expect tab.is_visible("Enter a name.")
  tab.type("Name", "Owls")
  tab.click("Save")
  expect tab.is_visible("Enter a time from 05:00 to 21:00.")
  tab.click("Cancel")
  expect tab.count(css(".lesson")) == 5 and tab.is_disabled("Undo")
}

test "a rider can't be booked into two lessons at once" {
  tab = open_tab("/")
  tab.click("Edit Show jumping")
  tab.type("Starts", "13:00")
  tab.click("Save")
  expect tab.is_visible("Tomas Berg is already in Pole clinic, 12:30–13:15.")
  tab.type("Starts", "13:15")
  tab.click("Save")
  expect tab.is_visible("Raven needs 45 minutes' rest, and works at 12:30–13:15")
}

test "a lesson that's moved onto another gives up the saddle that they share" {
  tab = open_tab("/")
  edit_lesson(tab, "Pole clinic", [("starts", "11:00")])
  expect mount_of(tab, "Ines") == "Fern Brown GP"
  expect mount_of(tab, "Freya")
    == "Needs a horse Maple needs the Brown GP, which is on Fern at 10:30–11:30"
}

test "taking out a rider or a lesson gives the horses their allowance back" {
  tab = open_before_lessons()
  tab.click("Edit Lead rein")
  tab.click("Remove: Noor Aziz")
  tab.click("Save")
  expect mount_of(tab, "Noor") == "not booked" and tab.texts(css("li .used"))[0] == "120 of 360 pts"
  tab.click("Edit Adult improvers")
  tab.click("Remove")
  expect tab.texts(css("li .used"))[0] == "0 of 360 pts"
}

test "saving a lesson as it is leaves the board as it was" {
  tab = open_tab("/")
  before = tab.texts(css(".lesson"))
  tab.click("Edit Pole clinic")
  tab.click("Save")
  expect not tab.is_visible("Save") and tab.texts(css(".lesson")) == before
}

test "a lesson that has work counted can't be removed, moved or made easier, but can be renamed" {
  tab = open_tab("/")
  wait(each(3h + 30m, 5h))
  tab.click("Edit Pole clinic")
  tab.click("Remove")
  expect tab.has_text(css("dialog"), "Horses have worked in this lesson")
  for entry in [("starts", "12:31"), ("minutes", "44"), ("activity", "walking")] {
    tab.click("Cancel")
    edit_lesson(tab, "Pole clinic", [entry])
    expect tab.has_text(css("dialog"), "Horses have worked in this lesson")
  }

  expect tab.stored(:local, "school") is none
  enter(tab, [("activity", "poles"), ("title", "Poles")])
  tab.click("Save")
  expect tab.texts(css(".lesson h3"))[2] == "12:30–13:15 Poles"
  expect mount_of(tab, "Yusuf") == "Juniper Black GP"
}

test "a rider can be unbooked during a lesson, which still counts, but not once they've ridden" {
  tab = open_tab("/")
  tab.click("Edit Lead rein")
  tab.click("Remove: Noor Aziz")
  tab.click("Save")
  expect mount_of(tab, "Noor") == "not booked" and points_of(tab, "Bramble") == "165 of 360 pts"

  tab.click("Edit Lead rein")
  tab.click("Remove: Poppy Hale")
  wait(45m)
  tab.click("Save")
  expect tab.has_text(css("dialog"), "Poppy Hale has ridden in this lesson")
}

test "a lesson that nobody rode in can be put off, and its riders then need horses" {
  tab = open_tab("/")
  wait(each(10m, 1h))
  for rider in ["Poppy", "Arlo", "Noor"] { did_not_ride(tab, rider) }
  edit_lesson(tab, "Lead rein", [("starts", "18:00")])
  expect mount_of(tab, "Poppy") == "Needs a horse"
  expect tab.is_visible("6 of 17 rides still without a horse")
}
